// Which values are still open to each setting, once some settings are fixed.
//
// A value is *lost* when it's forbidden with every open value of some other setting, and others may
// then be lost in turn (arc consistency). No complete test has the fixed choices and a lost value.
// Where the pairs make a chain or a tree, there's one for every open value.
import ../basics/bits
import ../basics/indexes
import ../basics/numbering { Choice }
import ../reading/camera { Camera }

// Some values of a setting. Each setting has words of its own, with a bit for each of its values.
type Mask { setting: Size, word: Size, bits: u64 }

// A camera's forbidden pairs, arranged for searching.
pub type Constraints {
  pub readonly camera: read Camera,
  first_word: List<Size>,         // for each setting, and then the number of words
  rivals: List<List<Mask>> = [],  // for each choice, in the order of their words
  open: List<u64> = [],           // while nothing is fixed
}

pub fn Constraints.new(camera: Camera) -> Constraints {
  var first_word: List<Size> = [0], words = List<u64>()
  for setting in camera.settings {
    for first in setting.first..setting.end by 64 { words.push(bits.low_bits(setting.end - first)) }
    first_word.push(words.size)
  }

  var constraints = Constraints { camera, first_word, open: words }
  constraints.rivals = camera.rivals.map(rivals => constraints.masks_of(rivals))

  // If this leaves a setting with no value, it stays so, and then no search can succeed.
  var open = OpenValues.new(constraints)
  for setting in 0..camera.settings.size { _ = open.lose_rivals_of(setting) }
  _ = open.follow_losses(0)
  constraints.open = take open.words
  constraints
}

inline fn Constraints.mask_of(self, choice: Choice) -> Mask {
  setting = @camera.setting_of[choice]
  value = choice - @camera.settings[setting].first
  Mask { setting, word: @first_word[setting] + value / 64, bits: u64(1) << (value % 64) }
}

fn Constraints.masks_of(self, choices: [Choice]) -> List<Mask> {
  var masks = List<Mask>()
  for choice in choices.sorted() {
    mask = @mask_of(choice)
    if edit masks.last() is some(last) and last.word == mask.word {
      last.bits |= mask.bits
    } else {
      masks.push(mask)
    }
  }

  masks
}

// The choice that a word's lowest bit stands for.
inline fn Constraints.first_in(self, setting: Size, word: Size) -> Choice {
  @camera.settings[setting].first + 64 * (word - @first_word[setting])
}

inline fn Constraints.rivals_in(self, choice: Choice, word: Size) -> u64 {
  masks = @rivals[choice]
  found = masks.get(masks.partition_point(mask => mask.word < word)) else return 0
  if found.word == word { found.bits } else { 0 }
}

// How many of a draft's choices are forbidden with this one. It has a choice for each setting.
pub fn Constraints.count_clashes(self, choice: Choice, draft: [Choice]) -> Size {
  @rivals[choice].count(mask => {
    bit = draft[mask.setting] - @first_in(mask.setting, mask.word)
    0 <= bit < 64 and (mask.bits >> bit) & 1 == 1
  })
}

// Some values that were lost, and the setting whose open values were all forbidden with them.
// There's none if their own setting was fixed.
type Loss { values: Mask, cause: Size? }

pub type OpenValues {
  constraints: read Constraints,
  words: List<u64>,
  losses: List<Loss> = [],  // in order
}

pub fn OpenValues.new(constraints: Constraints) -> OpenValues {
  OpenValues { constraints, words: constraints.open }
}

pub inline fn OpenValues.has(self, choice: Choice) -> Bool {
  mask = @constraints.mask_of(choice)
  @words[mask.word] & mask.bits != 0
}

inline fn OpenValues.words_of(self, setting: Size) -> [u64] {
  @words[@constraints.first_word[setting]..@constraints.first_word[setting + 1]]
}

pub fn OpenValues.count(self, setting: Size) -> Size {
  @words_of(setting).sum(word => word.count_ones())
}

// Fixes choices of different settings, and returns any setting that this leaves with no value. If
// something is fixed already, they have to be open.
pub fn OpenValues.fix(edit self, choices: [Choice]) -> Size? {
  start = @losses.size
  for choice in choices {
    kept = @constraints.mask_of(choice)
    for word in @constraints.first_word[kept.setting]..@constraints.first_word[kept.setting + 1] {
      others = @words[word] & ~(if word == kept.word { kept.bits } else { 0 })
      if others != 0 {
        @lose(Mask { setting: kept.setting, word, bits: others }, none)
      }
    }

    if not @has(choice) { return kept.setting }
  }

  @follow_losses(start)
}

inline fn OpenValues.lose(edit self, values: Mask, cause: Size?) {
  @words[values.word] &= ~values.bits
  @losses.push(Loss { values, cause })
}

// Loses all that follows from the losses since `start`, or returns a setting with no value left.
fn OpenValues.follow_losses(edit self, start: Size) -> Size? {
  var next = start
  while next < @losses.size {
    setting = @losses[next].values.setting
    next += 1

    // A wide setting loses many words in a row, and one look does for them all.
    if @losses.get(next)?.values.setting == setting { continue }
    if @lose_rivals_of(setting) is some(emptied) { return emptied }
  }

  none
}

// Loses the values that are forbidden with all of this setting's open ones. It stops at a setting
// with no value left, and returns that.
fn OpenValues.lose_rivals_of(edit self, setting: Size) -> Size? {
  constraints = @constraints
  first = constraints.camera.settings[setting].first
    + (indexes.first(@words_of(setting)) else return setting)
  for mask in constraints.rivals[first] {
    lost = @forbidden_with_all(setting, mask)
    if lost == 0 { continue }
    @lose(Mask { ..mask, bits: lost }, setting)
    if @count(mask.setting) == 0 { return mask.setting }
  }

  none
}

// Which of the candidates are open, but forbidden with every open value of the setting. It starts
// from the last, since that tends to share the fewest rivals with the first.
inline fn OpenValues.forbidden_with_all(self, setting: Size, candidates: Mask) -> u64 {
  var left = candidates.bits & @words[candidates.word]
  for word in reverse @constraints.first_word[setting]..@constraints.first_word[setting + 1] {
    var values = @words[word]
    while values != 0 and left != 0 {
      bit = 63 - values.leading_zeros()
      left &= @constraints.rivals_in(@constraints.first_in(setting, word) + bit, candidates.word)
      values ^= u64(1) << bit
    }
  }

  left
}

// The fixed settings that are enough to explain all of this setting's lost values.
pub fn OpenValues.blame(self, setting: Size) -> Set<Size> {
  var blame = Set<Size>(), matters = List.filled(@constraints.camera.settings.size, false)
  matters[setting] = true
  for loss in reverse @losses {
    if not matters[loss.values.setting] { continue }
    if loss.cause is some(cause) {
      matters[cause] = true
    } else {
      // Fixing it would have caused its earlier losses too.
      blame.add(loss.values.setting)
      matters[loss.values.setting] = false
    }
  }

  blame
}

// A point that `undo` can go back to.
pub fn OpenValues.mark(self) -> Size { @losses.size }

pub fn OpenValues.undo(edit self, mark: Size) {
  for loss in @losses[mark..] { @words[loss.values.word] |= loss.values.bits }
  @losses.truncate(mark)
}
