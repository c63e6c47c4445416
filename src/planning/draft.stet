// An allowed, complete test whose settings are being fixed one by one.
import ../basics/numbering { Choice }
import ../searching/completion
import ../searching/open_values { Constraints, OpenValues }

pub type Draft {
  constraints: read Constraints,
  pub readonly choices: List<Choice>,  // for each setting
  is_fixed: List<Bool>,

  // For each choice: whether the draft has it, and how many of its rivals are fixed.
  has: List<Bool>,
  blockers: List<Int>,

  // What the fixed choices leave open, which saves a search for each value that they rule out
  // through other settings. Most drafts meet no such value, so it's only kept after the first.
  open: OpenValues? = none,

  // While a change is tried: the settings with a forbidden pair, and the choices that were
  // replaced.
  clashes: List<Size> = [],
  replaced: List<Choice> = [],
}

pub fn Draft.new(constraints: Constraints, take choices: List<Choice>, fixed: [Choice]) -> Draft {
  var has = List.filled(constraints.camera.setting_of.size, false)
  for choice in choices { has[choice] = true }
  (is_fixed, blockers) = (List.filled(choices.size, false), List.filled(has.size, 0))
  var draft = Draft { constraints, choices, is_fixed, has, blockers }
  for choice in fixed { draft.fix(choice) }
  draft
}

// Whether a fixed value is forbidden with this choice.
pub inline fn Draft.is_blocked(self, choice: Choice) -> Bool { @blockers[choice] > 0 }

// Whether it's known that no complete test has this choice along with the fixed ones.
pub inline fn Draft.is_lost(self, choice: Choice) -> Bool {
  @open is some(open) and not open.has(choice)
}

pub inline fn Draft.has_fixed(self, choice: Choice) -> Bool {
  @has[choice] & @is_fixed[@constraints.camera.setting_of[choice]]
}

pub fn Draft.unfix(edit self, setting: Size) {
  @open = none
  @release(setting)
}

fn Draft.release(edit self, setting: Size) {
  require @is_fixed[setting]

  @is_fixed[setting] = false
  for rival in @constraints.camera.rivals[@choices[setting]] { @blockers[rival] -= 1 }
}

// Fixes a choice that isn't blocked, if some complete test has it along with the fixed ones.
pub fn Draft.try_to_fix(edit self, choice: Choice) -> Bool {
  if @is_lost(choice) { return false }
  fits = @fit_in(choice)
  if edit @open is some(open) {
    if fits { _ = open.fix([choice]) }
  } else if not fits {
    var open = OpenValues.new(@constraints)
    _ = open.fix(@fixed())
    @open = open
  }

  fits
}

fn Draft.fixed(self) -> List<Choice> { @choices.filter(choice => @has_fixed(choice)) }

// Gives each setting that clashes its first value that isn't blocked, which takes little work and
// is usually enough. At the first dead end, it hands over to the full search.
fn Draft.fit_in(edit self, choice: Choice) -> Bool {
  @replaced.clear()
  @fix(choice)
  while @clashes.find_min_by(setting => (@values_left(setting), setting)) is some(hardest) {
    setting = @constraints.camera.settings[@clashes.swap_remove(hardest)]
    value = @blockers[setting.first..setting.end].find(0) else return @search_for(choice)
    @fix(setting.first + value)
  }

  // The settings that only made way may change again.
  for index in 1..@replaced.size { @release(@constraints.camera.setting_of[@replaced[index]]) }
  true
}

fn Draft.values_left(self, index: Size) -> Int {
  setting = @constraints.camera.settings[index]
  @blockers[setting.first..setting.end].count(count => count == 0)
}

fn Draft.fix(edit self, choice: Choice) {
  camera = @constraints.camera
  @replaced.push(@choices[camera.setting_of[choice]])
  @put(choice)
  @is_fixed[camera.setting_of[choice]] = true
  for rival in camera.rivals[choice] {
    @blockers[rival] += 1
    if @has[rival] { _ = @clashes.push_unique(camera.setting_of[rival]) }
  }
}

inline fn Draft.put(edit self, choice: Choice) {
  @has[replace(edit @choices[@constraints.camera.setting_of[choice]], choice)] = false
  @has[choice] = true
}

fn Draft.search_for(edit self, choice: Choice) -> Bool {
  @clashes.clear()
  while @replaced.pop() is some(earlier) {
    @release(@constraints.camera.setting_of[earlier])
    @put(earlier)
  }

  fixed = @fixed() + [choice]
  :complete(choices) = completion.complete(@constraints, @choices, fixed) else return false
  for other in choices { @put(other) }
  @fix(choice)
  true
}
