// An allowed, complete test whose settings are being fixed one by one.
//
// It knows of values that can't fit with the fixed ones in three ways, and `may_fit` asks them all.
// - A value is *blocked* if it's forbidden with a fixed one. This is needed for a right answer,
//   since fitting a value in only changes the settings that aren't fixed.
// - It's *lost* if the fixed values rule it out through other settings. This only saves a search
//   that would fail, but a plan for a chain of wide settings takes three times as long without it.
// - It's *excluded* if no complete test has it along with one of the fixed values. This only saves
//   a search too. Most such values are lost as well, but not all where the pairs make a loop, and
//   the lost ones aren't worked out until a search has failed.
import ../basics/numbering { Choice }
import ../searching/completion
import ../searching/open_values { Constraints, OpenValues }
import ./exclusions { Exclusions }

pub type Draft {
  constraints: read Constraints,
  pub readonly choices: List<Choice>,  // for each setting
  is_fixed: List<Bool>,

  has: List<Bool>,  // for each choice

  // What can't fit.
  blockers: List<Int>,       // for each choice, how many of its rivals are fixed
  open: OpenValues? = none,  // the values that aren't lost, once a search has failed
  excluded: read Exclusions,

  // While a change is tried: the settings with a forbidden pair, and the choices that were
  // replaced.
  clashes: List<Size> = [],
  replaced: List<Choice> = [],
}

pub fn Draft.new(
  constraints: Constraints,
  excluded: Exclusions,
  take choices: List<Choice>,
  fixed: [Choice],
) -> Draft {
  from constraints, excluded

  var has = List.filled(constraints.camera.setting_of.size, false)
  for choice in choices { has[choice] = true }
  (is_fixed, blockers) = (List.filled(choices.size, false), List.filled(has.size, 0))
  var draft = Draft { constraints, choices, is_fixed, has, blockers, excluded }
  for choice in fixed { draft.fix(choice) }
  draft
}

// False if it's known that no complete test has this choice along with the fixed ones.
pub inline fn Draft.may_fit(self, choice: Choice) -> Bool {
  not @is_blocked(choice) and not @is_lost(choice) and not @is_excluded(choice)
}

inline fn Draft.is_blocked(self, choice: Choice) -> Bool { @blockers[choice] > 0 }

inline fn Draft.is_lost(self, choice: Choice) -> Bool {
  @open is some(open) and not open.has(choice)
}

inline fn Draft.is_excluded(self, choice: Choice) -> Bool {
  @excluded[choice].any(other => @has_fixed(other))
}

inline fn Draft.has_fixed(self, choice: Choice) -> Bool {
  @has[choice] & @is_fixed[@constraints.camera.setting_of[choice]]
}

pub fn Draft.unfix(edit self, setting: Size) {
  @open = none
  @release(setting)
}

fn Draft.release(edit self, setting: Size) {
  require @is_fixed[setting]

  @is_fixed[setting] = false
  for rival in @constraints.camera.rivals[@choices[setting]] { @blockers[rival] -= 1 }
}

// Fixes a choice that may fit, if some complete test has it along with the fixed ones.
pub fn Draft.try_to_fix(edit self, choice: Choice) -> Bool {
  // The caller may have asked `may_fit` before the lost values were worked out.
  if @is_lost(choice) { return false }
  fits = @fit_in(choice)

  // Most drafts meet no value that doesn't fit, so the open values are only kept after the first.
  if edit @open is some(open) {
    if fits { _ = open.fix([choice]) }
  } else if not fits {
    var open = OpenValues.new(@constraints)
    _ = open.fix(@fixed())
    @open = open
  }

  fits
}

fn Draft.fixed(self) -> List<Choice> { @choices.filter(choice => @has_fixed(choice)) }

// Gives each setting that clashes its first value that isn't blocked, which takes little work and
// is usually enough. At the first dead end, it hands over to the full search.
fn Draft.fit_in(edit self, choice: Choice) -> Bool {
  @replaced.clear()
  @fix(choice)
  while @clashes.find_min_by(setting => (@values_left(setting), setting)) is some(hardest) {
    setting = @constraints.camera.settings[@clashes.swap_remove(hardest)]
    value = @blockers[setting.first..setting.end].find(0) else return @search_for(choice)
    @fix(setting.first + value)
  }

  // The settings that only made way may change again.
  for index in 1..@replaced.size { @release(@constraints.camera.setting_of[@replaced[index]]) }
  true
}

fn Draft.values_left(self, index: Size) -> Int {
  setting = @constraints.camera.settings[index]
  @blockers[setting.first..setting.end].count(count => count == 0)
}

fn Draft.fix(edit self, choice: Choice) {
  camera = @constraints.camera
  @replaced.push(@choices[camera.setting_of[choice]])
  @put(choice)
  @is_fixed[camera.setting_of[choice]] = true
  for rival in camera.rivals[choice] {
    @blockers[rival] += 1
    if @has[rival] { _ = @clashes.push_unique(camera.setting_of[rival]) }
  }
}

inline fn Draft.put(edit self, choice: Choice) {
  @has[replace(edit @choices[@constraints.camera.setting_of[choice]], choice)] = false
  @has[choice] = true
}

fn Draft.search_for(edit self, choice: Choice) -> Bool {
  @clashes.clear()
  while @replaced.pop() is some(earlier) {
    @release(@constraints.camera.setting_of[earlier])
    @put(earlier)
  }

  fixed = @fixed() + [choice]
  :complete(choices) = completion.complete(@constraints, @choices, fixed) else return false
  for other in choices { @put(other) }
  @fix(choice)
  true
}
