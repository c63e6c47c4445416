// An allowed, complete test whose settings are being fixed one by one.
import ./camera { Camera }
import ./completion
import ./numbering { Choice }

pub type Draft {
  camera: read Camera,
  pub readonly choices: List<Choice>,  // for each setting
  is_fixed: List<Bool>,

  // For each choice: whether the draft has it, and how many of its rivals are fixed.
  has: List<Bool>,
  blockers: List<Int>,

  // While a change is tried: the settings with a forbidden pair, and the choices that were
  // replaced.
  clashes: List<Size> = [],
  replaced: List<Choice> = [],
}

pub fn Draft.new(camera: Camera, take choices: List<Choice>, fixed: [Choice]) -> Draft {
  var has = List.filled(camera.setting_of.size, false)
  for choice in choices { has[choice] = true }
  (is_fixed, blockers) = (List.filled(choices.size, false), List.filled(has.size, 0))
  var draft = Draft { camera, choices, is_fixed, has, blockers }
  for choice in fixed { draft.fix(choice) }
  draft
}

// Whether a fixed value is forbidden with this choice.
pub inline fn Draft.is_blocked(self, choice: Choice) -> Bool { @blockers[choice] > 0 }

pub inline fn Draft.has_fixed(self, choice: Choice) -> Bool {
  @has[choice] & @is_fixed[@camera.setting_of[choice]]
}

pub fn Draft.unfix(edit self, setting: Size) {
  require @is_fixed[setting]

  @is_fixed[setting] = false
  for rival in @camera.rivals[@choices[setting]] { @blockers[rival] -= 1 }
}

// Fixes a choice that isn't blocked, if some complete test has it along with the fixed ones.
//
// This gives the test that `completion.complete` would. It makes the same decisions, with less work
// because it knows where the clashes are, and hands over to that search at the first dead end.
pub fn Draft.try_to_fix(edit self, choice: Choice) -> Bool {
  @replaced.clear()
  @fix(choice)
  while @clashes.find_min_by(setting => (@values_left(setting), setting)) is some(hardest) {
    setting = @camera.settings[@clashes.swap_remove(hardest)]
    value = @blockers[setting.first..setting.end].find(0) else return @search_for(choice)
    @fix(setting.first + value)
  }

  // The settings that only made way may change again.
  for index in 1..@replaced.size { @unfix(@camera.setting_of[@replaced[index]]) }
  true
}

fn Draft.values_left(self, index: Size) -> Int {
  setting = @camera.settings[index]
  @blockers[setting.first..setting.end].count(count => count == 0)
}

fn Draft.fix(edit self, choice: Choice) {
  camera = @camera
  @replaced.push(@choices[camera.setting_of[choice]])
  @put(choice)
  @is_fixed[camera.setting_of[choice]] = true
  for rival in camera.rivals[choice] {
    @blockers[rival] += 1
    if @has[rival] { _ = @clashes.push_unique(camera.setting_of[rival]) }
  }
}

inline fn Draft.put(edit self, choice: Choice) {
  @has[replace(edit @choices[@camera.setting_of[choice]], choice)] = false
  @has[choice] = true
}

fn Draft.search_for(edit self, choice: Choice) -> Bool {
  @clashes.clear()
  while @replaced.pop() is some(earlier) {
    @unfix(@camera.setting_of[earlier])
    @put(earlier)
  }

  fixed = @choices.filter(other => @is_fixed[@camera.setting_of[other]]) + [choice]
  :complete(choices) = completion.complete(@camera, @choices, fixed) else return false
  for other in choices { @put(other) }
  @fix(choice)
  true
}
