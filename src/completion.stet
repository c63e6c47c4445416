// Completes a test around some fixed choices, or shows that the forbidden pairs make it impossible.
//
// The search starts from a draft with a value for every setting, and only touches the settings that
// are in a forbidden pair. At a dead end, it jumps back to the latest setting that was to blame, so
// that it doesn't retry unrelated ones (conflict-directed backjumping). It also remembers the dead
// end, or along a chain of settings it would meet it again for every way to set the earlier ones.
import ./camera { Camera }
import ./numbering { Choice }

// A dead end is remembered if no more of the search's own decisions than this led to it. Those with
// more are seldom met again, and would take ever more memory and time to look through.
const max_decisions = 4

pub type Outcome =
  | complete(List<Choice>)
  | impossible(List<Choice>)  // No complete test has all of these, which are among the fixed ones.

type Search {
  camera: read Camera,
  draft: List<Choice>,
  is_fixed: List<Bool>,
  trail: List<Decision>,
  dead_ends: Map<Choice, List<DeadEnd>> = Map(),  // under each of their decided choices
}

// No complete test has these choices along with those that the search was given. The blame has
// their settings, and the given ones that play a part.
type DeadEnd { decided: List<Choice>, blame: Set<Size> }

// A setting that the search has fixed, and the fixed settings that ruled out its values so far.
type Decision { setting: Size, next_choice: Choice, blame: Set<Size> }

// The draft has a choice for each setting. The fixed choices have no forbidden pair.
pub fn complete(camera: Camera, draft: [Choice], fixed: [Choice]) -> Outcome {
  var search = Search.new(camera, draft, fixed)
  while search.hardest_clash() is some(setting) {
    search.start_decision(setting)
    while not search.fix_next_value() {
      blame = search.jump_back()
      if search.trail.is_empty() {
        return :impossible(fixed.filter(choice => blame.has(camera.setting_of[choice])))
      }
    }
  }

  :complete(search.draft)
}

// The same search, but it gives up at the first dead end, so it never takes long.
pub fn complete_if_easy(camera: Camera, draft: [Choice], fixed: [Choice]) -> List<Choice>? {
  var search = Search.new(camera, draft, fixed)
  while search.hardest_clash() is some(setting) {
    search.start_decision(setting)
    if not search.fix_next_value() { return none }
  }

  search.draft
}

// Given choices that no complete test has, drops each one that isn't needed for that to be so.
pub fn narrow_down(camera: Camera, draft: [Choice], impossible: [Choice]) -> List<Choice> {
  var needed = copy impossible
  for choice in impossible {
    others = needed.filter(other => other != choice)
    if complete(camera, draft, others) is :impossible(_) { needed = others }
  }

  needed
}

fn Search.new(camera: Camera, draft: [Choice], fixed: [Choice]) -> Search {
  require draft.size == camera.settings.size

  var search = Search { camera, draft, is_fixed: List.filled(draft.size, false), trail: [] }
  for choice in fixed { search.fix(choice) }
  search
}

fn Search.start_decision(edit self, setting: Size) {
  @trail.push(Decision { setting, next_choice: @camera.settings[setting].first, blame: Set() })
}

fn Search.fix(edit self, choice: Choice) {
  setting = @camera.setting_of[choice]
  @draft[setting] = choice
  @is_fixed[setting] = true
}

fn Search.has(self, choice: Choice) -> Bool { @draft[@camera.setting_of[choice]] == choice }

fn Search.has_fixed(self, choice: Choice) -> Bool {
  @has(choice) and @is_fixed[@camera.setting_of[choice]]
}

// Finds a fixed setting whose value is forbidden with this choice.
fn Search.blocker(self, choice: Choice) -> Size? {
  for rival in @camera.rivals[choice] {
    if @has_fixed(rival) { return @camera.setting_of[rival] }
  }

  none
}

// Finds a dead end that this choice would lead to again.
fn Search.known_dead_end(self, choice: Choice) -> read DeadEnd? {
  known = try @dead_ends.get(choice)
  known.first_where(dead_end => dead_end.decided.all(other => other == choice or @has_fixed(other)))
}

// Of the unfixed settings that are in a forbidden pair, finds the one with the fewest values left.
fn Search.hardest_clash(self) -> Size? {
  var hardest: Size? = none, fewest = Int.max_value()
  for index, choice in @draft {
    if @is_fixed[index] or not @camera.rivals[choice].any(rival => @has(rival)) { continue }
    setting = @camera.settings[index]
    var left = 0
    for other in setting.first..setting.end { left += Int(@blocker(other) is none) }
    if left < fewest { (hardest, fewest) = (index, left) }
  }

  hardest
}

// Gives the latest decision's setting its next value that isn't blocked, if there is one.
fn Search.fix_next_value(edit self) -> Bool {
  latest = @trail.size - 1
  for choice in @trail[latest].next_choice..@camera.settings[@trail[latest].setting].end {
    if @blocker(choice) is some(setting) {
      @trail[latest].blame.add(setting)
    } else if @known_dead_end(choice) is some(dead_end) {
      others = dead_end.blame.filter(setting => setting != @trail[latest].setting)
      @trail[latest].blame.add_all(others)
    } else {
      @trail[latest].next_choice = choice + 1
      @fix(choice)
      return true
    }
  }

  false
}

// Undoes the latest decision, which has no values left, and those before it that weren't to blame.
// Returns the settings that were. The decision that's now the latest inherits them.
fn Search.jump_back(edit self) -> Set<Size> {
  blame = copy @trail[@trail.size - 1].blame
  @remember(blame)
  while @trail.last() is some(latest) and not blame.has(latest.setting) {
    @is_fixed[latest.setting] = false
    _ = @trail.pop()
  }

  if edit @trail.last() is some(culprit) {
    culprit.blame.add_all(blame)
    _ = culprit.blame.swap_remove(culprit.setting)
  }

  blame
}

fn Search.remember(edit self, blame: Set<Size>) {
  decided =
    @trail.filter_map(one => if blame.has(one.setting) { @draft[one.setting] } else { none })
  if decided.size > max_decisions { return }
  for choice in decided {
    @dead_ends.get_or_insert(choice, []).push(DeadEnd { decided, blame })
  }
}
