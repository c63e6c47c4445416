// Completes a test around some fixed choices, or shows that the forbidden pairs make it impossible.
//
// The search starts from a draft with a value for every setting, and only touches the settings that
// are in a forbidden pair. It picks among the values that are still open (open_values.stet), so on
// a chain or a tree of pairs it never has to go back.
//
// At a dead end, it jumps back to the latest setting that was to blame, so that it doesn't retry
// unrelated ones (conflict-directed backjumping). It also remembers the dead end, or along a ladder
// of settings it would meet it again for every way to set the earlier ones.
import ../basics/numbering { Choice }
import ../reading/camera { Camera }
import ./open_values { Constraints, OpenValues }

// A dead end is remembered if no more of the search's own decisions than this led to it. Those with
// more are seldom met again, and would take ever more memory and time to look through.
const max_decisions = 4

pub type Outcome =
  | complete(List<Choice>)
  | impossible(List<Choice>)  // No complete test has all of these, which are among the fixed ones.

type Search {
  constraints: read Constraints,
  open: OpenValues,
  draft: List<Choice>,
  is_fixed: List<Bool>,
  trail: List<Decision>,
  dead_ends: Map<Choice, List<DeadEnd>> = Map(),  // under each of their decided choices
}

// No complete test has these choices along with those that the search was given. The blame has
// their settings, and the given ones that play a part.
type DeadEnd { decided: List<Choice>, blame: Set<Size> }

// A setting that the search has fixed, the open values' mark from before that, and the fixed
// settings that ruled out the values that it has tried.
type Decision { setting: Size, mark: Size, untried: List<Choice>, blame: Set<Size> }

// The draft has a choice for each setting. The fixed choices have no forbidden pair.
pub fn complete(constraints: Constraints, draft: [Choice], fixed: [Choice]) -> Outcome {
  var search = Search.new(constraints, draft, fixed)
  blame = search.run(fixed) else return :complete(search.draft)
  :impossible(fixed.filter(choice => blame.has(constraints.camera.setting_of[choice])))
}

// The same search, but it gives up at the first dead end, so it never takes long.
pub fn complete_if_easy(
  constraints: Constraints,
  draft: [Choice],
  fixed: [Choice],
) -> List<Choice>? {
  var search = Search.new(constraints, draft, fixed)
  if search.open.fix(fixed) is not none { return none }
  while search.hardest_clash() is some(setting) {
    search.start_decision(setting)
    if not search.fix_next_value() { return none }
  }

  search.draft
}

// Given choices that no complete test has, drops each one that isn't needed for that to be so.
pub fn minimal_cause(
  constraints: Constraints,
  draft: [Choice],
  impossible: [Choice],
) -> List<Choice> {
  var needed = copy impossible
  for choice in impossible {
    others = needed.filter(other => other != choice)
    if complete(constraints, draft, others) is :impossible(_) { needed = others }
  }

  needed
}

fn Search.new(constraints: Constraints, draft: [Choice], fixed: [Choice]) -> Search {
  require draft.size == constraints.camera.settings.size

  (open, is_fixed) = (OpenValues.new(constraints), List.filled(draft.size, false))
  var search = Search { constraints, open, draft, is_fixed, trail: [] }
  for choice in fixed { search.put(choice) }
  search
}

// Completes the draft, or else returns the settings whose fixed choices are to blame.
fn Search.run(edit self, fixed: [Choice]) -> Set<Size>? {
  // The draft has the fixed choices by now, so if it has no forbidden pair, it's the answer. Seeing
  // that first saves working out the open values, which is far slower for a very wide setting.
  if @draft.all(choice => @constraints.count_clashes(choice, @draft) == 0) { return none }
  if @open.fix(fixed) is some(emptied) { return @open.blame(emptied) }
  while @hardest_clash() is some(setting) {
    @start_decision(setting)
    while not @fix_next_value() {
      blame = @jump_back()
      if @trail.is_empty() { return blame }
    }
  }

  none
}

// The values that disturb the fewest other settings are tried first, so that much of the draft is
// kept. They're listed last, to be popped.
fn Search.start_decision(edit self, setting: Size) {
  var untried = @constraints.camera.settings[setting].span().choices()
  untried.retain(choice => @open.has(choice))
  untried.sort_by_int(choice => @constraints.count_clashes(choice, @draft))
  untried.reverse()
  @trail.push(Decision { setting, mark: @open.mark(), untried, blame: Set() })
}

fn Search.put(edit self, choice: Choice) {
  setting = @constraints.camera.setting_of[choice]
  @draft[setting] = choice
  @is_fixed[setting] = true
}

fn Search.has_fixed(self, choice: Choice) -> Bool {
  setting = @constraints.camera.setting_of[choice]
  @draft[setting] == choice and @is_fixed[setting]
}

// Finds a dead end that this choice would lead to again.
fn Search.known_dead_end(self, choice: Choice) -> read DeadEnd? {
  known = try @dead_ends.get(choice)
  known.first_where(dead_end => dead_end.decided.all(other => other == choice or @has_fixed(other)))
}

// Of the unfixed settings whose value is lost or in a forbidden pair, finds the one with the
// fewest values left.
fn Search.hardest_clash(self) -> Size? {
  var hardest: Size? = none, fewest = Int.max_value()
  for index, choice in @draft {
    if @is_fixed[index] { continue }
    if @open.has(choice) and @constraints.count_clashes(choice, @draft) == 0 { continue }
    left = @open.count(index)
    if left < fewest { (hardest, fewest) = (index, left) }
  }

  hardest
}

// Gives the latest decision's setting its next value that leaves every other setting one, if any.
fn Search.fix_next_value(edit self) -> Bool {
  latest = @trail.size - 1
  mark = @trail[latest].mark
  @open.undo(mark)
  while @trail[latest].untried.pop() is some(choice) {
    if @known_dead_end(choice) is some(dead_end) {
      @trail[latest].blame.add_all(dead_end.blame)
    } else if @open.fix([choice]) is some(emptied) {
      @trail[latest].blame.add_all(@open.blame(emptied))
      @open.undo(mark)
    } else {
      @put(choice)
      return true
    }
  }

  false
}

// Undoes the latest decision, which has no values left, and those before it that weren't to blame.
// Returns the settings that were. The decision that's now the latest inherits them.
fn Search.jump_back(edit self) -> Set<Size> {
  stuck = @trail[@trail.size - 1].setting
  var blame = @open.blame(stuck)
  blame.add_all(@trail[@trail.size - 1].blame)
  _ = blame.swap_remove(stuck)
  @remember(blame)
  while @trail.last() is some(latest) and not blame.has(latest.setting) {
    @is_fixed[latest.setting] = false
    _ = @trail.pop()
  }

  if edit @trail.last() is some(culprit) { culprit.blame.add_all(blame) }
  blame
}

fn Search.remember(edit self, blame: Set<Size>) {
  decided =
    @trail.filter_map(one => if blame.has(one.setting) { @draft[one.setting] } else { none })
  if decided.size > max_decisions { return }
  for choice in decided {
    @dead_ends.get_or_insert(choice, []).push(DeadEnd { decided, blame })
  }
}
