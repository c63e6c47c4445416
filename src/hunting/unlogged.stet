// Finds a complete, allowed test that isn't in the log.
import ../basics/numbering { Choice }
import ../searching/completion
import ../searching/open_values { Constraints }

// Tests, each with its choices in order.
pub type Logged = Set<List<Choice>>

// Finds one that has the fixed choices, if there's any. It keeps what it easily can of the draft.
pub fn find(
  constraints: Constraints,
  logged: Logged,
  draft: [Choice],
  fixed: [Choice],
) -> List<Choice>? {
  camera = constraints.camera
  if camera.forbidden_pair(fixed.sorted()) is not none { return none }
  :complete(choices) = completion.complete(constraints, draft, fixed) else return none
  if not logged.has(choices) { return choices }

  // Each logged test is met at most once, since the cases don't overlap.
  find_without(
    choices,
    fixed,
    choice => camera.settings[camera.setting_of[choice]].span().choices(),
    start => find(constraints, logged, choices, start),
  )
}

// Looks for a test that has the fixed choices, but not all of the unwanted ones. Such a test
// differs from those first at some setting, so this calls `search` with the choices to fix for each
// such case. `values_for` gives the values of a choice's setting, in the order to try them.
pub inline fn find_without(
  unwanted: [Choice],
  fixed: [Choice],
  values_for: fn(Choice) -> List<Choice>,
  search: fn([Choice]) -> List<Choice>?,
) -> List<Choice>? {
  var start = copy fixed
  for choice in unwanted {
    if fixed.has(choice) { continue }
    for other in values_for(choice) {
      if other == choice { continue }
      start.push(other)
      if search(start) is some(found) { return found }
      _ = start.pop()
    }

    start.push(choice)
  }

  none
}
