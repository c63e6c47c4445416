// Finds a complete, allowed test that isn't in the log.
import ./completion
import ./numbering { Choice }
import ./open_values { Constraints }

// Tests, each with its choices in order.
pub type Logged = Set<List<Choice>>

// Finds one that has the fixed choices, if there's any. It keeps what it easily can of the draft.
pub fn find(
  constraints: Constraints,
  logged: Logged,
  draft: [Choice],
  fixed: [Choice],
) -> List<Choice>? {
  camera = constraints.camera
  if camera.forbidden_pair(fixed.sorted()) is not none { return none }
  :complete(choices) = completion.complete(constraints, draft, fixed) else return none
  if not logged.has(choices) { return choices }

  // Any other test differs from this one first at some setting. Those cases don't overlap, so each
  // logged test is met at most once.
  var start = copy fixed
  for index, choice in choices {
    if fixed.has(choice) { continue }
    for other in camera.settings[index].span().choices() {
      if other == choice { continue }
      start.push(other)
      if find(constraints, logged, choices, start) is some(found) { return found }
      _ = start.pop()
    }

    start.push(choice)
  }

  none
}
