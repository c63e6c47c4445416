// Checks a lead that has no look-alikes, with a new test that has it among other values.
//
// If the test has another lead too and fails, that confirms neither. So those are avoided, first by
// single changes, and then one by one with a search.
import ../basics/numbering { Choice }
import ../searching/completion
import ./new_tests { NewTests }
import ./unlogged

// How many tests a check may look at, beyond single changes, to get away from the other leads.
const max_tries = 1000

// Returns none only if no new test has the lead.
pub fn find_test(
  tests: NewTests,
  draft: [Choice],
  lead: [Choice],
  others: [List<Choice>],
) -> List<Choice>? {
  var choices = tests.vary(try tests.find(draft, lead), lead, others)
  left = others.filter(other => tests.has_all(choices, other))
  if left.is_empty() { return choices }

  for other in left {
    unwanted = others.filter(one => one == other or not tests.has_all(choices, one))
    var tries: Size = max_tries.ceil_div(left.size)
    if avoid(tests, unwanted, choices, lead, edit tries) is some(found) { choices = found }
  }

  tests.vary(choices, lead, others)
}

// Looks for a new test with the fixed choices, and none of the unwanted combinations.
fn avoid(
  tests: NewTests,
  unwanted: [List<Choice>],
  draft: [Choice],
  fixed: [Choice],
  edit tries: Size,
) -> List<Choice>? {
  choices = try completion.complete_if_easy(tests.constraints, draft, fixed)
  in_the_way = match unwanted.first_where(one => tests.has_all(choices, one)) {
    some(combination) => copy combination
    none => if tests.logged.has(choices) { copy choices } else { return choices }
  }

  unlogged.find_without(
    in_the_way,
    fixed,
    choice => tests.values_for(choice),
    start => {
      if tries == 0 { return none }
      tries -= 1
      avoid(tests, unwanted, choices, start, edit tries)
    },
  )
}
