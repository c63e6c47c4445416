// Proposes a test whose result says more about a lead.
import ./camera { Camera }
import ./hunt { Hunt }
import ./indexes
import ./leads { Lead }
import ./members { Members }
import ./numbering { Choice }
import ./unlogged { Logged }

// A test, and how many of a lead's group it has.
pub data Proposal { choices: List<Choice>, has: Size, group_size: Size }

// Returns none only if there's no such test.
pub fn propose(camera: Camera, hunt: Hunt, lead: Lead) -> Proposal? {
  // A test that has a suspect can't have passed, so only the failed ones are in the way.
  logged = Set.of(hunt.failures.map(failure => failure.choices))
  search = Search { camera, logged, group: Members.new(camera, hunt, lead) }

  var draft = camera.settings.map(setting => setting.first)
  for choice in hunt.failures[lead.first_explained()].choices {
    draft[camera.setting_of[choice]] = choice
  }

  choices = try if search.group.size == 1 { search.check_lead(draft) } else { search.split(draft) }
  Proposal { choices, has: search.group.count_in(choices), group_size: search.group.size }
}

type Search { camera: read Camera, logged: Logged, group: Members }

fn Search.check_lead(self, draft: [Choice]) -> List<Choice>? {
  unlogged.find(@camera, @logged, draft, @group.choices)
}

// Finds a test that has some of the group but not all, if there's any. Such a test has another
// value in place of one of the group's choices, and a member that doesn't need that choice.
fn Search.split(self, draft: [Choice]) -> List<Choice>? {
  for index, choice in reverse @group.choices {
    var spared = indexes.all(@group.size)
    indexes.remove_all(edit spared, @group.having[index])
    if indexes.first(spared) is none { continue }
    for other in @camera.settings[@camera.setting_of[choice]].span().choices() {
      if other != choice and @with_member(draft, [other], spared, 0) is some(found) { return found }
    }
  }

  none
}

// Finds a test with the fixed choices and one of these members. Each has the group's choices that
// are fixed, and no other before `from`. Adding one at a time rules out many members at once.
fn Search.with_member(
  self,
  draft: [Choice],
  fixed: [Choice],
  members: [u64],
  from: Size,
) -> List<Choice>? {
  choices = try unlogged.find(@camera, @logged, draft, fixed)
  var left = copy members, having = copy members
  for index in from..@group.choices.size {
    if indexes.intersect(edit having, left, @group.having[index]) == 0 { continue }
    if @with_member(choices, fixed + [@group.choices[index]], having, index + 1) is some(found) {
      return found
    }

    indexes.remove_all(edit left, having)
  }

  // A member that's left has no more choices, so the test has all of it.
  if indexes.first(left) is none { none } else { choices }
}
