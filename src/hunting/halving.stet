// Halves a lead's group, with a new test that has some of its members but not all.
import ../basics/indexes
import ../basics/numbering { Choice }
import ../searching/completion
import ./group as members { Group }
import ./new_tests { NewTests }

type Halving {
  tests: read NewTests,
  group: read Group,
  avoided: [List<Choice>],  // combinations that no change may bring in
}

// Returns none only if there's no such test.
//
// If a test has an earlier lead and fails, that lead explains it, and nothing is learned about this
// one. So those are avoided, unless that leaves the test over a quarter of the group from half.
pub fn find_test(
  tests: NewTests,
  draft: [Choice],
  group: Group,
  earlier: [List<Choice>],
) -> List<Choice>? {
  careful = try Halving { tests, group, avoided: earlier }.run(draft)
  distance = distance_from_half(group, group.count_in(careful))
  if 2 * distance <= group.size { return careful }

  careless = try Halving { tests, group, avoided: [] }.run(draft)
  if distance_from_half(group, group.count_in(careless)) < distance { careless } else { careful }
}

// In halves of a member.
fn distance_from_half(group: Group, has: Size) -> Size { (2 * has - group.size).abs() }

// Starts from a test with the whole group if that's easy, as it is when the failed test was
// complete. The exact search is only for when that leads nowhere.
fn Halving.run(self, draft: [Choice]) -> List<Choice>? {
  whole = completion.complete_if_easy(@tests.constraints, draft, @group.choices)
  easy = if whole is some(choices) { @drop_choices(choices) } else { none }
  halved = try (easy else @drop_choices(try @split(draft)))
  varied = @tests.vary(halved, @group.choices.filter(choice => halved.has(choice)), @avoided)
  if @group.count_in(varied) == @group.count_in(halved) { varied } else { halved }
}

// Drops the group's choices from a test, the commonest first, so long as half of the group is left.
// Of the tests that it meets that have some of the group but not all, returns the nearest to half.
fn Halving.drop_choices(self, take choices: List<Choice>) -> List<Choice>? {
  var has = @group.count_in(choices)
  var met: List<(Size, List<Choice>)> = [(has, choices)]
  loop {
    before = has
    for choice in @group.choices {
      if 2 * has <= @group.size or not choices.has(choice) { continue }
      changed = @without(choices, choice) else continue
      left = @group.count_in(changed)
      met.push((left, changed))
      if left < has and 2 * left >= @group.size { (has, choices) = (left, changed) }
    }

    if has == before { break }
  }

  met.retain(((count, _)) => 0 < count < @group.size)
  met.min_by(((count, _)) => distance_from_half(@group, count))?.1
}

// Puts another value in the place of a choice. It takes the most preferred of those that cost the
// fewest of the group's other choices.
fn Halving.without(self, choices: [Choice], choice: Choice) -> List<Choice>? {
  var best: List<Choice>? = none, most = -1
  for value in @tests.values_for(choice) {
    if value == choice { continue }
    changed = @tests.change(choices, value, [], @avoided) else continue
    kept = @count_choices_in(changed)
    if kept > most { (best, most) = (changed, kept) }
    if kept >= @count_choices_in(choices) - 1 { break }
  }

  best
}

fn Halving.count_choices_in(self, choices: [Choice]) -> Size {
  @group.choices.count(choice => @tests.has(choices, choice))
}

// Finds a test that has some of the group but not all, if there's any. Such a test has another
// value in place of one of the group's choices, and a member that doesn't need that choice.
fn Halving.split(self, draft: [Choice]) -> List<Choice>? {
  camera = @tests.constraints.camera
  for index, choice in reverse @group.choices {
    var spared = indexes.all(@group.size)
    indexes.remove_all(edit spared, @group.having[index])
    if indexes.first(spared) is none { continue }
    for other in camera.settings[camera.setting_of[choice]].span().choices() {
      if other != choice and @with_member(draft, [other], spared, 0) is some(found) { return found }
    }
  }

  none
}

// Finds a test with the fixed choices and one of these members. Each has the group's choices that
// are fixed, and no other before `from`. Adding one at a time rules out many members at once.
fn Halving.with_member(
  self,
  draft: [Choice],
  fixed: [Choice],
  members: [u64],
  from: Size,
) -> List<Choice>? {
  choices = try @tests.find(draft, fixed)
  var left = copy members, having = copy members
  for index in from..@group.choices.size {
    if indexes.intersect(edit having, left, @group.having[index]) == 0 { continue }
    if @with_member(choices, fixed + [@group.choices[index]], having, index + 1) is some(found) {
      return found
    }

    indexes.remove_all(edit left, having)
  }

  // A member that's left has no more choices, so the test has all of it.
  if indexes.first(left) is none { none } else { choices }
}
