// Proposes a test whose result says more about a lead.
import ./camera { Camera }
import ./completion
import ./hunt { Hunt }
import ./indexes
import ./leads { Lead }
import ./members { Members }
import ./numbering { Choice }
import ./open_values { Constraints }
import ./unlogged { Logged }

// How many tests a check may look at, beyond single changes, to get away from the other leads.
const max_tries = 1000

// A test, and how many of a lead's group it has.
pub data Proposal { choices: List<Choice>, has: Size, group_size: Size }

// Proposes a test for the lead with this index. Returns none only if there's no such test.
pub fn propose(constraints: Constraints, hunt: Hunt, found: [Lead], index: Size) -> Proposal? {
  claim if result is some(proposal) {
    constraints.camera.has_each_setting(proposal.choices)
      and not constraints.camera.has_forbidden_pair(proposal.choices)
  }

  (camera, lead) = (constraints.camera, found[index])

  // A test that has a suspect can't have passed, so only the failed ones are in the way.
  logged = Set.of(hunt.failures.map(failure => failure.choices))
  group = Members.new(camera, hunt, lead)
  var search = Search {
    camera,
    constraints,
    logged,
    group,
    preferred: rarest_first(camera, hunt, lead),
  }

  var draft = camera.settings.map(setting => setting.first)
  for choice in hunt.failures[lead.first_explained()].choices {
    draft[camera.setting_of[choice]] = choice
  }

  choices = try if search.group.size == 1 {
    search.check_lead(
      draft,
      combinations_of(hunt, found[..index]) + combinations_of(hunt, found[index + 1..]),
    )
  } else {
    search.halve(draft, combinations_of(hunt, found[..index]))
  }

  if not camera.is_complete_test(choices) { panic("a proposed test isn't complete and allowed") }
  proposal = count_members(camera, hunt, lead, choices)
  is_of_use = 0 < proposal.has < max(proposal.group_size, 2)
  if not is_of_use or search.logged.has(choices) { panic("a proposed test would tell nothing") }
  proposal
}

fn combinations_of(hunt: Hunt, found: [Lead]) -> List<List<Choice>> {
  found.map(lead => hunt.numbering.decode(lead.number))
}

// Counts them one by one, so that what's printed doesn't rest on the search's own counts.
fn count_members(camera: Camera, hunt: Hunt, lead: Lead, choices: [Choice]) -> Proposal {
  var has = 0, group_size = 0
  lead.each_in_group(hunt, member => {
    has += Int(member.all(choice => choices[camera.setting_of[choice]] == choice))
    group_size += 1
  })

  Proposal { choices, has, group_size }
}

// Each setting's values, in the order of how many of the lead's failed tests have them. Ties go to
// those in the fewest failed tests of any kind, which are the least likely to meet another fault.
fn rarest_first(camera: Camera, hunt: Hunt, lead: Lead) -> List<List<Choice>> {
  own = hunt.failures_having(lead.number, indexes.all(hunt.failures.size))
  var both = copy own, counts = List<(Size, Size)>()
  for failures in hunt.failures_with {
    counts.push((indexes.intersect(edit both, own, failures), indexes.count(failures)))
  }

  camera.settings.map(setting => setting.span().choices().sorted_by(choice => counts[choice]))
}

type Search {
  camera: read Camera,
  constraints: read Constraints,
  logged: Logged,
  group: Members,
  preferred: List<List<Choice>>,     // for each setting
  avoided: List<List<Choice>> = [],  // combinations that no change may bring in
}

fn Search.has_all(self, choices: [Choice], wanted: [Choice]) -> Bool {
  wanted.all(choice => choices[@camera.setting_of[choice]] == choice)
}

// If the test has another lead and fails, that confirms neither. So those are avoided, first by
// single changes, and then one by one with a search.
fn Search.check_lead(edit self, draft: [Choice], take others: List<List<Choice>>) -> List<Choice>? {
  @avoided = others
  var choices = @vary(try unlogged.find(@constraints, @logged, draft, @group.choices))
  left = @avoided.filter(other => @has_all(choices, other))
  if left.is_empty() { return choices }

  for other in left {
    unwanted = @avoided.filter(one => one == other or not @has_all(choices, one))
    var tries: Size = max_tries.ceil_div(left.size)
    if @avoid(unwanted, choices, @group.choices, edit tries) is some(found) { choices = found }
  }

  @vary(choices)
}

// Looks for a test that isn't logged, with the fixed choices and none of the unwanted combinations.
fn Search.avoid(
  self,
  unwanted: [List<Choice>],
  draft: [Choice],
  fixed: [Choice],
  edit tries: Size,
) -> List<Choice>? {
  choices = try completion.complete_if_easy(@constraints, draft, fixed)
  in_the_way = match unwanted.first_where(one => @has_all(choices, one)) {
    some(combination) => copy combination
    none => if @logged.has(choices) { copy choices } else { return choices }
  }

  unlogged.find_without(
    in_the_way,
    fixed,
    choice => @preferred[@camera.setting_of[choice]],
    start => {
      if tries == 0 { return none }
      tries -= 1
      @avoid(unwanted, choices, start, edit tries)
    },
  )
}

// Keeps the group's choices that a test has, and gives each other setting the most preferred value
// that's easy to fit in. A later change may make room for an earlier one, so it starts over until
// nothing changes.
fn Search.vary(self, take choices: List<Choice>) -> List<Choice> {
  kept = @group.choices.filter(choice => choices.has(choice))
  loop {
    before = copy choices
    var fixed = copy kept
    for setting in 0..choices.size {
      if kept.has(choices[setting]) { continue }
      if @with_better_value(choices, setting, fixed) is some(changed) { choices = changed }
      fixed.push(choices[setting])
    }

    if choices == before { return choices }
  }
}

fn Search.with_better_value(
  self,
  choices: [Choice],
  setting: Size,
  fixed: [Choice],
) -> List<Choice>? {
  own = choices[setting]
  is_avoided = @avoided.any(avoided => avoided.has(own) and @has_all(choices, avoided))
  for value in @preferred[setting] {
    if value == own and not is_avoided { break }
    if value != own and @change(choices, value, fixed) is some(changed) { return changed }
  }

  none
}

// Puts a value in a test, and leaves the fixed choices, if that easily gives one that isn't logged.
fn Search.change(self, choices: [Choice], value: Choice, fixed: [Choice]) -> List<Choice>? {
  if @camera.rivals[value].any(rival => fixed.has(rival)) { return none }
  changed = try completion.complete_if_easy(@constraints, choices, fixed + [value])
  is_worse = @avoided.any(avoided => @has_all(changed, avoided) and not @has_all(choices, avoided))
  if is_worse or @logged.has(changed) { none } else { changed }
}

// If a test has an earlier lead and fails, that lead explains it, and nothing is learned about this
// one. So those are avoided, unless that leaves the test over a quarter of the group from half.
fn Search.halve(edit self, draft: [Choice], take earlier: List<List<Choice>>) -> List<Choice>? {
  @avoided = earlier
  careful = try @halve_avoiding(draft)
  distance = @distance_from_half(@group.count_in(careful))
  if 2 * distance <= @group.size { return careful }

  @avoided.clear()
  careless = try @halve_avoiding(draft)
  if @distance_from_half(@group.count_in(careless)) < distance { careless } else { careful }
}

// In halves of a member.
fn Search.distance_from_half(self, has: Size) -> Size { (2 * has - @group.size).abs() }

// Starts from a test with the whole group if that's easy, as it is when the failed test was
// complete. The exact search is only for when that leads nowhere.
fn Search.halve_avoiding(self, draft: [Choice]) -> List<Choice>? {
  whole = completion.complete_if_easy(@constraints, draft, @group.choices)
  easy = if whole is some(choices) { @drop_choices(choices) } else { none }
  halved = try (easy else @drop_choices(try @split(draft)))
  varied = @vary(halved)
  if @group.count_in(varied) == @group.count_in(halved) { varied } else { halved }
}

// Drops the group's choices from a test, the commonest first, so long as half of the group is left.
// Of the tests that it meets that have some of the group but not all, returns the nearest to half.
fn Search.drop_choices(self, take choices: List<Choice>) -> List<Choice>? {
  var has = @group.count_in(choices)
  var met: List<(Size, List<Choice>)> = [(has, choices)]
  loop {
    before = has
    for choice in @group.choices {
      if 2 * has <= @group.size or not choices.has(choice) { continue }
      changed = @without(choices, choice) else continue
      left = @group.count_in(changed)
      met.push((left, changed))
      if left < has and 2 * left >= @group.size { (has, choices) = (left, changed) }
    }

    if has == before { break }
  }

  met.retain(((count, _)) => 0 < count < @group.size)
  met.min_by(((count, _)) => @distance_from_half(count))?.1
}

// Puts another value in the place of a choice. It takes the most preferred of those that cost the
// fewest of the group's other choices.
fn Search.without(self, choices: [Choice], choice: Choice) -> List<Choice>? {
  var best: List<Choice>? = none, most = -1
  for value in @preferred[@camera.setting_of[choice]] {
    if value == choice { continue }
    changed = @change(choices, value, []) else continue
    kept = @count_choices_in(changed)
    if kept > most { (best, most) = (changed, kept) }
    if kept >= @count_choices_in(choices) - 1 { break }
  }

  best
}

fn Search.count_choices_in(self, choices: [Choice]) -> Size {
  @group.choices.count(choice => choices[@camera.setting_of[choice]] == choice)
}

// Finds a test that has some of the group but not all, if there's any. Such a test has another
// value in place of one of the group's choices, and a member that doesn't need that choice.
fn Search.split(self, draft: [Choice]) -> List<Choice>? {
  for index, choice in reverse @group.choices {
    var spared = indexes.all(@group.size)
    indexes.remove_all(edit spared, @group.having[index])
    if indexes.first(spared) is none { continue }
    for other in @camera.settings[@camera.setting_of[choice]].span().choices() {
      if other != choice and @with_member(draft, [other], spared, 0) is some(found) { return found }
    }
  }

  none
}

// Finds a test with the fixed choices and one of these members. Each has the group's choices that
// are fixed, and no other before `from`. Adding one at a time rules out many members at once.
fn Search.with_member(
  self,
  draft: [Choice],
  fixed: [Choice],
  members: [u64],
  from: Size,
) -> List<Choice>? {
  choices = try unlogged.find(@constraints, @logged, draft, fixed)
  var left = copy members, having = copy members
  for index in from..@group.choices.size {
    if indexes.intersect(edit having, left, @group.having[index]) == 0 { continue }
    if @with_member(choices, fixed + [@group.choices[index]], having, index + 1) is some(found) {
      return found
    }

    indexes.remove_all(edit left, having)
  }

  // A member that's left has no more choices, so the test has all of it.
  if indexes.first(left) is none { none } else { choices }
}
