// Moves among the tests that `narrow` may propose: those that are complete, allowed and not logged.
import ../basics/indexes
import ../basics/numbering { Choice }
import ../reading/camera { Camera }
import ../searching/completion
import ../searching/open_values { Constraints }
import ./hunt { Hunt }
import ./leads { Lead }
import ./unlogged { Logged }

pub type NewTests {
  pub readonly constraints: read Constraints,
  pub readonly logged: Logged,
  preferred: List<List<Choice>>,  // for each setting, its values in the order that suits one lead
}

pub fn NewTests.new(constraints: Constraints, hunt: Hunt, lead: Lead) -> NewTests {
  // A test that has a suspect can't have passed, so only the failed ones are in the way.
  logged = Set.of(hunt.failures.map(failure => failure.choices))
  NewTests { constraints, logged, preferred: rarest_first(constraints.camera, hunt, lead) }
}

// Each setting's values, in the order of how many of the lead's failed tests have them. Ties go to
// those in the fewest failed tests of any kind, which are the least likely to meet another fault.
fn rarest_first(camera: Camera, hunt: Hunt, lead: Lead) -> List<List<Choice>> {
  own = hunt.failures_having(lead.number, indexes.all(hunt.failures.size))
  var both = copy own, counts = List<(Size, Size)>()
  for failures in hunt.failures_with {
    counts.push((indexes.intersect(edit both, own, failures), indexes.count(failures)))
  }

  camera.settings.map(setting => setting.span().choices().sorted_by(choice => counts[choice]))
}

// The values of this choice's setting, with the most preferred first.
pub fn NewTests.values_for(self, choice: Choice) -> [Choice] {
  @preferred[@constraints.camera.setting_of[choice]]
}

// Whether a complete test has this choice.
pub fn NewTests.has(self, choices: [Choice], wanted: Choice) -> Bool {
  choices[@constraints.camera.setting_of[wanted]] == wanted
}

pub fn NewTests.has_all(self, choices: [Choice], wanted: [Choice]) -> Bool {
  wanted.all(choice => @has(choices, choice))
}

// Finds one that has the fixed choices, if there's any.
pub fn NewTests.find(self, draft: [Choice], fixed: [Choice]) -> List<Choice>? {
  unlogged.find(@constraints, @logged, draft, fixed)
}

// Puts a value in a test and leaves the fixed choices, if that easily gives a new test, and brings
// in none of the avoided combinations.
pub fn NewTests.change(
  self,
  choices: [Choice],
  value: Choice,
  fixed: [Choice],
  avoided: [List<Choice>],
) -> List<Choice>? {
  if @constraints.camera.rivals[value].any(rival => fixed.has(rival)) { return none }
  changed = try completion.complete_if_easy(@constraints, choices, fixed + [value])
  is_worse = avoided.any(one => @has_all(changed, one) and not @has_all(choices, one))
  if is_worse or @logged.has(changed) { none } else { changed }
}

// Leaves the kept choices, and gives each other setting the most preferred value that's easy to fit
// in. A later change may make room for an earlier one, so it starts over until nothing changes.
pub fn NewTests.vary(
  self,
  take choices: List<Choice>,
  kept: [Choice],
  avoided: [List<Choice>],
) -> List<Choice> {
  loop {
    before = copy choices
    var fixed = copy kept
    for setting in 0..choices.size {
      if kept.has(choices[setting]) { continue }
      if @with_better_value(choices, setting, fixed, avoided) is some(changed) { choices = changed }
      fixed.push(choices[setting])
    }

    if choices == before { return choices }
  }
}

// Any value is better than one that gives the test an avoided combination.
fn NewTests.with_better_value(
  self,
  choices: [Choice],
  setting: Size,
  fixed: [Choice],
  avoided: [List<Choice>],
) -> List<Choice>? {
  own = choices[setting]
  is_avoided = avoided.any(one => one.has(own) and @has_all(choices, one))
  for value in @preferred[setting] {
    if value == own and not is_avoided { break }
    if value != own and @change(choices, value, fixed, avoided) is some(changed) { return changed }
  }

  none
}
