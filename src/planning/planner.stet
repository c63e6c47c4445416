// Proposes complete tests, one at a time, until no gap is left.
//
// Each test is built around the first gap, so it closes at least that one. The other settings are
// then given the value that closes the most gaps, one by one. That's greedy, so the plan is short
// but seldom the shortest.
import random
import ../basics/numbering { Choice }
import ../reading/camera { Camera }
import ../reading/log { Bundle }
import ../searching/completion
import ../searching/open_values { Constraints }
import ./draft { Draft }
import ./exclusions { Exclusions }
import ./remaining { Remaining }

pub type Step =
  | run(choices: List<Choice>, closes: Size)
  | impossible(choices: List<Choice>, gaps: Size)  // No complete test has all of these choices.

// How many tests a plan has, how many gaps they close, and how many it found that none can close.
pub data Totals { tests: Size = 0, closed: Size = 0, impossible: Size = 0 }

// Visits each step of a plan as soon as it's made, until there are `most_tests` or no gap is left.
pub fn plan(
  camera: Camera,
  logged: [Bundle],
  strength: Size,
  most_tests: Int?,
  core_count: Size,
  visit: fn(Step),
) -> Totals {
  excluded = exclusions.find(camera)
  method = remaining.quickest_method(camera, strength, excluded, core_count)
  constraints = Constraints.new(camera)
  var planner = Planner.new(constraints, excluded, Remaining.new(camera, logged, strength, method))
  var totals = Totals {}
  while most_tests != totals.tests and planner.next_step() is some(step) {
    visit(step)
    match step {
      :run(_, closes) => {
        totals.tests += 1
        totals.closed += closes
      }
      :impossible(_, gaps) => totals.impossible += gaps
    }
  }

  planner.check_counts()
  totals
}

type Planner {
  constraints: read Constraints,
  excluded: read Exclusions,
  remaining: Remaining,
  latest: List<Choice>,  // the test that the next one starts from
  gaps_left: Size,       // going by what its steps said

  // It only breaks ties and orders the settings. Its seed is fixed, so that a plan can be repeated.
  rng: random.Rng,
}

fn Planner.new(
  constraints: Constraints,
  excluded: Exclusions,
  take remaining: Remaining,
) -> Planner {
  latest = constraints.camera.settings.map(setting => setting.first)
  gaps_left = remaining.count()
  Planner { constraints, excluded, remaining, latest, gaps_left, rng: random.new(1) }
}

// Deals with the first gap, and with it any others. Returns none when there are none.
fn Planner.next_step(edit self) -> Step? {
  claim if succeeds and result is some(:run(choices, _)) {
    @constraints.camera.has_each_setting(choices)
      and not @constraints.camera.has_forbidden_pair(choices)
  }

  (camera, constraints, excluded) = (@constraints.camera, @constraints, @excluded)
  gap = @remaining.find_first(camera) else {
    if @gaps_left > 0 { panic("a gap wasn't found") }
    return none
  }

  var draft = match take completion.complete(constraints, @latest, gap) {
    :complete(choices) => Draft.new(constraints, excluded, choices, gap)
    :impossible(choices) => {
      // The fewer the choices, the more gaps they explain, and the fewer searches are left.
      cause = completion.minimal_cause(constraints, @latest, choices)
      gaps = @remaining.rule_out(cause)
      @gaps_left -= gaps
      return :impossible(cause, gaps)
    }
  }

  @choose_other_values(edit draft, gap)
  @latest = draft.choices
  if not camera.is_complete_test(@latest) { panic("a planned test isn't complete and allowed") }
  closes = @remaining.finish_test()
  @gaps_left -= closes
  :run(@latest, closes)
}

// Counts the gaps afresh, to check what its steps said. That reads the whole vector.
fn Planner.check_counts(self) {
  if @remaining.count() != @gaps_left { panic("the plan's counts don't add up") }
}

fn Planner.choose_other_values(edit self, edit draft: Draft, gap: [Choice]) {
  var order = List.filled_by(draft.choices.size, index => Size(index))
  order.retain(index => not gap.has(draft.choices[index]))
  @rng.shuffle(edit order)

  for choice in gap { @remaining.toggle(choice) }
  for index in order {
    @choose_value(edit draft, index)
    @remaining.toggle(draft.choices[index])
  }

  // The first values were chosen with few others in sight. A second look doubles the time, and
  // saves about a tenth of the tests.
  for index in order {
    before = draft.choices[index]
    draft.unfix(index)
    @choose_value(edit draft, index)
    if draft.choices[index] != before {
      @remaining.toggle(before)
      @remaining.toggle(draft.choices[index])
    }
  }
}

// Fixes a setting at the best value that some complete test has along with the fixed ones.
fn Planner.choose_value(edit self, edit draft: Draft, index: Size) {
  var candidates = @constraints.camera.settings[index].span().choices()
  @rng.shuffle(edit candidates)
  candidates.retain(choice => draft.may_fit(choice))
  var gains: List<Size> = if candidates.size == 1 { [0] } else { @remaining.gains(candidates) }
  while gains.find_min_by(gain => -gain) is some(best) {
    if draft.try_to_fix(candidates.remove(best)) { return }
    _ = gains.remove(best)
  }

  panic("the draft's own value was refused")
}
