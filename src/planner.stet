// Proposes complete tests, one at a time, until no gap is left.
//
// Each test is built around the first gap, so it closes at least that one. The other settings are
// then given the value that closes the most gaps, one by one. That's greedy, so the plan is short
// but seldom the shortest.
import random
import ./camera { Camera }
import ./completion
import ./coverage { Coverage }
import ./gain
import ./log
import ./numbering { Choice }

pub type Step =
  | run(choices: List<Choice>, closes: Size)
  | impossible(choices: List<Choice>, gaps: Size)  // No complete test has all of these choices.

pub type Planner {
  camera: read Camera,
  coverage: Coverage,
  first_gap: Size,      // There's none before this number.
  draft: List<Choice>,  // a choice for each setting

  // It only breaks ties and orders the settings. Its seed is fixed, so that a plan can be repeated.
  rng: random.Rng,
}

pub fn Planner.new(camera: Camera, take coverage: Coverage) -> Planner {
  draft = camera.settings.map(setting => setting.first)
  Planner { camera, coverage, first_gap: 0, draft, rng: random.new(1) }
}

// Deals with the first gap, and with it any others. Returns none when there are none.
pub fn Planner.next_step(edit self) -> Step? {
  @first_gap = try @coverage.closed.find_clear(@first_gap, @coverage.closed.size)
  gap = @coverage.selection.numbering.decode(@first_gap)
  match take completion.complete(@camera, @draft, gap) {
    :complete(choices) => @draft = choices
    :impossible(choices) => {
      // The fewer the choices, the more gaps they explain, and the fewer searches are left.
      cause = completion.narrow_down(@camera, @draft, choices)
      return :impossible(cause, @coverage.rule_out(cause))
    }
  }

  @choose_other_values(gap)
  if @camera.forbidden_pair(@draft) is not none { panic("a planned test has a forbidden pair") }
  closes = gain.of_test(@coverage, @draft)
  @coverage.record(@camera, [log.bundle_of([@draft])])
  :run(@draft, closes)
}

// The draft stays an allowed test that has all the chosen values.
fn Planner.choose_other_values(edit self, gap: [Choice]) {
  var order = List.filled_by(@draft.size, index => Size(index))
  order.retain(index => not gap.has(@draft[index]))
  @rng.shuffle(edit order)

  var chosen = copy gap
  for index in order {
    @choose_value(index, chosen)
    chosen.insert(chosen.partition_point(choice => choice < @draft[index]), @draft[index])
  }

  // The first values were chosen with few others in sight. A second look doubles the time, and
  // saves about a tenth of the tests.
  for index in order { @choose_value(index, @draft[..index] + @draft[index + 1..]) }
}

// Gives a setting the best value that some complete test has along with the chosen ones.
fn Planner.choose_value(edit self, index: Size, chosen: [Choice]) {
  setting = @camera.settings[index].span()
  gains = gain.by_value(@coverage, chosen, setting)
  var candidates = List.filled_by(gains.size, value => Choice(setting.first + value))
  @rng.shuffle(edit candidates)
  candidates.sort_by(choice => -gains[choice - setting.first])
  for choice in candidates {
    if choice == @draft[index] { return }
    if @camera.rivals[choice].any(rival => chosen.has(rival)) { continue }
    if take completion.complete(@camera, @draft, chosen + [choice]) is :complete(choices) {
      @draft = choices
      return
    }
  }
}
