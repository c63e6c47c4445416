import ./fixtures { camera_of, coverage_of }
import ./model { Campaign, has_all }

// Follows a plan in the model, and returns how many tests it had.
fn check_plan(
  campaign: Campaign,
  is_allowed_test: fn([Choice]) -> Bool,
  is_possible: fn([Choice]) -> Bool,
) -> Size {
  camera = camera_of(campaign)
  var planner = Planner.new(camera, coverage_of(campaign)), gaps = campaign.gaps(), tests = 0
  while planner.next_step() is some(step) {
    before = gaps.size
    match step {
      :run(choices, closes) => {
        expect is_allowed_test(choices)
        gaps.retain(gap => not has_all(choices, gap))
        expect closes == before - gaps.size
        tests += 1
      }
      :impossible(choices, count) => {
        expect not is_possible(choices)
        expect choices.all(dropped => is_possible(choices.filter(choice => choice != dropped)))
        gaps.retain(gap => not has_all(gap, choices))
        expect count == before - gaps.size
      }
    }

    expect gaps.size < before
  }

  expect gaps.is_empty()
  tests
}

test "a plan's tests are allowed, and close every gap that can be closed" (seed: u64) {
  for campaign in [model.small_campaign(seed), model.tangled_campaign(seed)] {
    possible = campaign.complete_tests()
    _ = check_plan(
      campaign,
      choices => possible.has(choices),
      wanted => possible.any(choices => has_all(choices, wanted)),
    )
  }
}

test "a plan is short" {
  // Testing every way to set these would take 59,049 tests, and at least 27 are needed.
  setting_of = model.settings_of_choices(List.filled(10, 3))
  campaign = Campaign { setting_of, strength: 3, pairs: [], tests: [] }
  expect check_plan(campaign, choices => choices.size == 10, _ => true) <= 67
}
