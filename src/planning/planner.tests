import ../testing/fixtures { camera_of, methods_for, remaining_of }
import ../testing/model { Campaign, has_all }
import ../testing/plain { Flags }
import ../testing/plain_planner { PlainPlanner }
import ./choice_set

fn quickest_planner(constraints: Constraints, excluded: Exclusions, campaign: Campaign) -> Planner {
  method = remaining.quickest_method(constraints.camera, campaign.strength, excluded, 4)
  Planner.new(constraints, excluded, remaining_of(campaign, method))
}

// Follows a plan in the model, and returns how many tests it had.
fn check_plan(
  campaign: Campaign,
  is_allowed_test: fn([Choice]) -> Bool,
  is_possible: fn([Choice]) -> Bool,
) -> Size {
  camera = camera_of(campaign)
  (constraints, excluded) = (Constraints.new(camera), exclusions.find(camera))
  var planner = quickest_planner(constraints, excluded, campaign)
  var gaps = campaign.gaps(), tests = 0
  while planner.next_step() is some(step) {
    before = gaps.size
    match step {
      :run(choices, closes) => {
        expect is_allowed_test(choices)
        gaps.retain(gap => not has_all(choices, gap))
        expect closes == before - gaps.size
        tests += 1
      }
      :impossible(choices, count) => {
        expect not is_possible(choices)
        expect choices.all(dropped => is_possible(choices.filter(choice => choice != dropped)))
        gaps.retain(gap => not has_all(gap, choices))
        expect count == before - gaps.size
      }
    }

    expect gaps.size < before and planner.gaps_left == gaps.size
    planner.check_counts()
  }

  expect gaps.is_empty()
  tests
}

test "a plan's tests are allowed, and close every gap that can be closed" (seed: u64) {
  for campaign in [model.small_campaign(seed), model.tangled_campaign(seed)] {
    possible = campaign.complete_tests()
    _ = check_plan(
      campaign,
      choices => possible.has(choices),
      wanted => possible.any(choices => has_all(choices, wanted)),
    )
  }
}

fn compare_with_plain(campaign: Campaign, most_steps: Size) {
  camera = camera_of(campaign)
  (constraints, excluded) = (Constraints.new(camera), exclusions.find(camera))
  none_known = exclusions.none_known(camera)
  var plain_planner = PlainPlanner.new(constraints, Flags.new(campaign))
  var planners = methods_for(campaign).map(method => {
    Planner.new(constraints, none_known, remaining_of(campaign, method))
  })

  planners.push(quickest_planner(constraints, excluded, campaign))
  for _ in 0..most_steps {
    expected = plain_planner.next_step()
    for edit planner in planners { expect planner.next_step() == expected }
    if expected is none { return }
  }
}

test "each method gives the plain version's plan" (seed: u64) {
  compare_with_plain(model.small_campaign(seed), 1000)
  compare_with_plain(model.tangled_campaign(seed), 1000)
  compare_with_plain(model.long_tangled_campaign(seed), 20)
  compare_with_plain(model.large_campaign(seed), 10)
}

test "the plans are the same with many settings, a long log, or about 512 choices" (seed: u64) {
  set_time_limit(120s)
  compare_with_plain(model.many_settings_campaign(seed), 4)
  compare_with_plain(model.long_log_campaign(seed), 10)
  compare_with_plain(model.campaign_near(choice_set.max_choices, seed), 10)
}

test "a plan is short" {
  // Testing every way to set these would take 59,049 tests, and at least 27 are needed.
  setting_of = model.settings_of_choices(List.filled(10, 3))
  campaign = Campaign { setting_of, strength: 3, pairs: [], tests: [] }
  expect check_plan(campaign, choices => choices.size == 10, _ => true) <= 67
}
