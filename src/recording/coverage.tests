import random
import ../testing/fixtures { bundles_of, camera_of, campaigns, coverage_of, large_campaigns }
import ../testing/model
import ../testing/plain { Flags }

test "the clear bits are the gaps" (seed: u64) {
  for campaign in campaigns(seed) {
    coverage = coverage_of(campaign)
    combinations = campaign.combinations()
    expect coverage.forbidden == combinations.count(choices => not campaign.allows(choices))
    for number, combination in combinations {
      expect coverage.closed.has(number) == not campaign.is_gap(combination)
    }
  }
}

test "a large campaign sets the plain version's bits" (seed: u64) {
  set_time_limit(120s)
  for campaign in large_campaigns(seed) {
    coverage = coverage_of(campaign)
    flags = Flags.new(campaign)
    expect coverage.forbidden == flags.forbidden
    expect List.filled_by(coverage.closed.size, at => coverage.closed.has(at)) == flags.is_closed
  }
}

test "recording in small batches gives the same coverage" (seed: u64) {
  campaign = model.large_campaign(seed)
  (camera, at_once) = (camera_of(campaign), coverage_of(campaign))
  var in_batches = Coverage.new(camera, [], at_once.selection)
  in_batches.record(camera, bundles_of(campaign.tests), batch_words: 1)
  expect in_batches == at_once
}

test "repeating a test changes nothing" (seed: u64) {
  for campaign in campaigns(seed) {
    camera = camera_of(campaign)
    once = coverage_of(campaign)
    var repeated = Coverage.new(camera, [], once.selection)
    for choices in campaign.tests.reversed() {
      repeated.record(camera, bundles_of([choices, choices]))
    }

    expect repeated == once
    repeated.record(camera, bundles_of(campaign.tests))
    expect repeated == once
  }
}

test "repeating some of a large campaign's tests, anywhere in its log, changes nothing" (
  seed: u64,
) {
  set_time_limit(120s)
  var rng = random.new(~seed)
  for campaign in large_campaigns(seed) {
    var tests = campaign.tests + campaign.tests.filter(_ => rng.below(2) == 0)
    rng.shuffle(edit tests)
    expect coverage_of(model.Campaign { ..campaign, tests }) == coverage_of(campaign)
  }
}
