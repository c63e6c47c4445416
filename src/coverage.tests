import ./fixtures { camera_of, campaigns, coverage_of }

test "the clear bits are the gaps" (seed: u64) {
  for campaign in campaigns(seed) {
    coverage = coverage_of(campaign)
    combinations = campaign.combinations()
    expect coverage.forbidden == combinations.count(choices => not campaign.allows(choices))
    for number, combination in combinations {
      expect coverage.closed.has(number) == not campaign.is_gap(combination)
    }
  }
}

test "repeating a test changes nothing" (seed: u64) {
  for campaign in campaigns(seed) {
    camera = camera_of(campaign)
    once = coverage_of(campaign)
    var repeated = Coverage.new(camera, campaign.strength)
    for choices in campaign.tests.reversed() { repeated.record(camera, [choices, choices]) }
    expect repeated == once
    repeated.record(camera, campaign.tests)
    expect repeated == once
  }
}
