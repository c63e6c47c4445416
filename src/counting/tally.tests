import random
import ../testing/fixtures { coverage_of }
import ../testing/model
import ../testing/plain { Flags }

test "gains are the plain version's, as choices come and go" (seed: u64) {
  var rng = random.new(~seed)
  for campaign in [model.small_campaign(seed), model.large_campaign(seed)] {
    if campaign.strength < 3 { continue }
    (coverage, flags) = (coverage_of(campaign), Flags.new(campaign))
    var tally = Tally.new(coverage, 1 + rng.below(4)), chosen = Set<Choice>()
    for _ in 0..10 {
      for _ in 0..rng.below(6) {
        choice = rng.choice(campaign.choices_of(rng.below(campaign.setting_count()))) else continue
        tally.toggle(choice)
        if chosen.has(choice) { _ = chosen.swap_remove(choice) } else { chosen.add(choice) }
      }

      candidates = campaign.choices_of(rng.below(campaign.setting_count()))
      expect tally.gains(coverage, candidates)
        == candidates.map(choice => flags.count_gaps([choice], chosen.keys()))
    }
  }
}

test "a pair's count can outgrow 16 bits" {
  setting_of = model.settings_of_choices([1, 2, 200, 200])
  coverage = coverage_of(model.Campaign { setting_of, strength: 4, pairs: [], tests: [] })
  var tally = Tally.new(coverage, 1)
  for choice in 0..setting_of.size { tally.toggle(choice) }
  expect tally.gains(coverage, [0, 1, 3]) == [80_000, 40_000, 400]
}
