import random
import ./fixtures { campaigns, coverage_of }
import ./model

test "a test's gain is the gaps that it has" (seed: u64) {
  var rng = random.new(~seed)
  for campaign in campaigns(seed) {
    coverage = coverage_of(campaign)
    gaps = campaign.gaps()
    for _ in 0..5 {
      choices = campaign.random_test(edit rng)
      expect of_test(coverage, choices) == gaps.count(gap => model.has_all(choices, gap))
    }

    for choices in campaign.tests { expect of_test(coverage, choices) == 0 }
  }
}
