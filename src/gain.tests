import random
import ./fixtures { campaigns, coverage_of }
import ./model

test "a test's gain is the gaps that it has" (seed: u64) {
  var rng = random.new(~seed)
  for campaign in campaigns(seed) {
    coverage = coverage_of(campaign)
    gaps = campaign.gaps()
    for _ in 0..5 {
      choices = campaign.random_test(edit rng)
      expect of_test(coverage, choices) == gaps.count(gap => model.has_all(choices, gap))
    }

    for choices in campaign.tests { expect of_test(coverage, choices) == 0 }
  }
}

test "a value's gain is the gaps that it would add to a test" (seed: u64) {
  var rng = random.new(~seed)
  for campaign in campaigns(seed) {
    coverage = coverage_of(campaign)
    gaps = campaign.gaps()
    choices = campaign.random_test(edit rng)
    values = campaign.choices_of(rng.below(campaign.setting_count()))
    expected = values.map(value => {
      Size(gaps.count(gap => gap.has(value) and gap.all(one => one == value or choices.has(one))))
    })

    span = Span { first: values[0], end: values[0] + values.size }
    expect by_value(coverage, choices, span) == expected
  }
}
