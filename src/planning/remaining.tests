import random
import ../testing/fixtures { campaigns, methods_for, remaining_of }
import ../testing/model

test "a test's gain is the gaps that it has" (seed: u64) {
  var rng = random.new(~seed)
  for campaign in campaigns(seed) {
    gaps = campaign.gaps()
    for method in methods_for(campaign) {
      start = remaining_of(campaign, method)
      for choices in List.filled_by(5, _ => campaign.random_test(edit rng)) + campaign.tests {
        var remaining = copy start
        for choice in choices { remaining.toggle(choice) }
        expected = if campaign.tests.has(choices) {
          0
        } else {
          gaps.count(gap => model.has_all(choices, gap))
        }

        expect remaining.finish_test() == expected
      }
    }
  }
}

test "a value's gain is the gaps that it would add to a test" (seed: u64) {
  var rng = random.new(~seed)
  for campaign in campaigns(seed) {
    gaps = campaign.gaps()
    choices = campaign.random_test(edit rng)
    values = campaign.choices_of(rng.below(campaign.setting_count()))
    expected = values.map(value => {
      Size(gaps.count(gap => gap.has(value) and gap.all(one => one == value or choices.has(one))))
    })

    for method in methods_for(campaign) {
      var remaining = remaining_of(campaign, method)
      for choice in choices { remaining.toggle(choice) }
      expect remaining.gains(values) == expected
    }
  }
}
