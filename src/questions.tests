import random
import ./fixtures { bundles_of, camera_of, campaigns }
import ./model

test "a test closes the gaps that it has" (seed: u64) {
  var rng = random.new(~seed)
  for campaign in campaigns(seed) {
    (camera, tests, gaps) = (camera_of(campaign), bundles_of(campaign.tests), campaign.gaps())
    for _ in 0..5 {
      choices = campaign.random_test(edit rng)
      expect closed_by(camera, tests, campaign.strength, choices)
        == gaps.count(gap => model.has_all(choices, gap))
    }

    for choices in campaign.tests {
      expect closed_by(camera, tests, campaign.strength, choices) == 0
    }
  }
}

test "the gaps that involve some settings and values are counted" (seed: u64) {
  var rng = random.new(~seed)
  for campaign in campaigns(seed) {
    camera = camera_of(campaign)
    needed = camera.settings[rng.below(camera.settings.size)]
    spans = camera.settings
      .filter(setting => setting == needed or rng.below(3) == 0)
      .map(setting => {
        value = Span.only(setting.first + rng.below(setting.span().size()))
        if rng.below(2) == 0 { setting.span() } else { value }
      })

    expected = campaign.gaps().count(gap => {
      spans.all(span => gap.any(choice => span.first <= choice < span.end))
    })

    expect count_involving(camera, bundles_of(campaign.tests), campaign.strength, spans) == expected
  }
}
