import random
import ./fixtures { bundles_of, camera_of, campaigns }
import ./model

test "a test closes the gaps that it has" (seed: u64) {
  var rng = random.new(~seed)
  for campaign in campaigns(seed) {
    (camera, tests, gaps) = (camera_of(campaign), bundles_of(campaign.tests), campaign.gaps())
    for _ in 0..5 {
      choices = campaign.random_test(edit rng)
      expect closed_by(camera, tests, campaign.strength, choices)
        == gaps.count(gap => model.has_all(choices, gap))
    }

    for choices in campaign.tests {
      expect closed_by(camera, tests, campaign.strength, choices) == 0
    }
  }
}

test "the gaps that involve some settings and values are counted" (seed: u64) {
  var rng = random.new(~seed)
  for campaign in campaigns(seed) {
    camera = camera_of(campaign)
    needed = camera.settings[rng.below(camera.settings.size)]
    spans = camera.settings
      .filter(setting => setting == needed or rng.below(3) == 0)
      .map(setting => {
        value = Span.only(setting.first + rng.below(setting.span().size()))
        if rng.below(2) == 0 { setting.span() } else { value }
      })

    expected = campaign.gaps().count(gap => {
      spans.all(span => gap.any(choice => span.first <= choice < span.end))
    })

    expect count_involving(camera, bundles_of(campaign.tests), campaign.strength, spans) == expected
  }
}

fn methods_for(campaign: model.Campaign) -> List<Method> {
  if campaign.strength < 3 { [:by_runs] } else { [:by_runs, :by_blocks(3)] }
}

test "each method gives the model's summary" (seed: u64) {
  for campaign in campaigns(seed) {
    (combinations, gaps) = (campaign.combinations(), campaign.gaps())
    expected = Summary {
      strength: campaign.strength,
      total: combinations.size,
      forbidden: combinations.count(choices => not campaign.allows(choices)),
      gaps: gaps.size,
      by_setting: List.filled_by(campaign.setting_count(), setting => {
        Size(gaps.count(gap => gap.any(choice => campaign.setting_of[choice] == setting)))
      }),
    }

    (camera, tests) = (camera_of(campaign), bundles_of(campaign.tests))
    for method in methods_for(campaign) {
      expect summarize(camera, tests, campaign.strength, method) == expected
    }
  }
}

test "each method finds the model's page" (seed: u64) {
  var rng = random.new(~seed)
  for campaign in campaigns(seed) {
    (camera, tests, gaps) = (camera_of(campaign), bundles_of(campaign.tests), campaign.gaps())
    from = rng.below(gaps.size + 2)
    to = from + 1 + rng.below(20)
    for method in methods_for(campaign) {
      found = find_page(camera, tests, campaign.strength, [], from, to, method)
      var page = List<List<Choice>>()
      found.gaps.each_between([], from - found.before, to - found.before, number => {
        page.push(found.gaps.numbering.decode(number))
      })

      expect found.total == gaps.size and page == gaps[min(from, gaps.size)..min(to, gaps.size)]
    }
  }
}
