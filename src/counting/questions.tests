import random
import ../testing/fixtures {
  bundles_of, camera_of, campaigns, has_every_span, large_campaigns, random_spans,
}
import ../testing/model
import ../testing/plain { Flags }

test "a test closes the gaps that it has" (seed: u64) {
  var rng = random.new(~seed)
  for campaign in campaigns(seed) {
    (camera, tests, gaps) = (camera_of(campaign), bundles_of(campaign.tests), campaign.gaps())
    for _ in 0..5 {
      choices = campaign.random_test(edit rng)
      expect closed_by(camera, tests, campaign.strength, choices)
        == gaps.count(gap => model.has_all(choices, gap))
    }

    for choices in campaign.tests {
      expect closed_by(camera, tests, campaign.strength, choices) == 0
    }
  }
}

test "the gaps that involve some settings and values are counted" (seed: u64) {
  var rng = random.new(~seed)
  for campaign in campaigns(seed) {
    camera = camera_of(campaign)
    spans = random_spans(camera, 3, edit rng)
    expected = campaign.gaps().count(gap => has_every_span(gap, spans))
    expect count_involving(camera, bundles_of(campaign.tests), campaign.strength, spans) == expected
  }
}

fn methods_for(campaign: model.Campaign) -> List<Method> {
  if campaign.strength < 3 { [:by_runs] } else { [:by_runs, :by_blocks(3)] }
}

test "each method gives the model's summary" (seed: u64) {
  for campaign in campaigns(seed) {
    (combinations, gaps) = (campaign.combinations(), campaign.gaps())
    expected = Summary {
      strength: campaign.strength,
      total: combinations.size,
      forbidden: combinations.count(choices => not campaign.allows(choices)),
      gaps: gaps.size,
      by_setting: List.filled_by(campaign.setting_count(), setting => {
        Size(gaps.count(gap => gap.any(choice => campaign.setting_of[choice] == setting)))
      }),
    }

    (camera, tests) = (camera_of(campaign), bundles_of(campaign.tests))
    for method in methods_for(campaign) {
      expect summarize(camera, tests, campaign.strength, method) == expected
    }
  }
}

test "each method finds the model's page" (seed: u64) {
  var rng = random.new(~seed)
  for campaign in campaigns(seed) {
    (camera, tests, gaps) = (camera_of(campaign), bundles_of(campaign.tests), campaign.gaps())
    from = rng.below(gaps.size + 2)
    to = from + 1 + rng.below(20)
    for method in methods_for(campaign) {
      found = find_page(camera, tests, campaign.strength, [], from, to, method)
      var page = List<List<Choice>>()
      found.gaps.each_between([], from - found.before, to - found.before, number => {
        page.push(found.gaps.numbering.decode(number))
      })

      expect found.total == gaps.size and page == gaps[min(from, gaps.size)..min(to, gaps.size)]
    }
  }
}

// The numbers of the gaps that involve the spans.
fn plain_numbers(flags: Flags, spans: [Span]) -> List<Size> {
  var numbers = List<Size>()
  for number, is_closed in flags.is_closed {
    if not is_closed
        and (spans.is_empty() or has_every_span(flags.numbering.decode(number), spans)) {
      numbers.push(number)
    }
  }

  numbers
}

test "a large campaign's counts are the plain version's" (seed: u64) {
  set_time_limit(120s)
  var rng = random.new(~seed)
  for campaign in large_campaigns(seed) {
    (camera, tests, flags) = (camera_of(campaign), bundles_of(campaign.tests), Flags.new(campaign))
    expected = Summary {
      strength: campaign.strength,
      total: flags.is_closed.size,
      forbidden: flags.forbidden,
      gaps: flags.is_closed.count(is_closed => not is_closed),
      by_setting: camera.settings.map(setting => {
        Size(
          setting.span().choices().sum(choice => flags.count_gaps([choice], flags.all_choices()))
        )
      }),
    }

    for method in methods_for(campaign) {
      expect summarize(camera, tests, campaign.strength, method) == expected
    }

    choices = campaign.random_test(edit rng)
    expect closed_by(camera, tests, campaign.strength, choices) == flags.count_gaps([], choices)
  }
}

test "a large campaign's pages are the plain version's" (seed: u64, is_filtered: Bool) {
  set_time_limit(120s)
  var rng = random.new(~seed)
  for campaign in large_campaigns(seed) {
    (camera, tests) = (camera_of(campaign), bundles_of(campaign.tests))
    spans = if is_filtered { random_spans(camera, camera.settings.size, edit rng) } else { [] }
    numbers = plain_numbers(Flags.new(campaign), spans)
    if is_filtered {
      expect count_involving(camera, tests, campaign.strength, spans) == numbers.size
    }

    from = rng.below(numbers.size + 1)
    to = from + 1 + rng.below(2000)
    for method in methods_for(campaign) {
      found = find_page(camera, tests, campaign.strength, spans, from, to, method)
      var page = List<Size>()
      found.gaps.each_between(spans, from - found.before, to - found.before, n => page.push(n))
      expect found.total == numbers.size and page == numbers[from..min(to, numbers.size)]
    }
  }
}
