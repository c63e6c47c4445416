// Gives the model's campaigns to the real code.
import random
import ../basics/runs { Span }
import ../hunting/hunt { Hunt }
import ../planning/choice_set { max_choices }
import ../planning/exclusions
import ../planning/remaining { Method, Remaining }
import ../reading/camera { Camera }
import ../reading/labels { Labels }
import ../reading/log { Bundle, Column }
import ../recording/coverage { Coverage }
import ../recording/selection { Selection }
import ./hunt_model { Results }
import ./model { Campaign }

pub fn campaigns(seed: u64) -> List<Campaign> {
  [model.small_campaign(seed), model.wide_campaign(seed)]
}

// These are too large for the model's lists, so they're compared with the plain version.
pub fn large_campaigns(seed: u64) -> List<Campaign> {
  [
    model.large_campaign(seed),
    model.many_settings_campaign(seed),
    model.long_log_campaign(seed),
    model.campaign_near(max_choices, seed),
  ]
}

pub fn camera_of(campaign: Campaign) -> Camera {
  Camera.parse(campaign.settings_file().lines().map(line => copy line.bytes))
}

// Bundles up to 64 tests.
fn bundle_of(tests: [List<Size>]) -> Bundle {
  var columns = Map<Size, u64>()
  for index, choices in tests {
    for choice in choices { columns.get_or_insert(choice, 0) |= u64(1) << index }
  }

  columns
    .map((choice, has_it) => Column { choice, tests: has_it })
    .sorted_by(column => column.choice)
}

pub fn bundles_of(tests: [List<Size>]) -> List<Bundle> {
  tests.chunks(64).map(some_tests => bundle_of(some_tests))
}

pub fn coverage_of(campaign: Campaign) -> Coverage {
  camera = camera_of(campaign)
  Coverage.new(camera, bundles_of(campaign.tests), Selection.as_written(camera, campaign.strength))
}

pub fn methods_for(campaign: Campaign) -> List<Method> {
  match campaign.strength {
    1 | 2 => [:one_by_one]
    3 if campaign.setting_of.size <= max_choices => [
      :by_links(exclusions.none_known(camera_of(campaign))),
      :by_blocks(1),
      :by_blocks(3),
    ]
    else => [:by_blocks(1), :by_blocks(3)]
  }
}

pub fn remaining_of(campaign: Campaign, method: Method) -> Remaining {
  Remaining.new(camera_of(campaign), bundles_of(campaign.tests), campaign.strength, method)
}

pub fn hunt_of(results: Results) -> Hunt {
  camera = camera_of(results.campaign)
  text = results.log_file().bytes + List.filled(log.margin, u8(0))
  :valid(logged) = log.parse(camera, Labels.new(camera), text) else panic("the log was refused")
  Hunt.new(camera, logged.passed(), logged.failed(), results.campaign.strength)
}

// What `--with` might ask for. Each setting is in it by a chance of one in `rarity`, as a whole or
// as one value. Unless it may be empty, one more is certain to be.
pub fn random_spans(
  camera: Camera,
  rarity: Size,
  edit rng: random.Rng,
  may_be_empty: Bool = false,
) -> List<Span> {
  certain = camera.settings[rng.below(camera.settings.size)]
  camera.settings
    .filter(setting => (setting == certain and not may_be_empty) or rng.below(rarity) == 0)
    .map(setting => {
      value = Span.only(setting.first + rng.below(setting.span().size()))
      if rng.below(2) == 0 { setting.span() } else { value }
    })
}

pub fn has_every_span(choices: [Size], spans: [Span]) -> Bool {
  spans.all(span => choices.any(choice => span.first <= choice < span.end))
}
