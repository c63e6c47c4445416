// Gives the model's campaigns to the real code.
import ./camera { Camera }
import ./coverage { Coverage }
import ./exclusions
import ./log { Bundle }
import ./model { Campaign }
import ./remaining { Method, Remaining }
import ./selection { Selection }

pub fn campaigns(seed: u64) -> List<Campaign> {
  [model.small_campaign(seed), model.wide_campaign(seed)]
}

pub fn camera_of(campaign: Campaign) -> Camera {
  Camera.parse(campaign.settings_file().lines().map(line => copy line.bytes))
}

pub fn bundles_of(tests: [List<Size>]) -> List<Bundle> {
  tests.chunks(64).map(some_tests => log.bundle_of(some_tests))
}

pub fn coverage_of(campaign: Campaign) -> Coverage {
  camera = camera_of(campaign)
  Coverage.new(camera, bundles_of(campaign.tests), Selection.as_written(camera, campaign.strength))
}

pub fn methods_for(campaign: Campaign) -> List<Method> {
  match campaign.strength {
    1 | 2 => [:one_by_one]
    3 => [:by_links(exclusions.none_known(camera_of(campaign))), :by_blocks(1), :by_blocks(3)]
    else => [:by_blocks(1), :by_blocks(3)]
  }
}

pub fn remaining_of(campaign: Campaign, method: Method) -> Remaining {
  Remaining.new(camera_of(campaign), bundles_of(campaign.tests), campaign.strength, method)
}
