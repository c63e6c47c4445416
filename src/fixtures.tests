// Gives the model's campaigns to the real code.
import ./camera { Camera }
import ./coverage { Coverage }
import ./model { Campaign }

pub fn campaigns(seed: u64) -> List<Campaign> {
  [model.small_campaign(seed), model.wide_campaign(seed)]
}

pub fn camera_of(campaign: Campaign) -> Camera {
  Camera.parse(campaign.settings_file().lines().map(line => copy line.bytes))
}

pub fn coverage_of(campaign: Campaign) -> Coverage {
  camera = camera_of(campaign)
  var coverage = Coverage.new(camera, campaign.strength)
  coverage.record(camera, campaign.tests)
  coverage
}
