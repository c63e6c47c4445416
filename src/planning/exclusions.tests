import ../testing/fixtures { camera_of }
import ../testing/model

test "no complete test has a choice and one that it excludes" (seed: u64) {
  campaign = model.tangled_campaign(seed)
  exclusions = find(camera_of(campaign))
  for choices in campaign.complete_tests() {
    expect not choices.any(choice => exclusions[choice].any(other => choices.has(other)))
  }
}

test "two choices exclude each other if they leave a setting no value" {
  setting_of = model.settings_of_choices([2, 2, 2])
  campaign = model.Campaign { setting_of, strength: 2, pairs: [(0, 4), (2, 5)], tests: [] }
  expect find(camera_of(campaign)) == [[2], [], [0], [], [], []]
}

test "the last choice has its exclusions, unless the camera has too many choices" {
  last = max_choices + each(-2, -1, 0)
  setting_of = model.settings_of_choices([2, last - 5, 2, 2])
  pairs: List<(Size, Size)> = [(0, last - 3), (last - 2, last)]
  var expected = List<List<Choice>>.filled(last + 1, [])
  if last < max_choices { (expected[0], expected[last]) = ([last], [0]) }
  expect find(camera_of(model.Campaign { setting_of, strength: 2, pairs, tests: [] })) == expected
}
