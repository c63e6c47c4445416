import random
import ../testing/fixtures { camera_of }
import ../testing/model { Campaign, has_all }

test "no complete test has a lost value along with the choices that are blamed" (seed: u64) {
  campaign = model.tangled_campaign(seed)
  (camera, possible) = (camera_of(campaign), campaign.complete_tests())
  constraints = Constraints.new(camera)
  var rng = random.new(~seed), open = OpenValues.new(constraints), fixed = List<Choice>()
  var marks = List<Size>()
  for _ in 0..30 {
    choice = rng.below(camera.setting_of.size)
    if not open.has(choice) or fixed.has(choice) { continue }
    marks.push(open.mark())
    fixed.push(choice)
    emptied = open.fix([choice])
    expect emptied is none or (emptied is some(setting) and open.count(setting) == 0)
    for value, setting in camera.setting_of {
      blamed = fixed.filter(one => open.blame(setting).has(camera.setting_of[one]))
      expect open.has(value) or not possible.any(choices => has_all(choices, blamed + [value]))
    }

    if emptied is not none or rng.below(3) == 0 {
      kept = rng.below(fixed.size)
      open.undo(marks[kept])
      marks.truncate(kept)
      fixed.truncate(kept)
    }
  }
}

test "along a chain of wide settings, the open values are just those that a test can have" (
  seed: u64,
) {
  var rng = random.new(seed)
  value_counts = List.filled_by(4, _ => Size([5, 63, 64, 65, 130][rng.below(5)]))
  setting_of = model.settings_of_choices(value_counts)
  var campaign = Campaign { setting_of, strength: 2, pairs: [], tests: [] }
  var values = List.filled_by(4, setting => campaign.choices_of(setting))
  rng.shuffle(edit values)
  for edit one in values { rng.shuffle(edit one) }

  // Each setting's place in its list is from 0 to 2 past that of the setting before.
  for at in 1..4 {
    for x, a in values[at - 1] {
      for y, b in values[at] {
        if not (0 <= y - x <= 2) { campaign.pairs.push((a, b)) }
      }
    }
  }

  camera = camera_of(campaign)
  constraints = Constraints.new(camera)
  for start, first in values[0] {
    // A test that gets this far is complete if no later setting is too short for it.
    var open = OpenValues.new(constraints)
    is_possible = values.all(one => start < one.size)
    expect (open.fix([first]) is none) == is_possible
    if not is_possible { continue }
    var highest = start
    for at in 1..4 {
      highest = min(highest + 2, (values[at..].map(one => one.size).min() else panic("none")) - 1)
      expect values[at].filter(choice => open.has(choice)) == values[at][start..highest + 1]
    }
  }
}
