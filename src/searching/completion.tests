import random
import ../testing/fixtures { camera_of }
import ../testing/model { Campaign, has_all }

fn first_values(camera: Camera) -> List<Choice> { camera.settings.map(setting => setting.first) }

test "a test is completed exactly when it can be" (seed: u64) {
  campaign = model.tangled_campaign(seed)
  camera = camera_of(campaign)
  constraints = Constraints.new(camera)
  possible = campaign.complete_tests()
  var rng = random.new(~seed)
  for _ in 0..30 {
    fixed = campaign.random_test(edit rng).filter(_ => rng.below(3) == 0)
    draft = camera.settings.map(setting => Choice(setting.first + rng.below(2)))
    match complete(constraints, draft, fixed) {
      :complete(choices) => expect possible.has(choices) and has_all(choices, fixed)
      :impossible(blamed) => {
        expect has_all(fixed, blamed)
        expect not possible.any(choices => has_all(choices, blamed))
      }
    }
  }
}

test "an easy search gives the full one's test, or none" (seed: u64) {
  campaign = model.tangled_campaign(seed)
  camera = camera_of(campaign)
  constraints = Constraints.new(camera)
  var rng = random.new(~seed)
  for _ in 0..30 {
    fixed = campaign.random_test(edit rng).filter(_ => rng.below(3) == 0)
    if complete_if_easy(constraints, first_values(camera), fixed) is some(choices) {
      expect complete(constraints, first_values(camera), fixed) == :complete(choices)
      expect complete_if_easy(constraints, choices, fixed) == choices
    }
  }
}

test "a dead end doesn't retry the unrelated settings" {
  // Choice 0 forces 60 settings off their first value, and leaves each with two others.
  var campaign = Campaign {
    setting_of: model.settings_of_choices([2] + List.filled(62, 3)),
    strength: 2,
    pairs: List.filled_by(61, i => (Size(0), Size(2 + 3 * i))),
    tests: [],
  }

  // It does so to one more, whose other two values are forbidden with all of the last setting's.
  for a in 183..185 {
    for b in 185..188 { campaign.pairs.push((a, b)) }
  }

  camera = camera_of(campaign)
  constraints = Constraints.new(camera)
  expect complete(constraints, first_values(camera), [0, 3]) == :impossible([0])
}

// Of a setting's values, the one that's fixed, or else all of them.
fn values_left(values: [Choice], fixed: [Choice]) -> List<Choice> {
  if values.first_where(choice => fixed.has(choice)) is some(choice) { [choice] } else { values }
}

// Tries each way to pick one value from every list, starting with the shortest.
fn can_pick(camera: Camera, lists: [List<Choice>]) -> Bool {
  shortest = lists.find_min_by(values => values.size) else return true
  others = lists[..shortest] + lists[shortest + 1..]
  lists[shortest].any(choice => {
    left = others.map(values => values.filter(other => not camera.rivals[choice].has(other)))
    can_pick(camera, left)
  })
}

test "a dead end that's met again is blamed on all that led to it" (seed: u64) {
  camera = camera_of(model.knotted_campaign(seed))
  constraints = Constraints.new(camera)
  var rng = random.new(~seed)
  for _ in 0..30 {
    draft = camera.settings.map(setting => Choice(setting.first + rng.below(3)))
    fixed = draft.filter(_ => rng.below(8) == 0)
    if camera.forbidden_pair(fixed) is not none { continue }
    match complete(constraints, draft, fixed) {
      :complete(choices) => expect camera.is_complete_test(choices) and has_all(choices, fixed)
      :impossible(blamed) => {
        lists = camera.settings.map(setting => setting.span().choices())
        expect has_all(fixed, blamed)
        expect not can_pick(camera, lists.map(values => values_left(values, blamed)))
      }
    }
  }
}

// Goes along a chained campaign's settings, with each way that the latest two can be set.
fn can_complete_chain(campaign: Campaign, fixed: [Choice]) -> Bool {
  forbidden = Set.of(campaign.pairs.flat_map(((a, b)) => [(a, b), (b, a)]))
  var ways = Set.of([List<Choice>()])
  for setting in 0..campaign.setting_count() {
    var longer = Set<List<Choice>>()
    for choice in values_left(campaign.choices_of(setting), fixed) {
      for way in ways {
        if way.all(other => not forbidden.has((other, choice))) {
          longer.add(way.last_items(1) + [choice])
        }
      }
    }

    ways = longer
  }

  not ways.is_empty()
}

test "however long a chain of pairs is, the search ends, with the right answer" (seed: u64) {
  campaign = model.chained_campaign(seed)
  camera = camera_of(campaign)
  constraints = Constraints.new(camera)
  var rng = random.new(~seed), draft = first_values(camera)
  for _ in 0..10 {
    var settings = copy camera.settings
    rng.shuffle(edit settings)
    wanted = settings[..1 + rng.below(4)].map(setting => {
      Choice(setting.first + rng.below(2) * rng.below(setting.span().size()))
    })

    if not campaign.allows(wanted) { continue }
    match complete(constraints, draft, wanted) {
      :complete(choices) => {
        expect camera.is_complete_test(choices) and has_all(choices, wanted)
        draft = choices
      }
      :impossible(blamed) =>
        expect has_all(wanted, blamed) and not can_complete_chain(campaign, blamed)
    }
  }
}
