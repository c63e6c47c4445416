import random
import ../testing/fixtures { camera_of }
import ../testing/model { has_all }

test "a test that isn't logged is found exactly when there is one" (seed: u64) {
  var rng = random.new(~seed)
  for campaign in [model.small_campaign(seed), model.tangled_campaign(seed)] {
    (camera, possible) = (camera_of(campaign), campaign.complete_tests())
    for odds in [2, 10, 1000] {
      logged = Set.of(possible.filter(_ => rng.below(odds) > 0))
      draft = camera.settings.map(one => Choice(one.first + rng.below(one.span().size())))
      fixed = draft.filter(_ => rng.below(3) == 0).reversed()
      wanted = possible.filter(choices => has_all(choices, fixed) and not logged.has(choices))
      match find(Constraints.new(camera), logged, draft, fixed) {
        some(choices) => expect wanted.has(choices)
        none => expect wanted.is_empty()
      }
    }
  }
}
