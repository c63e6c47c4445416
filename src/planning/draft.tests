import random
import ../testing/fixtures { camera_of }
import ../testing/model

test "a draft takes a choice just when the full search finds a test with it" (seed: u64) {
  camera = camera_of(model.long_tangled_campaign(seed))
  (constraints, excluded) = (Constraints.new(camera), exclusions.find(camera))
  first_values = camera.settings.map(setting => setting.first)
  :complete(start) = completion.complete(constraints, first_values, []) else return
  var rng = random.new(~seed), fixed = List<Choice>()
  var draft = Draft.new(constraints, excluded, start, [])
  for _ in 0..60 {
    choice = rng.below(camera.setting_of.size)
    if fixed.find_where(other => camera.setting_of[other] == camera.setting_of[choice])
        is some(at) {
      draft.unfix(camera.setting_of[fixed.remove(at)])
    }

    expect draft.is_blocked(choice) == camera.rivals[choice].any(rival => fixed.has(rival))
    if draft.is_blocked(choice) {
      expect not draft.may_fit(choice)
      continue
    }

    before = copy draft.choices
    match completion.complete(constraints, before, fixed + [choice]) {
      :complete(choices) => {
        fixed.push(choice)
        expect draft.may_fit(choice) and draft.try_to_fix(choice)
        expect camera.is_complete_test(draft.choices) and model.has_all(draft.choices, fixed)
        expect (draft.choices == before) == (choices == before)
      }
      :impossible(_) => expect not draft.try_to_fix(choice) and draft.choices == before
    }
  }
}
