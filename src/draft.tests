import random
import ./fixtures { camera_of }
import ./model

test "a draft changes just as the full search would change it" (seed: u64) {
  camera = camera_of(model.long_tangled_campaign(seed))
  first_values = camera.settings.map(setting => setting.first)
  :complete(start) = completion.complete(camera, first_values, []) else return
  var rng = random.new(~seed), draft = Draft.new(camera, start, []), fixed = List<Choice>()
  for _ in 0..60 {
    choice = rng.below(camera.setting_of.size)
    if fixed.find_where(other => camera.setting_of[other] == camera.setting_of[choice])
        is some(at) {
      draft.unfix(camera.setting_of[fixed.remove(at)])
    }

    expect draft.is_blocked(choice) == camera.rivals[choice].any(rival => fixed.has(rival))
    if draft.is_blocked(choice) { continue }

    before = copy draft.choices
    match completion.complete(camera, before, fixed + [choice]) {
      :complete(choices) => {
        expect draft.try_to_fix(choice) and draft.choices == choices
        fixed.push(choice)
      }
      :impossible(_) => expect not draft.try_to_fix(choice) and draft.choices == before
    }
  }
}
