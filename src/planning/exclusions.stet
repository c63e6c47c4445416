// Finds pairs of choices that no complete test can have, though they aren't forbidden. It needn't
// find them all, since knowing one only saves the planner some work.
import ../basics/indexes
import ../basics/numbering { Choice }
import ../reading/camera { Camera }
import ./choice_set { ChoiceSet, max_choices, word_count }

// For each choice, some others that it excludes.
pub type Exclusions = List<List<Choice>>

pub fn none_known(camera: Camera) -> Exclusions { List.filled(camera.setting_of.size, []) }

// The work grows with the cube of the choices, so a camera that's too large for a ChoiceSet goes
// without.
pub simd fn find(camera: Camera) -> Exclusions {
  var exclusions = none_known(camera)
  if exclusions.size > max_choices { return exclusions }

  direct = List.filled_by(exclusions.size, choice => excluded_directly(camera, choice))
  var excluded = copy direct
  while extend(edit excluded, camera) {}

  for choice, edit found in exclusions {
    indirect = choice_set.without(excluded[choice], direct[choice])
    choice_set.each_in_both(indirect, choice_set.full, other => {
      if other < direct.size { found.push(other) }
    })
  }

  exclusions
}

fn excluded_directly(camera: Camera, choice: Choice) -> ChoiceSet {
  var set = choice_set.empty
  for other in camera.rivals[choice] + camera.settings[camera.setting_of[choice]].span().choices() {
    if other != choice { indexes.add(edit set, other) }
  }

  set
}

// A choice excludes whatever is excluded by every value that it leaves to some setting. Returns
// whether that added anything.
inline fn extend(edit excluded: [ChoiceSet], camera: Camera) -> Bool {
  var has_grown = false
  for choice in 0..excluded.size {
    var set = excluded[choice]
    for setting in camera.settings {
      var by_all = choice_set.full
      for value in setting.first..setting.end {
        if indexes.has(excluded[choice], value) { continue }
        for k in 0..word_count { by_all[k] &= excluded[value][k] }
      }

      for k in 0..word_count { set[k] |= by_all[k] }
    }

    if replace(edit excluded[choice], set) != set { has_grown = true }
  }

  has_grown
}
