// Finds pairs of choices that no complete test can have, though they aren't forbidden. It needn't
// find them all, since knowing one only saves the planner some work.
import ../basics/bits
import ../basics/numbering { Choice }
import ../reading/camera { Camera }

const max_choices = 512  // The work grows with the cube of this, so larger cameras go without.

type ChoiceSet = [u64; 8]

// For each choice, some others that it excludes.
pub type Exclusions = List<List<Choice>>

pub fn none_known(camera: Camera) -> Exclusions { List.filled(camera.setting_of.size, []) }

pub simd fn find(camera: Camera) -> Exclusions {
  var exclusions = none_known(camera)
  if exclusions.size > max_choices { return exclusions }

  direct = List.filled_by(exclusions.size, choice => excluded_directly(camera, choice))
  var excluded = copy direct
  while extend(edit excluded, camera) {}

  for choice, edit found in exclusions {
    for word in 0..8 {
      bits.each_bit(excluded[choice][word] & ~direct[choice][word], bit => {
        if word * 64 + bit < direct.size { found.push(word * 64 + bit) }
      })
    }
  }

  exclusions
}

fn excluded_directly(camera: Camera, choice: Choice) -> ChoiceSet {
  var set: ChoiceSet = [0; 8]
  for other in camera.rivals[choice] + camera.settings[camera.setting_of[choice]].span().choices() {
    if other != choice { set[other / 64] |= u64(1) << (other % 64) }
  }

  set
}

// A choice excludes whatever is excluded by every value that it leaves to some setting. Returns
// whether that added anything.
inline fn extend(edit excluded: [ChoiceSet], camera: Camera) -> Bool {
  var has_grown = false
  for choice in 0..excluded.size {
    var set = excluded[choice]
    for setting in camera.settings {
      var by_all: ChoiceSet = [u64.max_value(); 8]
      for value in setting.first..setting.end {
        if (excluded[choice][value / 64] >> (value % 64)) & 1 == 1 { continue }
        for k in 0..8 { by_all[k] &= excluded[value][k] }
      }

      for k in 0..8 { set[k] |= by_all[k] }
    }

    if replace(edit excluded[choice], set) != set { has_grown = true }
  }

  has_grown
}
