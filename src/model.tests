// A slow and obvious version of the spec, for the tests to compare with. It stores every
// combination, and uses none of the program's code.

// Returns the setting of each choice, given how many values each setting has.
pub fn settings_of_choices(value_counts: [Size]) -> List<Size> {
  var setting_of = List<Size>()
  for setting, count in value_counts { setting_of.grow_by(count, setting) }
  setting_of
}

// Every way to pick choices from `strength` different settings, ordered by the last choice first.
pub fn combinations(setting_of: [Size], strength: Size) -> List<List<Size>> {
  var found: List<List<Size>> = [[]]
  for _ in 0..strength {
    var longer = List<List<Size>>()
    for shorter in found {
      for choice, setting in setting_of {
        if shorter.all(earlier => setting_of[earlier] < setting) { longer.push(shorter + [choice]) }
      }
    }

    found = longer
  }

  found.sorted_by(combination => combination.reversed())
}
