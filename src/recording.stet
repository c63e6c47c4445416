// Sets the bit of every combination in a batch of tests.
//
// Combinations that differ only in their first choice have consecutive numbers, in the order of
// that choice. So with a test's choices as a bit mask, one OR records up to 64 of them. The tests
// are grouped by their later choices, so that the masks of a group are merged before they're
// written, and the bit vector is visited once for the whole batch.
import ./bits { Bits, low_bits }
import ./camera { Setting }
import ./numbering { Choice, Numbering }

// The tests, stored by columns. Each column has an item for every test.
type Batch {
  numbering: read Numbering,
  settings: [Setting],
  slots: List<List<u32>>,  // for each setting: 0 if it's left out, or its value counted from 1
  masks: List<List<u64>>,  // for each 64 choices: those that the test has
}

pub fn record(edit bits: Bits, numbering: Numbering, settings: [Setting], tests: [List<Choice>]) {
  require numbering.strength >= 1

  if numbering.strength == 1 {
    for choices in tests {
      for choice in choices { bits.set_window(choice, 1) }
    }

    return
  }

  batch = Batch.new(numbering, settings, tests)
  everyone = List.filled_by(tests.size, index => u32(index))
  batch.mark(edit bits, everyone, numbering.strength, settings.size, 0)
}

fn Batch.new(numbering: Numbering, settings: [Setting], tests: [List<Choice>]) -> Batch {
  var slots = List.filled(settings.size, List.filled(tests.size, u32(0)))
  var masks = List.filled(numbering.choice_count().ceil_div(64), List.filled(tests.size, u64(0)))
  for index, choices in tests {
    for choice in choices {
      slots[numbering.setting_of[choice]][index] = u32(choice - numbering.first_of[choice] + 1)
      masks[choice / 64][index] |= u64(1) << (choice % 64)
    }
  }

  Batch { numbering, settings, slots, masks }
}

// The group's tests share some later choices, which add up to `base`. This marks each way to add
// `size` more, from the settings below the limit.
fn Batch.mark(self, edit bits: Bits, group: [u32], size: Size, limit: Size, base: Size) {
  if size == 2 { return @mark_pairs(edit bits, group, limit, base) }

  starts = @numbering.below[size]
  var subgroup = List.filled(group.size, u32(0))
  for index in size - 1..limit {
    setting = @settings[index]
    for choice in setting.first..setting.end {
      count = select(group, @slots[index], u32(choice - setting.first + 1), edit subgroup)
      if count > 0 {
        @mark(edit bits, subgroup[..count], size - 1, index, base + starts[choice])
      }
    }
  }
}

// Copies the tests that have this slot, without a branch, and returns how many there are.
fn select(group: [u32], slots: [u32], slot: u32, edit selected: [u32]) -> Size {
  var count = 0
  for member in group {
    selected[count] = member
    count += Int(slots[member] == slot)
  }

  count
}

fn Batch.mark_pairs(self, edit bits: Bits, group: [u32], limit: Size, base: Size) {
  starts = @numbering.below[2]
  var merged = List<u64>()  // for each slot. It's all zeros between uses.
  for index in 1..limit {
    setting = @settings[index]

    // Late in a long log, most runs are full already.
    if bits.find_clear(base + starts[setting.first], base + starts[setting.end]) is none {
      continue
    }

    slots = @slots[index]
    merged.grow_to(setting.end - setting.first + 1, 0)
    for word in 0..setting.first.ceil_div(64) {
      masks = @masks[word]
      for member in group { merged[slots[member]] |= masks[member] }
      earlier = low_bits(setting.first - word * 64)
      merged[0] = 0
      for choice in setting.first..setting.end {
        pattern = replace(edit merged[choice - setting.first + 1], 0) & earlier
        bits.set_window(base + starts[choice] + word * 64, pattern)
      }
    }
  }
}
