// The completed tests, kept as bits.
import ./numbering { Choice }

// Bit i of `tests` says whether a bundle's ith test has this choice.
pub data Column { choice: Choice, tests: u64 }

// Up to 64 tests, as a column for each choice that any of them has.
pub type Bundle = List<Column>

// Bundles up to 64 tests.
pub fn bundle_of(tests: [List<Choice>]) -> Bundle {
  var columns = Map<Choice, u64>()
  for index, choices in tests {
    for choice in choices { columns.get_or_insert(choice, 0) |= u64(1) << index }
  }

  columns.map((choice, bits) => Column { choice, tests: bits }).sorted_by(column => column.choice)
}
