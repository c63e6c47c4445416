// Which combinations are still gaps, as one bit for each.
import ./bits { Bits }
import ./camera { Camera }
import ./numbering { Choice, Numbering }
import ./recording
import ./runs { Span }
import ./selection { Selection }
import ./log { Bundle }
import ./group { Group }

pub type Coverage {
  pub readonly numbering: Numbering,
  selection: Selection,

  // A bit is set if its combination was tried or is forbidden, so the clear bits are the gaps. No
  // test has a forbidden pair, so no combination is both.
  pub readonly closed: Bits,
  pub readonly forbidden: Size,
}

// The tests are recorded in batches of about this many words, to bound the memory that they take.
const batch_words = 1 << 18

pub fn Coverage.new(camera: Camera, tests: [Bundle], strength: Size) -> Coverage {
  selection = Selection.as_written(camera, strength)
  closed = Bits.new(selection.numbering.total())
  var coverage = Coverage { numbering: selection.numbering, selection, closed, forbidden: 0 }
  coverage.record(camera, tests)
  coverage
}

// Closes every combination that has all of these choices, and returns how many were gaps.
pub fn Coverage.rule_out(edit self, choices: [Choice]) -> Size {
  var count = 0
  runs.each_involving(@numbering, choices.map(choice => Span.only(choice)), (start, end) => {
    count += bits.set_range(edit @closed.edit_words(), start, end)
  })

  count
}

// Records completed tests. It's much faster to pass many at once.
pub fn Coverage.record(edit self, camera: Camera, tests: [Bundle]) {
  batch_size = batch_words.ceil_div(@selection.choice_at.size.round_up(64))
  for start in 0..max(tests.size, 1) by batch_size {
    group = Group.new(tests[start..].first_items(batch_size), @selection)
    @forbidden = recording.record(edit @closed, 0, camera, @selection, group)
  }
}

pub fn Coverage.into_parts(take self) -> (Numbering, Bits, Size) {
  (take @numbering, take @closed, @forbidden)
}
