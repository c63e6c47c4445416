// Which combinations of a selection are still gaps, as one bit for each.
import ./bits { Bits }
import ./camera { Camera }
import ./group { Group }
import ./log { Bundle }
import ./numbering { Choice }
import ./recording
import ./runs { Span }
import ./selection { Selection }

pub type Coverage {
  pub readonly selection: Selection,
  pub readonly origin: Size,  // the number of the first bit's combination

  // A bit is set if its combination was tried or is forbidden, so the clear bits are the gaps. No
  // test has a forbidden pair, so no combination is both.
  pub readonly closed: Bits,
  pub readonly forbidden: Size,
}

pub fn Coverage.new(camera: Camera, tests: [Bundle], take selection: Selection) -> Coverage {
  proved require selection.is_of(camera)

  places = selection.choice_at.size
  Coverage.ending_in(camera, tests, selection, 0, places)
}

// Only the stretch of the vector whose combinations have their last place in `first..end`.
pub fn Coverage.ending_in(
  camera: Camera,
  tests: [Bundle],
  take selection: Selection,
  first: Choice,
  end: Choice,
) -> Coverage {
  proved require selection.is_of(camera)

  starts = selection.numbering.below[selection.numbering.strength]
  (origin, closed) = (starts[first], Bits.new(starts[end] - starts[first]))
  var coverage = Coverage { selection, origin, closed, forbidden: 0 }
  coverage.record(camera, tests)
  coverage
}

// Records completed tests. It's much faster to pass many at once. To bound the memory that they
// take, they're unpacked in batches of about `batch_words`.
pub fn Coverage.record(edit self, camera: Camera, tests: [Bundle], batch_words: Size = 1 << 18) {
  proved require @selection.is_of(camera)

  if @closed.size == 0 { return }
  batch_size = batch_words.ceil_div(@selection.choice_at.size.round_up(64))
  for start in 0..max(tests.size, 1) by batch_size {
    group = Group.new(tests[start..].first_items(batch_size), @selection)
    count = recording.record(edit @closed, @origin, camera, @selection, group, is_first: start == 0)
    if count is some(forbidden) { @forbidden = forbidden }
  }
}

// Closes every combination that has all of these places, and returns how many were gaps.
pub fn Coverage.rule_out(edit self, places: [Choice]) -> Size {
  require @origin == 0

  var count = 0
  runs.each_involving(@selection.numbering, places.map(place => Span.only(place)), (start, end) => {
    count += bits.set_range(edit @closed.edit_words(), start, end)
  })

  count
}

pub inline fn Coverage.edit_words(edit self) -> edit [u64] { @closed.edit_words() }

pub fn Coverage.into_parts(take self) -> (Selection, Size, Bits) {
  (take @selection, @origin, take @closed)
}
