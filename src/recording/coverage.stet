// Which combinations of a selection are still gaps, as one bit for each.

part proofs/coverage

import ../basics/bits { Bits }
import ../basics/numbering { Choice, combination_is_below, starts_rise }
import ../basics/runs { Span }
import ../reading/camera { Camera }
import ../reading/log { Bundle }
import ./matrix { Matrix }
import ./recording
import ./selection { Selection }

pub type Coverage {
  pub readonly selection: Selection,
  pub readonly origin: Size,  // the number of the first bit's combination

  // A bit is set if its combination was tried or is forbidden, so the clear bits are the gaps. No
  // test has a forbidden pair, so no combination is both.
  pub readonly closed: Bits,
  pub readonly forbidden: Size,
}
  claim recording.is_stretch(@selection.numbering, @origin, @closed.size)

pub spec fn is_gap(camera: Camera, tests: [Bundle], choices: [Choice]) -> Bool {
  not camera.has_forbidden_pair(choices) and not log.is_tried(tests, choices)
}

// Its clear bits are exactly the gaps that these tests leave.
pub spec fn Coverage.is_of(self, camera: Camera, tests: [Bundle]) -> Bool {
  every at in 0..@closed.size {
    @closed.is_set(at) != is_gap(camera, tests, @selection.choices_of(@origin + at))
  }
}

// Whether this number's bit is in the vector, and clear.
pub spec fn Coverage.has_gap(self, number: Int) -> Bool {
  @origin <= number < @origin + @closed.size and not @closed.is_set(number - @origin)
}

pub fn Coverage.new(camera: Camera, tests: [Bundle], take selection: Selection) -> Coverage {
  require selection.numbering.strength >= 1

  proved require selection.is_of(camera)
  claim result.is_of(camera, tests) and result.selection == old selection
  claim result.origin == 0 and result.closed.size == (old selection).numbering.total()
  claim recording.is_forbidden_count(result.forbidden, camera, result.selection, result.closed.size)

  places = selection.choice_at.size
  Coverage.ending_in(camera, tests, selection, 0, places)
}

// Only the stretch of the vector whose combinations have their last place in `first..end`.
pub fn Coverage.ending_in(
  camera: Camera,
  tests: [Bundle],
  take selection: Selection,
  first: Choice,
  end: Choice,
) -> Coverage {
  require selection.numbering.strength >= 1

  proved require selection.is_of(camera)
  spec numbering = (old selection).numbering
  claim result.is_of(camera, tests) and result.selection == old selection
  claim result.origin == numbering.start(numbering.strength, first)
  claim result.origin + result.closed.size == numbering.start(numbering.strength, end)
  claim recording.is_forbidden_count(result.forbidden, camera, result.selection, result.closed.size)

  proof starts_rise(numbering, numbering.strength)
  starts = selection.numbering.below[selection.numbering.strength]
  (origin, closed) = (starts[first], Bits.new(starts[end] - starts[first]))
  var coverage = Coverage { selection, origin, closed, forbidden: 0 }
  coverage.record(camera, tests)
  coverage
}

// Records completed tests. It's much faster to pass many at once. To bound the memory that they
// take, they're unpacked in batches of about `batch_words`.
pub fn Coverage.record(edit self, camera: Camera, tests: [Bundle], batch_words: Size = 1 << 18) {
  proved require @selection.is_of(camera) and @selection.numbering.strength >= 1
  claim @closed.size == old @closed.size and every at in 0..@closed.size {
    @closed.is_set(at)
      == ((old @closed).is_set(at)
        or not is_gap(camera, tests, @selection.choices_of(@origin + at)))
  }

  claim if @closed.size == 0 {
    @forbidden == old @forbidden
  } else {
    recording.is_forbidden_count(@forbidden, camera, @selection, @closed.size)
  }

  if @closed.size == 0 { return }
  batch_size = batch_words.ceil_div(@selection.choice_at.size.round_up(64))
  for start in 0..max(tests.size, 1) by batch_size {
    invariant start == 0
      or recording.is_forbidden_count(@forbidden, camera, @selection, @closed.size)
    invariant @closed.size == old @closed.size and every at in 0..@closed.size {
      @closed.is_set(at)
        == ((old @closed).is_set(at)
          or (start > 0
            and not is_gap(camera, tests[..start], @selection.choices_of(@origin + at))))
    }

    batch = tests[start..].first_items(batch_size)
    matrix = Matrix.new(batch, @selection)
    spec before = @closed
    count =
      recording.record(edit @closed, @origin, camera, @selection, matrix, is_first: start == 0)
    prove every at in 0..@closed.size {
      @closed.is_set(at)
        == ((old @closed).is_set(at)
          or not is_gap(camera, tests[..start + batch.size], @selection.choices_of(@origin + at)))
    } by {
      verdict_is_true(camera, batch, @selection, matrix, @origin + at)
    }

    if count is some(forbidden) { @forbidden = forbidden }
  }
}

// Closes every combination that has all of these places, and returns how many were gaps.
pub fn Coverage.rule_out(edit self, places: [Choice]) -> Size {
  require @origin == 0

  var count = 0
  runs.each_involving(@selection.numbering, places.map(place => Span.only(place)), (start, end) => {
    count += bits.set_range(edit @closed.edit_words(), start, end)
  })

  count
}

// Closes the combination `number + k` for each bit k of the pattern, and returns how many were
// gaps.
pub inline fn Coverage.close(edit self, number: Size, pattern: u64) -> Size {
  bits.close_window(edit @closed.edit_words(), number - @origin, pattern)
}

// Only the tally may use this (see package.stet), to share the vector among cores.
pub inline fn Coverage.edit_words(edit self) -> edit [u64] { @closed.edit_words() }

pub fn Coverage.into_parts(take self) -> (Selection, Size, Bits) {
  (take @selection, @origin, take @closed)
}
