// Sets the bit of every combination that's forbidden, or that a matrix of tests has tried.
//
// A *block* is the combinations that share all but their first two choices. Its numbers are
// consecutive, and form a triangle with a row for each second choice and a column for each first.
// The tests are filtered by one shared choice at a time, to those that reach the block. It's then
// filled a tile at a time. Most tiles are full long before the tests run out.

part marker, proofs/recording, proofs/counting

import parallel
import ../basics/bits { Bits, is_set, low_bits }
import ../basics/numbering {
  Choice, Numbering, combination_is_below, last_choice_is_below, pair_of, row_has, run_of,
  single_of, starts_rise,
}
import ../reading/camera { Camera }
import ./matrix { Matrix, Holders }
import ./pairs { Strip, bit_at }
import ./selection { Selection }
import ./tile { Tile }

// What should become of a combination's bit.
pub spec type Verdict = forbidden | tried | untried

pub spec fn is_marked(was_set: Bool, now_set: Bool, verdict: Verdict, is_first: Bool) -> Bool {
  match verdict {
    :forbidden => now_set or not (was_set or is_first)
    :tried => now_set
    :untried => now_set == was_set
  }
}

pub spec fn verdict_on(
  camera: Camera,
  selection: Selection,
  matrix: Matrix,
  number: Int,
) -> Verdict {
  opaque

  places = selection.numbering.combination(selection.numbering.strength, number)
  if selection.has_forbidden_pair(camera, places) {
    :forbidden
  } else if matrix.has_tried(places) {
    :tried
  } else {
    :untried
  }
}

pub spec fn is_recorded(
  before: Bits,
  after: Bits,
  origin: Int,
  camera: Camera,
  selection: Selection,
  matrix: Matrix,
  is_first: Bool,
) -> Bool {
  after.size == before.size and every at in 0..after.size {
    is_marked(
      before.is_set(at),
      after.is_set(at),
      verdict_on(camera, selection, matrix, origin + at),
      is_first,
    )
  }
}

// For each number, whether its combination has a forbidden pair.
pub spec fn forbidden_flags(camera: Camera, selection: Selection) -> [Bool] {
  opaque

  claim result.size == selection.numbering.total() and every number, flag in result {
    flag == selection.has_forbidden_pair(
      camera,
      selection.numbering.combination(selection.numbering.strength, number),
    )
  }

  range_list(0, selection.numbering.total()).map(
    number => selection.has_forbidden_pair(
      camera,
      selection.numbering.combination(selection.numbering.strength, number),
    )
  )
}

// The count is right, if the vector is the whole one.
pub spec fn is_forbidden_count(
  count: Int,
  camera: Camera,
  selection: Selection,
  size: Int,
) -> Bool {
  size < selection.numbering.total()
    or count == count_flags(forbidden_flags(camera, selection), 0, size)
}

// These are the numbers of the combinations whose last choices are in some range.
pub spec fn is_stretch(numbering: Numbering, origin: Int, size: Int) -> Bool {
  origin + size <= numbering.total() and any first in 0..numbering.setting_of.size + 1 {
    numbering.start(numbering.strength, first) == origin
  }
}

// The vector's first bit is for the number `origin`. The forbidden combinations only have to be
// marked along with the first matrix, and then this returns how many there are.
pub fn record(
  edit closed: Bits,
  origin: Size,
  camera: Camera,
  selection: Selection,
  matrix: Matrix,
  is_first: Bool,
) -> Size? {
  proved require selection.is_of(camera) and is_stretch(selection.numbering, origin, closed.size)
  claim is_recorded(old closed, closed, origin, camera, selection, matrix, is_first)
  claim if is_first {
    result is some(count) and is_forbidden_count(count, camera, selection, closed.size)
  } else {
    result is none
  }

  forbidden: Size = match selection.numbering.strength {
    1 => {
      spec before = closed
      record_choices(edit closed, origin, matrix)
      proof choices_are_recorded(before, closed, origin, camera, selection, matrix)
      proof no_choice_is_forbidden(camera, selection)
      0
    }
    2 => record_pairs(edit closed, origin, camera, selection, matrix)
    else => record_blocks(edit closed, origin, camera, selection, matrix, is_first)
  }

  if is_first { forbidden } else { none }
}

fn record_choices(edit closed: Bits, origin: Size, matrix: Matrix) {
  claim closed.size == old closed.size and every at in 0..closed.size {
    closed.is_set(at) == ((old closed).is_set(at) or matrix.has_pair(origin + at, origin + at))
  }

  end = origin + closed.size
  for index in origin / 64..end.ceil_div(64) {
    invariant every at in 0..closed.size {
      closed.is_set(at)
        == ((old closed).is_set(at)
          or (origin + at < index * 64 and matrix.has_pair(origin + at, origin + at)))
    }

    used = matrix.used_choices(index) & low_bits(end - index * 64)
    bits.set_window(edit closed.edit_words(), index * 64 - origin, used)
  }
}

// At strength 2 the strips are the answer, so only one is kept at a time.
fn record_pairs(
  edit closed: Bits,
  origin: Size,
  camera: Camera,
  selection: Selection,
  matrix: Matrix,
) -> Size {
  proved require selection.numbering.strength == 2
  proved require selection.is_of(camera) and is_stretch(selection.numbering, origin, closed.size)
  claim is_recorded(old closed, closed, origin, camera, selection, matrix, is_first: true)
  claim is_forbidden_count(result, camera, selection, closed.size)

  numbering = selection.numbering
  spec triangle = Triangle {
    numbering,
    flags: forbidden_flags(camera, selection),
    limit: numbering.choice_count(),
    low: 0,
    high: numbering.total(),
  }

  proof strip_is_counted(triangle, 0, triangle.limit, triangle.limit)
  var forbidden = 0
  for index in 0..pairs.strip_count(selection) {
    invariant closed.size < numbering.total() or forbidden == triangle.before(index, 0)
    invariant every at in 0..closed.size {
      if numbering.column_of(origin + at) < index * 64 {
        is_marked(
          (old closed).is_set(at),
          closed.is_set(at),
          verdict_on(camera, selection, matrix, origin + at),
          true,
        )
      } else {
        closed.is_set(at) == (old closed).is_set(at)
      }
    }

    strip = Strip.new(camera, selection, matrix, index)
    prove every row in 0..triangle.limit {
      every k in 0..64 {
        bit_at(strip.forbidden, strip.first_row, row, k) == triangle.counts(row, index * 64 + k)
      }
    } by {
      row_has(numbering, row)
      tile_lies_between(triangle, 0, triangle.limit)
      if index * 64 + k < numbering.first_of[row] {
        pair_is_in_strip(
          camera,
          selection,
          matrix,
          strip,
          index,
          numbering.start(2, row) + index * 64 + k,
        )
      }
    }

    forbidden += record_strip(edit closed, origin, numbering, strip, index, proof_only(triangle))
    prove every at in 0..closed.size {
      is_in_strip(numbering, strip, index, origin + at)
        == (numbering.column_of(origin + at) / 64 == index
          and verdict_on(camera, selection, matrix, origin + at) is not :untried)
    } by {
      pair_is_in_strip(camera, selection, matrix, strip, index, origin + at)
    }
  }

  prove every at in 0..closed.size {
    0 <= numbering.column_of(origin + at) < pairs.strip_count(selection) * 64
  } by {
    pair_of(numbering, numbering.choice_count(), origin + at)
  }

  proof triangle_is_counted(triangle, pairs.strip_count(selection), triangle.limit)
  forbidden
}

inline fn record_strip(
  edit closed: Bits,
  origin: Size,
  numbering: Numbering,
  strip: Strip,
  index: Size,
  triangle: ProofOnly<Triangle>,
) -> Size {
  proved require triangle.numbering == numbering
    and triangle.is_valid()
    and triangle.limit == numbering.choice_count()
  proved require every row in 0..triangle.limit {
    every k in 0..64 {
      bit_at(strip.forbidden, strip.first_row, row, k) == triangle.counts(row, index * 64 + k)
    }
  }

  proved require numbering.strength == 2 and is_stretch(numbering, origin, closed.size)
  proved require strip.fits(numbering, index)
  claim closed.size == old closed.size and every at in 0..closed.size {
    closed.is_set(at)
      == ((old closed).is_set(at) or is_in_strip(numbering, strip, index, origin + at))
  }

  claim closed.size < numbering.total()
    or result == triangle.before(index + 1, 0) - triangle.before(index, 0)

  proof strip_starts_late(triangle, strip, index)
  proof strip_is_counted(triangle, index, max(strip.first_row, triangle.limit), triangle.limit)
  proof tile_lies_between(triangle, 0, triangle.limit)
  proof starts_rise(numbering, 2)
  prove every at in 0..closed.size {
    numbering.start(2, numbering.row_of(origin + at))
      <= origin + at
      < numbering.start(2, numbering.row_of(origin + at) + 1)
  }

  var forbidden = 0
  for row in strip.first_row..numbering.choice_count() {
    invariant closed.size < numbering.total()
      or forbidden == triangle.before(index, row) - triangle.before(index, 0)
    invariant every at in 0..closed.size {
      closed.is_set(at)
        == ((old closed).is_set(at)
          or (numbering.row_of(origin + at) < row
            and is_in_strip(numbering, strip, index, origin + at)))
    }

    proof row_has(numbering, row)
    start = numbering.below[2][row]
    pattern = strip.forbidden[row - strip.first_row] | strip.met[row - strip.first_row]
    prove every k in 0..64 {
      if has_bit(pattern, k) { index * 64 + k < numbering.first_of[row] }
    }

    prove every at in 0..closed.size {
      has_bit(pattern, origin + at - start - index * 64)
        == (numbering.row_of(origin + at) == row
          and is_in_strip(numbering, strip, index, origin + at))
    }

    prove start >= origin or numbering.start(2, row + 1) <= origin
    proof row_is_counted(triangle, index, row, strip.forbidden[row - strip.first_row])
    prove pattern == 0 or numbering.first_of[row] > 0
    prove pattern != 0 or strip.forbidden[row - strip.first_row] == 0
    if pattern != 0 and origin <= start < origin + closed.size {
      forbidden += strip.forbidden[row - strip.first_row].count_ones()
      bits.set_window(edit closed.edit_words(), start - origin + index * 64, pattern)
    }
  }

  forbidden
}

fn record_blocks(
  edit closed: Bits,
  origin: Size,
  camera: Camera,
  selection: Selection,
  matrix: Matrix,
  is_first: Bool,
) -> Size {
  require selection.numbering.strength >= 3

  proved require selection.is_of(camera) and is_stretch(selection.numbering, origin, closed.size)
  claim is_recorded(old closed, closed, origin, camera, selection, matrix, is_first)
  claim if is_first { is_forbidden_count(result, camera, selection, closed.size) }

  numbering = selection.numbering
  strips = parallel.filled_by(pairs.strip_count(selection), index => {
    Strip.new(camera, selection, matrix, index)
  })

  prove every index, strip in strips { strip.is_of(camera, selection, matrix, index) }
  first_forbidden_row = if is_first { find_forbidden_row(strips) } else { none }
  proof starts_rise(numbering, numbering.strength)
  limit = numbering.below[numbering.strength].partition_point(start => start < origin + closed.size)
  prove limit <= numbering.choice_count()
    and origin + closed.size <= numbering.start(numbering.strength, limit)
  anything = List.filled(limit.ceil_div(64), Partners { forbidden: 0, met: u64.max_value() })
  spec job = Job { numbering, strips, matrix, partners: anything, size: numbering.strength }
  spec end = numbering.start(numbering.strength, limit)
  prove every number in 0..end {
    job.verdict(number) == verdict_on(camera, selection, matrix, number)
      and job.lets_through(number)
  } by {
    strips_give_verdict(camera, selection, job, limit, number)
  }

  prove every number in 0..end {
    if is_first and first_forbidden_row is none { job.verdict(number) is not :forbidden }
  }

  prove job.is_ready(limit)

  // A part has to filter the tests again, so there are only enough to keep the cores busy.
  edit words = closed.edit_words()
  spec before = words
  part_size = max(words.size.isqrt(), 1) * 32
  var counts = List<Size>.filled(words.size.ceil_div(part_size), 0)
  parallel.each_index(counts.size, index => {
    invariant first_forbidden_row is none
      or counts[..index].sum()
        == in_part(job.flags(), min(index * part_size, words.size), -origin, end)
    invariant are_marked_before(
      before,
      words,
      job,
      first_forbidden_row is not none,
      -origin,
      end,
      index * part_size,
    )

    spec earlier = words
    edit part = words.chunk_up_to(index, part_size)
    spec part_before = part
    base = -origin - index * part_size * 64
    var marker = Marker { numbering, strips, first_forbidden_row, holders: Holders.new(matrix) }
    prove marker.job(matrix, anything, numbering.strength) == job
    marker.mark(edit part, matrix, anything, numbering.strength, limit, base)
    spec counts_before = counts
    counts[index] = marker.forbidden
    prove counts[..index + 1] == counts_before[..index] + [marker.forbidden]
    proof flags_join(
      job.flags(),
      origin,
      end,
      origin + index * part_size * 64,
      origin + (index * part_size + part.size) * 64,
    )
    spec part_after = part
    proof part_is_marked(
      before,
      earlier,
      words,
      part_before,
      part_after,
      job,
      first_forbidden_row is not none,
      -origin,
      end,
      index * part_size,
    )
  })

  prove are_marked(before, closed.words, job, first_forbidden_row is not none, -origin, end)
  prove every number in 0..end {
    is_flagged(job.flags(), number) == is_flagged(forbidden_flags(camera, selection), number)
  }

  proof flags_shift(job.flags(), forbidden_flags(camera, selection), 0, 0, end)
  proof flags_are_alike(job.flags(), 0, end)
  if first_forbidden_row is none { 0 } else { counts.sum() }
}

// The first choice that's the later one of a forbidden pair.
fn find_forbidden_row(strips: [Strip]) -> Choice? {
  claim has_no_pair_before(strips, result)

  var first: Choice? = none
  for strip in strips {
    row = strip.forbidden.find_where(word => word != 0) else continue
    first = min(strip.first_row + row, first else strip.first_row + row)
  }

  first
}
