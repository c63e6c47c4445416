// Sets the bit of every combination that's forbidden, or that a group of tests has tried.
//
// A *block* is the combinations that share all but their first two choices. Its numbers are
// consecutive, and form a triangle with a row for each second choice and a column for each first.
// The tests are narrowed down one shared choice at a time, to those that reach the block. It's then
// filled a tile at a time. Most tiles are full long before the tests run out.

part proofs/recording, proofs/counting

import parallel
import ./bits { Bits, is_set, low_bits }
import ./camera { Camera }
import ./group { Group, Members }
import ./numbering {
  Choice, Numbering, combination_is_below, last_choice_is_below, pair_of, row_has, run_of,
  single_of, starts_rise,
}
import ./pairs { Strip, bit_at }
import ./selection { Selection }
import ./tile { Tile }

// What the shared choices say about 64 earlier ones.
data Partners {
  forbidden: u64,  // with any of them
  met: u64,        // each of them, in some test
}

// Marks one part of the vector. Its bits are counted from the part's first, so a block that begins
// in the part before has a negative start.
type Marker {
  numbering: read Numbering,
  strips: [Strip],
  first_forbidden_row: Choice?,  // none if it has no forbidden pairs to look for
  members: Members,
  forbidden: Size = 0,  // how many it has met
}

// What should become of a combination's bit.
pub spec type Verdict = forbidden | tried | untried

pub spec fn is_marked(was_set: Bool, now_set: Bool, verdict: Verdict, is_first: Bool) -> Bool {
  match verdict {
    :forbidden => now_set or not (was_set or is_first)
    :tried => now_set
    :untried => now_set == was_set
  }
}

pub spec fn verdict_on(camera: Camera, selection: Selection, group: Group, number: Int) -> Verdict {
  opaque

  places = selection.numbering.combination(selection.numbering.strength, number)
  if selection.has_forbidden_pair(camera, places) {
    :forbidden
  } else if group.has_tried(places) {
    :tried
  } else {
    :untried
  }
}

pub spec fn is_recorded(
  before: Bits,
  after: Bits,
  origin: Int,
  camera: Camera,
  selection: Selection,
  group: Group,
  is_first: Bool,
) -> Bool {
  after.size == before.size and every at in 0..after.size {
    is_marked(
      before.is_set(at),
      after.is_set(at),
      verdict_on(camera, selection, group, origin + at),
      is_first,
    )
  }
}

// For each number, whether its combination has a forbidden pair.
pub spec fn forbidden_flags(camera: Camera, selection: Selection) -> [Bool] {
  opaque

  claim result.size == selection.numbering.total() and every number, flag in result {
    flag == selection.has_forbidden_pair(
      camera,
      selection.numbering.combination(selection.numbering.strength, number),
    )
  }

  range_list(0, selection.numbering.total()).map(
    number => selection.has_forbidden_pair(
      camera,
      selection.numbering.combination(selection.numbering.strength, number),
    )
  )
}

// The count is right, if the vector is the whole one.
pub spec fn is_forbidden_count(
  count: Int,
  camera: Camera,
  selection: Selection,
  size: Int,
) -> Bool {
  size < selection.numbering.total()
    or count == count_flags(forbidden_flags(camera, selection), 0, size)
}

// These are the numbers of the combinations whose last choices are in some range.
pub spec fn is_stretch(numbering: Numbering, origin: Int, size: Int) -> Bool {
  origin + size <= numbering.total() and any first in 0..numbering.setting_of.size + 1 {
    numbering.start(numbering.strength, first) == origin
  }
}

// The vector's first bit is for the number `origin`. The forbidden combinations only have to be
// marked along with the first group, and then this returns how many there are.
pub fn record(
  edit closed: Bits,
  origin: Size,
  camera: Camera,
  selection: Selection,
  group: Group,
  is_first: Bool,
) -> Size? {
  proved require selection.is_of(camera) and is_stretch(selection.numbering, origin, closed.size)
  claim is_recorded(old closed, closed, origin, camera, selection, group, is_first)
  claim if is_first {
    result is some(count) and is_forbidden_count(count, camera, selection, closed.size)
  } else {
    result is none
  }

  forbidden: Size = match selection.numbering.strength {
    1 => {
      spec before = closed
      record_choices(edit closed, origin, group)
      proof choices_are_recorded(before, closed, origin, camera, selection, group)
      proof no_choice_is_forbidden(camera, selection)
      0
    }
    2 => record_pairs(edit closed, origin, camera, selection, group)
    else => record_blocks(edit closed, origin, camera, selection, group, is_first)
  }

  if is_first { forbidden } else { none }
}

fn record_choices(edit closed: Bits, origin: Size, group: Group) {
  claim closed.size == old closed.size and every at in 0..closed.size {
    closed.is_set(at) == ((old closed).is_set(at) or group.has_pair(origin + at, origin + at))
  }

  end = origin + closed.size
  for index in origin / 64..end.ceil_div(64) {
    invariant every at in 0..closed.size {
      closed.is_set(at)
        == ((old closed).is_set(at)
          or (origin + at < index * 64 and group.has_pair(origin + at, origin + at)))
    }

    used = group.used_choices(index) & low_bits(end - index * 64)
    bits.set_window(edit closed.edit_words(), index * 64 - origin, used)
  }
}

// At strength 2 the strips are the answer, so only one is kept at a time.
fn record_pairs(
  edit closed: Bits,
  origin: Size,
  camera: Camera,
  selection: Selection,
  group: Group,
) -> Size {
  proved require selection.numbering.strength == 2
  proved require selection.is_of(camera) and is_stretch(selection.numbering, origin, closed.size)
  claim is_recorded(old closed, closed, origin, camera, selection, group, is_first: true)
  claim is_forbidden_count(result, camera, selection, closed.size)

  numbering = selection.numbering
  spec triangle = Triangle {
    numbering,
    flags: forbidden_flags(camera, selection),
    limit: numbering.choice_count(),
    low: 0,
    high: numbering.total(),
  }

  proof strip_is_counted(triangle, 0, triangle.limit, triangle.limit)
  var forbidden = 0
  for index in 0..pairs.strip_count(selection) {
    invariant closed.size < numbering.total() or forbidden == triangle.before(index, 0)
    invariant every at in 0..closed.size {
      if numbering.column_of(origin + at) < index * 64 {
        is_marked(
          (old closed).is_set(at),
          closed.is_set(at),
          verdict_on(camera, selection, group, origin + at),
          true,
        )
      } else {
        closed.is_set(at) == (old closed).is_set(at)
      }
    }

    strip = Strip.new(camera, selection, group, index)
    prove every row in 0..triangle.limit {
      every k in 0..64 {
        bit_at(strip.forbidden, strip.first_row, row, k) == triangle.counts(row, index * 64 + k)
      }
    } by {
      row_has(numbering, row)
      tile_lies_between(triangle, 0, triangle.limit)
      if index * 64 + k < numbering.first_of[row] {
        pair_is_in_strip(
          camera,
          selection,
          group,
          strip,
          index,
          numbering.start(2, row) + index * 64 + k,
        )
      }
    }

    forbidden += record_strip(edit closed, origin, numbering, strip, index, proof_only(triangle))
    prove every at in 0..closed.size {
      is_in_strip(numbering, strip, index, origin + at)
        == (numbering.column_of(origin + at) / 64 == index
          and verdict_on(camera, selection, group, origin + at) is not :untried)
    } by {
      pair_is_in_strip(camera, selection, group, strip, index, origin + at)
    }
  }

  prove every at in 0..closed.size {
    0 <= numbering.column_of(origin + at) < pairs.strip_count(selection) * 64
  } by {
    pair_of(numbering, numbering.choice_count(), origin + at)
  }

  proof triangle_is_counted(triangle, pairs.strip_count(selection), triangle.limit)
  forbidden
}

inline fn record_strip(
  edit closed: Bits,
  origin: Size,
  numbering: Numbering,
  strip: Strip,
  index: Size,
  triangle: ProofOnly<Triangle>,
) -> Size {
  proved require triangle.numbering == numbering
    and triangle.is_valid()
    and triangle.limit == numbering.choice_count()
  proved require every row in 0..triangle.limit {
    every k in 0..64 {
      bit_at(strip.forbidden, strip.first_row, row, k) == triangle.counts(row, index * 64 + k)
    }
  }

  proved require numbering.strength == 2 and is_stretch(numbering, origin, closed.size)
  proved require strip.fits(numbering, index)
  claim closed.size == old closed.size and every at in 0..closed.size {
    closed.is_set(at)
      == ((old closed).is_set(at) or is_in_strip(numbering, strip, index, origin + at))
  }

  claim closed.size < numbering.total()
    or result == triangle.before(index + 1, 0) - triangle.before(index, 0)

  proof strip_starts_late(triangle, strip, index)
  proof strip_is_counted(triangle, index, max(strip.first_row, triangle.limit), triangle.limit)
  proof tile_lies_between(triangle, 0, triangle.limit)
  proof starts_rise(numbering, 2)
  prove every at in 0..closed.size {
    numbering.start(2, numbering.row_of(origin + at))
      <= origin + at
      < numbering.start(2, numbering.row_of(origin + at) + 1)
  }

  var forbidden = 0
  for row in strip.first_row..numbering.choice_count() {
    invariant closed.size < numbering.total()
      or forbidden == triangle.before(index, row) - triangle.before(index, 0)
    invariant every at in 0..closed.size {
      closed.is_set(at)
        == ((old closed).is_set(at)
          or (numbering.row_of(origin + at) < row
            and is_in_strip(numbering, strip, index, origin + at)))
    }

    proof row_has(numbering, row)
    start = numbering.below[2][row]
    pattern = strip.forbidden[row - strip.first_row] | strip.met[row - strip.first_row]
    prove every k in 0..64 {
      if has_bit(pattern, k) { index * 64 + k < numbering.first_of[row] }
    }

    prove every at in 0..closed.size {
      has_bit(pattern, origin + at - start - index * 64)
        == (numbering.row_of(origin + at) == row
          and is_in_strip(numbering, strip, index, origin + at))
    }

    prove start >= origin or numbering.start(2, row + 1) <= origin
    proof row_is_counted(triangle, index, row, strip.forbidden[row - strip.first_row])
    prove pattern == 0 or numbering.first_of[row] > 0
    prove pattern != 0 or strip.forbidden[row - strip.first_row] == 0
    if pattern != 0 and origin <= start < origin + closed.size {
      forbidden += strip.forbidden[row - strip.first_row].count_ones()
      bits.set_window(edit closed.edit_words(), start - origin + index * 64, pattern)
    }
  }

  forbidden
}

fn record_blocks(
  edit closed: Bits,
  origin: Size,
  camera: Camera,
  selection: Selection,
  group: Group,
  is_first: Bool,
) -> Size {
  require selection.numbering.strength >= 3

  proved require selection.is_of(camera) and is_stretch(selection.numbering, origin, closed.size)
  claim is_recorded(old closed, closed, origin, camera, selection, group, is_first)
  claim if is_first { is_forbidden_count(result, camera, selection, closed.size) }

  numbering = selection.numbering
  strips = parallel.filled_by(pairs.strip_count(selection), index => {
    Strip.new(camera, selection, group, index)
  })

  prove every index, strip in strips { strip.is_of(camera, selection, group, index) }
  first_forbidden_row = if is_first { find_forbidden_row(strips) } else { none }
  proof starts_rise(numbering, numbering.strength)
  limit = numbering.below[numbering.strength].partition_point(start => start < origin + closed.size)
  prove limit <= numbering.choice_count()
    and origin + closed.size <= numbering.start(numbering.strength, limit)
  anything = List.filled(limit.ceil_div(64), Partners { forbidden: 0, met: u64.max_value() })
  spec job = Job { numbering, strips, group, partners: anything, size: numbering.strength }
  spec end = numbering.start(numbering.strength, limit)
  prove every number in 0..end {
    job.verdict(number) == verdict_on(camera, selection, group, number) and job.lets_through(number)
  } by {
    strips_give_verdict(camera, selection, job, limit, number)
  }

  prove every number in 0..end {
    if is_first and first_forbidden_row is none { job.verdict(number) is not :forbidden }
  }

  prove job.is_ready(limit)

  // A part has to narrow the tests down again, so there are only enough to keep the cores busy.
  edit words = closed.edit_words()
  spec before = words
  part_size = max(words.size.isqrt(), 1) * 32
  var counts = List<Size>.filled(words.size.ceil_div(part_size), 0)
  parallel.each_index(counts.size, index => {
    invariant first_forbidden_row is none
      or counts[..index].sum()
        == in_part(job.flags(), min(index * part_size, words.size), -origin, end)
    invariant are_marked_before(
      before,
      words,
      job,
      first_forbidden_row is not none,
      -origin,
      end,
      index * part_size,
    )

    spec earlier = words
    edit part = words.chunk_up_to(index, part_size)
    spec part_before = part
    base = -origin - index * part_size * 64
    var marker = Marker { numbering, strips, first_forbidden_row, members: Members.new(group) }
    prove marker.job(group, anything, numbering.strength) == job
    marker.mark(edit part, group, anything, numbering.strength, limit, base)
    spec counts_before = counts
    counts[index] = marker.forbidden
    prove counts[..index + 1] == counts_before[..index] + [marker.forbidden]
    proof flags_join(
      job.flags(),
      origin,
      end,
      origin + index * part_size * 64,
      origin + (index * part_size + part.size) * 64,
    )
    spec part_after = part
    proof part_is_marked(
      before,
      earlier,
      words,
      part_before,
      part_after,
      job,
      first_forbidden_row is not none,
      -origin,
      end,
      index * part_size,
    )
  })

  prove are_marked(before, closed.words, job, first_forbidden_row is not none, -origin, end)
  prove every number in 0..end {
    is_flagged(job.flags(), number) == is_flagged(forbidden_flags(camera, selection), number)
  }

  proof flags_shift(job.flags(), forbidden_flags(camera, selection), 0, 0, end)
  proof flags_are_alike(job.flags(), 0, end)
  if first_forbidden_row is none { 0 } else { counts.sum() }
}

// The first choice that's the later one of a forbidden pair.
fn find_forbidden_row(strips: [Strip]) -> Choice? {
  claim has_no_pair_before(strips, result)

  var first: Choice? = none
  for strip in strips {
    row = strip.forbidden.find_where(word => word != 0) else continue
    first = min(strip.first_row + row, first else strip.first_row + row)
  }

  first
}

// The group's tests share some later choices, which add up to `base`. This marks each way to add
// `size` more from below the limit.
fn Marker.mark(
  edit self,
  edit words: [u64],
  group: Group,
  partners: [Partners],
  size: Size,
  limit: Choice,
  base: Int,
) {
  proved require @is_ready() and @job(group, partners, size).is_ready(limit)
  spec job = (old self).job(group, partners, size)
  spec is_first = (old @first_forbidden_row) is not none
  claim are_marked(old words, words, job, is_first, base, job.numbering.start(size, limit))
  claim if is_first {
    @forbidden
      == old @forbidden + in_part(job.flags(), words.size, base, job.numbering.start(size, limit))
  }

  has_forbidden =
    @first_forbidden_row is some(row) and (limit > row or partners.any(word => word.forbidden != 0))
  prove every number in 0..job.numbering.start(size, limit) {
    if is_first and not has_forbidden { job.verdict(number) is not :forbidden }
  } by {
    combination_is_below(job.numbering, size, limit, number)
  }

  prove every number in 0..job.numbering.start(size, limit) {
    if group.squares == 0 { job.verdict(number) is not :tried }
  }

  proof starts_rise(job.numbering, size)
  proof run_is_alike(job.flags(), words.size, base, 0, job.numbering.start(size, limit))
  if group.squares == 0 and not has_forbidden { return }

  numbering = @numbering
  starts = numbering.below[size]
  var narrowed = List<Partners>()
  for choice in starts[1..].partition_point(end => end <= max(-base, 0))..limit {
    invariant are_marked(old words, words, job, is_first, base, numbering.start(size, choice))
    invariant if is_first {
      @forbidden
        == old @forbidden + in_part(job.flags(), words.size, base, numbering.start(size, choice))
    }

    (start, end) = (base + starts[choice], base + starts[choice + 1])
    if start >= words.size * 64 { break }
    prove starts[choice] <= starts[choice + 1] <= numbering.start(size, limit)
    prove every number in starts[choice]..starts[choice + 1] {
      (job.verdict(number) is not :tried or group.has_pair(choice, choice))
        and (job.verdict(number) is :forbidden or not is_forbidden_partner(partners, choice))
    } by {
      last_choice_decides(job, choice, number)
    }

    proof run_is_alike(job.flags(), words.size, base, starts[choice], starts[choice + 1])
    if not has_forbidden and not group.has(choice) { continue }
    if (partners[choice / 64].forbidden >> (choice % 64)) & 1 == 1 {
      (from, to) = (max(start, 0), min(end, words.size * 64))
      _ = bits.set_range(edit words, from, to)
      @forbidden += to - from
      continue
    }

    first = numbering.first_of[choice]
    narrow(partners, @strips, choice, first, edit narrowed)
    spec before = words
    proof run_of(numbering, size, choice)
    if size == 3 {
      @members.restart(choice)
      spec block = @block(group, narrowed, first)
      @mark_block(edit words, group, narrowed, first, start)
      prove every number in 0..numbering.start(2, first) {
        closes(
          @strips,
          group,
          narrowed,
          choice,
          numbering.row_of(number),
          numbering.column_of(number),
        ) == (job.verdict(starts[choice] + number) is not :untried)
      } by {
        block_gives_verdict(job, narrowed, limit, choice, number)
      }

      prove every number in 0..numbering.start(2, first) {
        is_flagged(job.flags(), starts[choice] + number) == is_flagged(block.flags(), number)
      } by {
        block_gives_verdict(job, narrowed, limit, choice, number)
        prove is_flagged(block.flags(), number)
          == forbids(job.strips, narrowed, numbering.row_of(number), numbering.column_of(number))
        prove starts[choice] + number < job.flags().size
      }

      proof run_is_counted(
        job.flags(),
        block.flags(),
        words.size,
        base,
        starts[choice],
        numbering.start(2, first),
      )
      proof block_is_marked(old words, before, words, job, narrowed, is_first, base, choice)
    } else {
      subgroup = group.having(choice, first, edit @members)
      spec inner = Job { ..job, group: subgroup, partners: narrowed, size: size - 1 }
      prove every number in 0..numbering.start(size - 1, first) {
        inner.verdict(number) == job.verdict(starts[choice] + number) and inner.lets_through(number)
      } by {
        inner_job_gives_verdict(job, inner, limit, choice, number)
      }

      @mark(edit words, subgroup, narrowed, size - 1, first, start)
      proof starts_rise(numbering, size - 1)

      // Without this step, the next takes a long search.
      prove starts[choice + 1] <= job.flags().size
        and numbering.start(size - 1, first) <= inner.flags().size
      proof run_is_counted(
        job.flags(),
        inner.flags(),
        words.size,
        base,
        starts[choice],
        numbering.start(size - 1, first),
      )
      proof run_is_marked(old words, before, words, job, inner, is_first, base, choice)
    }
  }
}

// Works out what the shared choices say about those below the limit, once there's one more.
inline fn narrow(
  partners: [Partners],
  strips: [Strip],
  choice: Choice,
  limit: Choice,
  edit narrowed: List<Partners>,
) {
  proved require limit <= choice
  claim are_narrowed(narrowed, partners, strips, choice, limit)

  narrowed.clear()
  for index, strip in strips[..limit.ceil_div(64)] {
    invariant narrowed.size == index
      and are_narrowed(narrowed, partners, strips, choice, min(index * 64, limit))

    narrowed.push(Partners {
      forbidden: partners[index].forbidden | strip.forbidden[choice - strip.first_row],
      met: partners[index].met & strip.met[choice - strip.first_row],
    })
  }
}

// Marks the block that has the rows below the limit, for the members of the group.
simd fn Marker.mark_block(
  edit self,
  edit words: [u64],
  group: Group,
  partners: [Partners],
  limit: Choice,
  base: Int,
) {
  proved require @members.are_in(group) and @block(group, partners, limit).is_ready()
  spec block = (old self).block(group, partners, limit)
  claim block.is_closed(old words, words, base, partners.size, 0)
  claim @forbidden
    == old @forbidden + in_part(block.flags(), words.size, base, block.numbering.start(2, limit))

  numbering = @numbering
  strips = @strips
  starts = numbering.below[2]
  spec triangle = Triangle {
    numbering,
    flags: block.flags(),
    limit,
    low: max(-base, 0),
    high: words.size * 64 - base,
  }

  proof strip_is_counted(triangle, 0, limit, limit)
  var count = 0
  for index, columns in partners {
    invariant @members.are_in(group) and @members.choice == block.choice
    invariant block.is_closed(old words, words, base, index, 0)
    invariant count == triangle.before(index, 0)

    strip = strips[index]
    proof strip_begins(block, old words, words, base, index)
    proof strip_starts_late(triangle, strip, index)
    proof strip_is_counted(triangle, index, max(strip.first_row, limit.ceil_div(32) * 32), limit)
    for half in strip.first_row / 32..limit.ceil_div(32) {
      invariant @members.are_in(group) and @members.choice == block.choice
      invariant block.is_closed(old words, words, base, index, half * 32)
      invariant count == triangle.before(index, half * 32)

      row = half * 32
      end = min(row + 32, limit)
      spec before = words
      if base + starts[end] <= 0 or base + starts[row] >= words.size * 64 {
        proof tile_adds_nothing(triangle, index, row, end)
        proof tile_is_outside(block, old words, words, base, index, row, end)
        continue
      }

      rows = partners[row / 64]
      tried = tried_pairs(strip, index, row, rows, columns, group, edit @members)
      forbidden = forbidden_pairs(strip, row, end, rows, columns)
      closed = tile.rows_of_either(forbidden, tried)
      prove every r in 0..32 {
        every k in 0..64 {
          has_bit(forbidden[r / 8][r % 8], k) == triangle.has(row + r, index * 64 + k)
        }
      } by {
        if row + r < end {
          row_has(numbering, row + r)
          tile_lies_between(triangle, 0, limit)
          prove strip.fits(numbering, index) and (row + r) / 64 == row / 64
        }
      }

      count += count_in_part(
        forbidden,
        starts,
        row,
        end,
        index,
        base,
        words.size * 64,
        proof_only(triangle),
      )
      prove every r in row..end {
        every k in 0..64 {
          has_bit(closed[r - row], k)
            == (index * 64 + k < numbering.first_of[r]
              and closes(strips, group, partners, block.choice, r, index * 64 + k))
        }
      } by {
        prove strip.fits(numbering, index) and r / 64 == row / 64
      }

      write_tile(edit words, numbering, closed, row, end, index, base)
      proof tile_is_closed(block, old words, before, words, closed, base, index, row, end)
    }

    proof strip_ends(
      block,
      old words,
      words,
      base,
      index,
      max(strip.first_row, limit.ceil_div(32) * 32),
    )
  }

  proof triangle_is_counted(triangle, partners.size, limit)
  @forbidden += count
}

// Counts those of a tile's pairs that are in a part, which has `size` bits.
inline fn count_in_part(
  found: Tile,
  starts: [Size],
  row: Choice,
  end: Choice,
  index: Size,
  base: Int,
  size: Int,
  triangle: ProofOnly<Triangle>,
) -> Size {
  proved require triangle.is_valid()
    and starts == triangle.numbering.below[2]
    and row <= end
    and end == min(row + 32, triangle.limit)
  proved require triangle.low == max(-base, 0) and triangle.high == size - base
  proved require every r in 0..32 {
    every k in 0..64 {
      has_bit(found[r / 8][r % 8], k) == triangle.has(row + r, index * 64 + k)
    }
  }

  claim result == triangle.before(index, row + 32) - triangle.before(index, row)

  var rows = tile.rows_of(found)
  proof tile_lies_between(triangle, row, end)
  if base + starts[row] < 0 or base + starts[end] > size {
    for r in 0..end - row {
      invariant every other in 0..32 {
        every k in 0..64 {
          has_bit(rows[other], k)
            == if other < r {
              triangle.counts(row + other, index * 64 + k)
            } else {
              triangle.has(row + other, index * 64 + k)
            }
        }
      }

      at = base + starts[row + r] + index * 64
      rows[r] &= low_bits(max(size - at, 0)) & ~low_bits(max(-at, 0))
    }
  }

  var count = 0
  for r in 0..32 {
    // This lets the compiler drop the overflow guard.
    invariant 0 <= count <= 64 * r
    invariant count == triangle.before(index, row + r) - triangle.before(index, row)

    proof row_is_counted(triangle, index, row + r, rows[r])
    count += rows[r].count_ones()
  }

  count
}

// These two give the tile whose rows start at `row`. `rows` and `columns` are their partners.
inline fn tried_pairs(
  strip: Strip,
  index: Size,
  row: Choice,
  rows: Partners,
  columns: Partners,
  group: Group,
  edit members: Members,
) -> Tile {
  proved require members.are_in(group) and row % 32 == 0
  claim members.are_in(group) and members.choice == old members.choice
  claim every r in 0..32 {
    every k in 0..64 {
      has_bit(result[r / 8][r % 8], k)
        == (bit_at(strip.met, strip.first_row, row + r, k)
          and has_bit(rows.met, row % 64 + r)
          and has_bit(columns.met, k)
          and group.have_met(members.choice, row + r, index * 64 + k))
    }
  }

  wanted =
    tile.keep(tile.load(strip.met, row - strip.first_row), half_of(rows.met, row), columns.met)
  var missing = tile.rows_of(wanted), tried = wanted
  tile.clear_tried(edit missing, group, edit members, row, index)
  for i in 0..4 {
    for k in 0..8 { tried[i][k] &= ~missing[i * 8 + k] }
  }

  prove every r in 0..32 { tried[r / 8][r % 8] == wanted[r / 8][r % 8] & ~missing[r] }
  prove every r in 0..32 {
    every k in 0..64 {
      has_bit(wanted[r / 8][r % 8], k)
        == (bit_at(strip.met, strip.first_row, row + r, k)
          and has_bit(rows.met, row % 64 + r)
          and has_bit(columns.met, k))
    }
  }

  prove every r in 0..32 {
    every k in 0..64 {
      has_bit(tried[r / 8][r % 8], k)
        == (has_bit(wanted[r / 8][r % 8], k) and not has_bit(missing[r], k))
    }
  }

  tried
}

inline fn forbidden_pairs(
  strip: Strip,
  row: Choice,
  end: Choice,
  rows: Partners,
  columns: Partners,
) -> Tile {
  proved require row % 32 == 0 and row <= end
  claim every r in 0..32 {
    every k in 0..64 {
      has_bit(result[r / 8][r % 8], k)
        == (row + r < end
          and bit_at(strip.valid, strip.first_row, row + r, k)
          and (bit_at(strip.forbidden, strip.first_row, row + r, k)
            or has_bit(rows.forbidden, row % 64 + r)
            or has_bit(columns.forbidden, k)))
    }
  }

  in_block = u32(low_bits(end - row))
  valid = tile.keep(tile.load(strip.valid, row - strip.first_row), in_block, u64.max_value())
  whole_rows = tile.keep(valid, half_of(rows.forbidden, row), u64.max_value())
  direct = tile.load(strip.forbidden, row - strip.first_row)
  var forbidden = direct
  for i in 0..4 {
    for k in 0..8 {
      forbidden[i][k] = ((direct[i][k] | columns.forbidden) & valid[i][k]) | whole_rows[i][k]
    }
  }

  prove every r in 0..32 {
    forbidden[r / 8][r % 8]
      == ((direct[r / 8][r % 8] | columns.forbidden) & valid[r / 8][r % 8])
        | whole_rows[r / 8][r % 8]
  }

  forbidden
}

// The bits of the 32 rows that start at this one.
inline fn half_of(word: u64, row: Choice) -> u32 {
  claim every r in 0..32 { has_bit(result, r) == has_bit(word, row % 64 + r) } by bits

  u32.wrap(word >> (row % 64))
}

// Sets the bits of a tile's pairs, in the block that starts at `base`.
inline fn write_tile(
  edit words: [u64],
  numbering: Numbering,
  closed: [u64; 32],
  row: Choice,
  end: Choice,
  index: Size,
  base: Int,
) {
  proved require numbering.strength >= 2 and row <= end <= min(row + 32, numbering.choice_count())
  proved require every r in row..end {
    every k in 0..64 {
      if has_bit(closed[r - row], k) { index * 64 + k < numbering.first_of[r] }
    }
  }

  claim is_written(old words, words, numbering, closed, row, end, index, base)

  proof starts_rise(numbering, 2)
  for i, start in numbering.below[2][row..end] {
    invariant is_written(old words, words, numbering, closed, row, row + i, index, base)

    proof row_has(numbering, row + i)

    bits.set_window(edit words, base + index * 64 + start, closed[i])
  }
}
