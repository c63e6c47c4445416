// Sets the bit of every combination that's forbidden, or that a group of tests has tried.
//
// A *block* is the combinations that share all but their first two choices. Its numbers are
// consecutive, and form a triangle with a row for each second choice and a column for each first.
// The tests are narrowed down one shared choice at a time, to those that reach the block. It's then
// filled a tile at a time. Most tiles are full long before the tests run out.
import parallel
import ./bits { Bits, low_bits }
import ./camera { Camera }
import ./group { Group, Members }
import ./numbering { Choice, Numbering }
import ./pairs { Strip }
import ./selection { Selection }
import ./tile

// What the shared choices say about 64 earlier ones.
data Partners {
  forbidden: u64,  // with any of them
  met: u64,        // each of them, in some test
}

// Marks one part of the vector. Places in it are counted from the part's start, so a block that
// begins in the part before has a negative one.
type Marker {
  numbering: read Numbering,
  strips: [Strip],
  first_forbidden_row: Choice,
  members: Members,
  forbidden: Size = 0,  // how many it has met
}

// The vector's first bit is for the number `origin`. Returns how many of its bits are forbidden.
pub fn record(
  edit closed: Bits,
  origin: Size,
  camera: Camera,
  selection: Selection,
  group: Group,
) -> Size {
  numbering = selection.numbering
  if numbering.strength == 1 {
    end = origin + closed.size
    for index in origin / 64..end.ceil_div(64) {
      used = group.used_choices(index) & low_bits(end - index * 64)
      bits.set_window(edit closed.edit_words(), index * 64 - origin, used)
    }

    return 0
  }

  if numbering.strength == 2 {
    return record_pairs(edit closed, origin, camera, selection, group)
  }

  strips = parallel.filled_by(pairs.strip_count(selection), index => {
    Strip.new(camera, selection, group, index)
  })

  first_forbidden_row = strips
      .filter_map(
        strip => strip.forbidden.find_where(word => word != 0).map(row => strip.first_row + row)
      )
      .min()
    else numbering.choice_count()
  limit = numbering.below[numbering.strength].partition_point(start => start < origin + closed.size)
  anything = List.filled(limit.ceil_div(64), Partners { forbidden: 0, met: u64.max_value() })

  // A part has to narrow the tests down again, so there are only enough to keep the cores busy.
  edit words = closed.edit_words()
  part_size = max(words.size.isqrt() * 32, 16)
  var counts = List<Size>.filled(words.size.ceil_div(part_size), 0)
  parallel.each_index(counts.size, index => {
    var marker = Marker { numbering, strips, first_forbidden_row, members: Members.new(group) }
    base = -origin - index * part_size * 64
    marker.mark(
      edit words.chunk_up_to(index, part_size),
      group,
      anything,
      numbering.strength,
      limit,
      base,
    )
    counts[index] = marker.forbidden
  })

  counts.sum()
}

// At strength 2 the strips are the answer, so only one is kept at a time.
fn record_pairs(
  edit closed: Bits,
  origin: Size,
  camera: Camera,
  selection: Selection,
  group: Group,
) -> Size {
  starts = selection.numbering.below[2]
  var forbidden = 0
  for index in 0..pairs.strip_count(selection) {
    strip = Strip.new(camera, selection, group, index)
    for row, start in starts[strip.first_row..] {
      if not (origin <= start < origin + closed.size) { continue }
      forbidden += strip.forbidden[row].count_ones()
      bits.set_window(
        edit closed.edit_words(),
        start - origin + index * 64,
        strip.forbidden[row] | strip.met[row],
      )
    }
  }

  forbidden
}

// The group's tests share some later choices, which add up to `base`. This marks each way to add
// `size` more from below the limit.
fn Marker.mark(
  edit self,
  edit words: [u64],
  group: Group,
  partners: [Partners],
  size: Size,
  limit: Choice,
  base: Int,
) {
  has_forbidden = limit > @first_forbidden_row or partners.any(word => word.forbidden != 0)
  if group.squares == 0 and not has_forbidden { return }

  numbering = @numbering
  starts = numbering.below[size]
  var narrowed = List<Partners>()
  for choice in starts[1..].partition_point(end => end <= max(-base, 0))..limit {
    (start, end) = (base + starts[choice], base + starts[choice + 1])
    if start >= words.size * 64 { break }
    if (partners[choice / 64].forbidden >> (choice % 64)) & 1 == 1 {
      (from, to) = (max(start, 0), min(end, words.size * 64))
      _ = bits.set_range(edit words, from, to)
      @forbidden += to - from
      continue
    }

    first = numbering.first_of[choice]
    narrowed.clear()
    for index, strip in @strips[..first.ceil_div(64)] {
      narrowed.push(Partners {
        forbidden: partners[index].forbidden | strip.forbidden[choice - strip.first_row],
        met: partners[index].met & strip.met[choice - strip.first_row],
      })
    }

    if size == 3 {
      @members.restart(choice)
      @mark_block(edit words, group, narrowed, first, start)
    } else {
      subgroup = group.having(choice, first, edit @members)
      @mark(edit words, subgroup, narrowed, size - 1, first, start)
    }
  }
}

// Marks the block that has the rows below the limit, for the members of the group.
simd fn Marker.mark_block(
  edit self,
  edit words: [u64],
  group: Group,
  partners: [Partners],
  limit: Choice,
  base: Int,
) {
  numbering = @numbering
  strips = @strips
  starts = numbering.below[2]
  var missing = [u64(0); 32], closed = [u64(0); 32], forbidden_counts = [0; 8]
  for index, columns in partners {
    strip = strips[index]
    for row in strip.first_row..limit by 32 {
      end = min(row + 32, limit)
      if base + starts[end] <= 0 or base + starts[row] >= words.size * 64 { continue }

      rows = partners[row / 64]
      in_block = u32(low_bits(end - row))
      wanted = tile.keep(
        tile.load(strip.met, row - strip.first_row),
        u32.wrap(rows.met >> (row % 64)),
        columns.met,
      )
      for i in 0..4 {
        for k in 0..8 { missing[i * 8 + k] = wanted[i][k] }
      }

      tile.clear_tried(edit missing, group, edit @members, row, index)

      valid = tile.keep(tile.load(strip.valid, row - strip.first_row), in_block, u64.max_value())
      whole_rows = tile.keep(valid, u32.wrap(rows.forbidden >> (row % 64)), u64.max_value())
      var forbidden = tile.load(strip.forbidden, row - strip.first_row)
      for i in 0..4 {
        for k in 0..8 {
          forbidden[i][k] = ((forbidden[i][k] | columns.forbidden) & valid[i][k]) | whole_rows[i][k]
        }

        for k in 0..8 {
          closed[i * 8 + k] = forbidden[i][k] | (wanted[i][k] & ~missing[i * 8 + k])
        }
      }

      // A tile that lies in two parts is counted by the first.
      if base + starts[row] >= 0 {
        for i in 0..4 {
          for k in 0..8 { forbidden_counts[k] += forbidden[i][k].count_ones() }
        }
      }

      for i, start in starts[row..end] {
        bits.set_window(edit words, base + index * 64 + start, closed[i])
      }
    }
  }

  @forbidden += forbidden_counts.sum()
}
