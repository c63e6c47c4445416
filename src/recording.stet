// Sets the bit of every combination that's forbidden, or that a group of tests has tried.
//
// A *block* is the combinations that share all but their first two choices. Its numbers are
// consecutive, and form a triangle with a row for each second choice and a column for each first.
// The tests are narrowed down one shared choice at a time, to those that reach the block. It's then
// filled a tile at a time. Most tiles are full long before the tests run out.
import parallel
import ./bits { Bits, low_bits }
import ./camera { Camera }
import ./group { Group, Members }
import ./numbering { Choice, Numbering }
import ./pairs { Strip }
import ./selection { Selection }
import ./tile

// What the shared choices say about 64 earlier ones.
data Partners {
  forbidden: u64,  // with any of them
  met: u64,        // each of them, in some test
}

// Marks one part of the vector. Its bits are counted from the part's first, so a block that begins
// in the part before has a negative start.
type Marker {
  numbering: read Numbering,
  strips: [Strip],
  first_forbidden_row: Choice?,  // none if it has no forbidden pairs to look for
  members: Members,
  forbidden: Size = 0,  // how many it has met
}

// The vector's first bit is for the number `origin`. The forbidden combinations only have to be
// marked along with the first group, and then this returns how many there are.
pub fn record(
  edit closed: Bits,
  origin: Size,
  camera: Camera,
  selection: Selection,
  group: Group,
  is_first: Bool,
) -> Size? {
  proved require selection.is_of(camera)

  forbidden: Size = match selection.numbering.strength {
    1 => {
      record_choices(edit closed, origin, group)
      0
    }
    2 => record_pairs(edit closed, origin, camera, selection, group)
    else => record_blocks(edit closed, origin, camera, selection, group, is_first)
  }

  if is_first { forbidden } else { none }
}

fn record_choices(edit closed: Bits, origin: Size, group: Group) {
  end = origin + closed.size
  for index in origin / 64..end.ceil_div(64) {
    used = group.used_choices(index) & low_bits(end - index * 64)
    bits.set_window(edit closed.edit_words(), index * 64 - origin, used)
  }
}

// At strength 2 the strips are the answer, so only one is kept at a time.
fn record_pairs(
  edit closed: Bits,
  origin: Size,
  camera: Camera,
  selection: Selection,
  group: Group,
) -> Size {
  proved require selection.is_of(camera)

  starts = selection.numbering.below[2]
  var forbidden = 0
  for index in 0..pairs.strip_count(selection) {
    strip = Strip.new(camera, selection, group, index)
    for row, start in starts[strip.first_row..] {
      pattern = strip.forbidden[row] | strip.met[row]
      if pattern != 0 and origin <= start < origin + closed.size {
        forbidden += strip.forbidden[row].count_ones()
        bits.set_window(edit closed.edit_words(), start - origin + index * 64, pattern)
      }
    }
  }

  forbidden
}

fn record_blocks(
  edit closed: Bits,
  origin: Size,
  camera: Camera,
  selection: Selection,
  group: Group,
  is_first: Bool,
) -> Size {
  proved require selection.is_of(camera)

  numbering = selection.numbering
  strips = parallel.filled_by(pairs.strip_count(selection), index => {
    Strip.new(camera, selection, group, index)
  })

  forbidden_rows = strips.filter_map(strip => {
    strip.forbidden.find_where(word => word != 0).map(row => Choice(strip.first_row + row))
  })

  first_forbidden_row = if is_first { forbidden_rows.min() } else { none }
  limit = numbering.below[numbering.strength].partition_point(start => start < origin + closed.size)
  anything = List.filled(limit.ceil_div(64), Partners { forbidden: 0, met: u64.max_value() })

  // A part has to narrow the tests down again, so there are only enough to keep the cores busy.
  edit words = closed.edit_words()
  part_size = max(words.size.isqrt(), 1) * 32
  var counts = List<Size>.filled(words.size.ceil_div(part_size), 0)
  parallel.each_index(counts.size, index => {
    edit part = words.chunk_up_to(index, part_size)
    base = -origin - index * part_size * 64
    var marker = Marker { numbering, strips, first_forbidden_row, members: Members.new(group) }
    marker.mark(edit part, group, anything, numbering.strength, limit, base)
    counts[index] = marker.forbidden
  })

  counts.sum()
}

// The group's tests share some later choices, which add up to `base`. This marks each way to add
// `size` more from below the limit.
fn Marker.mark(
  edit self,
  edit words: [u64],
  group: Group,
  partners: [Partners],
  size: Size,
  limit: Choice,
  base: Int,
) {
  has_forbidden =
    @first_forbidden_row is some(row) and (limit > row or partners.any(word => word.forbidden != 0))
  if group.squares == 0 and not has_forbidden { return }

  numbering = @numbering
  starts = numbering.below[size]
  var narrowed = List<Partners>()
  for choice in starts[1..].partition_point(end => end <= max(-base, 0))..limit {
    (start, end) = (base + starts[choice], base + starts[choice + 1])
    if start >= words.size * 64 { break }
    if not has_forbidden and not group.has(choice) { continue }
    if (partners[choice / 64].forbidden >> (choice % 64)) & 1 == 1 {
      (from, to) = (max(start, 0), min(end, words.size * 64))
      _ = bits.set_range(edit words, from, to)
      @forbidden += to - from
      continue
    }

    first = numbering.first_of[choice]
    narrowed.clear()
    for index, strip in @strips[..first.ceil_div(64)] {
      narrowed.push(Partners {
        forbidden: partners[index].forbidden | strip.forbidden[choice - strip.first_row],
        met: partners[index].met & strip.met[choice - strip.first_row],
      })
    }

    if size == 3 {
      @members.restart(choice)
      @mark_block(edit words, group, narrowed, first, start)
    } else {
      subgroup = group.having(choice, first, edit @members)
      @mark(edit words, subgroup, narrowed, size - 1, first, start)
    }
  }
}

// Marks the block that has the rows below the limit, for the members of the group.
simd fn Marker.mark_block(
  edit self,
  edit words: [u64],
  group: Group,
  partners: [Partners],
  limit: Choice,
  base: Int,
) {
  proved require @members.are_in(group)

  numbering = @numbering
  strips = @strips
  starts = numbering.below[2]
  var missing = [u64(0); 32], closed = [u64(0); 32], forbidden_counts = [0; 8]
  for index, columns in partners {
    invariant @members.are_in(group)

    strip = strips[index]
    for row in strip.first_row..limit by 32 {
      invariant @members.are_in(group)

      end = min(row + 32, limit)
      if base + starts[end] <= 0 or base + starts[row] >= words.size * 64 { continue }

      rows = partners[row / 64]
      in_block = u32(low_bits(end - row))
      wanted = tile.keep(
        tile.load(strip.met, row - strip.first_row),
        u32.wrap(rows.met >> (row % 64)),
        columns.met,
      )
      for i in 0..4 {
        for k in 0..8 { missing[i * 8 + k] = wanted[i][k] }
      }

      tile.clear_tried(edit missing, group, edit @members, row, index)

      valid = tile.keep(tile.load(strip.valid, row - strip.first_row), in_block, u64.max_value())
      whole_rows = tile.keep(valid, u32.wrap(rows.forbidden >> (row % 64)), u64.max_value())
      var forbidden = tile.load(strip.forbidden, row - strip.first_row)
      for i in 0..4 {
        for k in 0..8 {
          forbidden[i][k] = ((forbidden[i][k] | columns.forbidden) & valid[i][k]) | whole_rows[i][k]
        }

        for k in 0..8 {
          closed[i * 8 + k] = forbidden[i][k] | (wanted[i][k] & ~missing[i * 8 + k])
        }
      }

      // A tile that lies in two parts is counted by the first.
      if base + starts[row] >= 0 {
        for i in 0..4 {
          for k in 0..8 { forbidden_counts[k] += forbidden[i][k].count_ones() }
        }
      }

      for i, start in starts[row..end] {
        bits.set_window(edit words, base + index * 64 + start, closed[i])
      }
    }
  }

  @forbidden += forbidden_counts.sum()
}
