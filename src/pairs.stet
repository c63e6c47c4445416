// Which pairs of choices are forbidden, and which ones met in a group of tests.
import ./bits { each_bit, low_bits }
import ./camera { Camera }
import ./group { Group, Members }
import ./numbering { Choice }
import ./selection { Selection }

// The pairs whose first choice is one of 64. Each list has a word for each second choice from
// `first_row` on, and is padded with zeros, so that 32 rows can be read from any of them.
pub data Strip {
  first_row: Choice,
  valid: List<u64>,  // The first choice belongs to an earlier setting.
  forbidden: List<u64>,
  met: List<u64>,
} where first_row % 32 == 0

// How many strips it takes to hold every pair.
pub fn strip_count(selection: Selection) -> Size {
  (selection.numbering.first_of.last() else 0).ceil_div(64)
}

// The strip for the first choices from `64 * index` on.
pub fn Strip.new(camera: Camera, selection: Selection, group: Group, index: Size) -> Strip {
  first_of = selection.numbering.first_of
  first_row = first_of.partition_point(first => first <= index * 64) / 32 * 32
  zeros = List.filled(first_of.size - first_row + 32, u64(0))
  var strip = Strip { first_row, valid: zeros, forbidden: zeros, met: zeros }

  for row, first in first_of[first_row..] {
    strip.valid[row] = low_bits(max(first - index * 64, 0))
  }

  for column, choice in selection.choice_at[index * 64..].first_items(64) {
    for rival in camera.rivals[choice] {
      row = selection.place_of[rival] else continue
      if row > index * 64 + column { strip.forbidden[row - first_row] |= u64(1) << column }
    }
  }

  // If a setting has thousands of values, few of the tests have anything in one strip.
  plane = group.plane(index)
  var tests = 0
  for offset in 0..plane.size by 8 { tests += Int(plane.load_le64(offset) != 0) }
  if tests <= 128 {
    strip.meet_by_test(group, plane, first_of.size)
  } else {
    strip.meet_by_row(group, index, first_of.size)
  }

  strip
}

fn Strip.meet_by_test(edit self, group: Group, plane: [u8], row_end: Choice) {
  for offset in 0..plane.size by 8 {
    columns = plane.load_le64(offset)
    if columns == 0 { continue }
    for index in @first_row / 64..row_end.ceil_div(64) {
      each_bit(group.plane(index).load_le64(offset), bit => {
        row = index * 64 + bit - @first_row
        if row >= 0 { @met[row] |= columns & @valid[row] }
      })
    }
  }
}

fn Strip.meet_by_row(edit self, group: Group, index: Size, row_end: Choice) {
  used = group.used_choices(index)
  var members = Members.new(group)
  for row in 0..row_end - @first_row {
    members.restart(@first_row + row)
    wanted = @valid[row] & used & ~@forbidden[row]
    @met[row] = find_choices(group, edit members, group.plane(index), wanted)
  }
}

// Returns those of the wanted choices that any of the members has.
fn find_choices(group: Group, edit members: Members, plane: [u8], wanted: u64) -> u64 {
  proved require members.are_in(group)

  var missing = wanted, done = 0
  while missing != 0 {
    invariant members.are_in(group)

    members.find(group, done + 32)
    if members.found().size == done { break }
    for offset in members.found()[done..] { missing &= ~plane.load_le64(offset) }
    done = members.found().size
  }

  wanted & ~missing
}
