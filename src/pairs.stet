// Which pairs of choices are forbidden, and which ones met in a group of tests.
import ./bits { low_bits }
import ./camera { Camera }
import ./group { Group, Members }
import ./numbering { Choice }
import ./selection { Selection }

// The pairs whose first choice is one of 64. Each list has a word for each second choice from
// `first_row` on, and is padded with zeros, so that 32 rows can be read from any of them.
pub data Strip {
  first_row: Choice,  // a multiple of 32
  valid: List<u64>,   // The first choice belongs to an earlier setting.
  forbidden: List<u64>,
  met: List<u64>,
}

// How many strips it takes to hold every pair.
pub fn strip_count(selection: Selection) -> Size {
  (selection.numbering.first_of.last() else 0).ceil_div(64)
}

// The strip for the first choices from `64 * index` on.
pub fn Strip.new(camera: Camera, selection: Selection, group: Group, index: Size) -> Strip {
  first_of = selection.numbering.first_of
  first_row = first_of.partition_point(first => first <= index * 64) / 32 * 32
  zeros = List.filled(first_of.size - first_row + 32, u64(0))
  var strip = Strip { first_row, valid: zeros, forbidden: zeros, met: zeros }

  plane = group.plane(index)
  used = group.used_choices(index)
  var members = Members.new(group)
  for row in first_row..first_of.size {
    valid = low_bits(max(first_of[row] - index * 64, 0))
    var forbidden: u64 = 0
    for rival in camera.rivals[selection.choice_at[row]] {
      place = selection.place_of[rival] else continue
      if place / 64 == index { forbidden |= u64(1) << (place % 64) }
    }

    members.restart(row)
    strip.valid[row - first_row] = valid
    strip.forbidden[row - first_row] = valid & forbidden
    strip.met[row - first_row] = find_choices(group, edit members, plane, valid & used & ~forbidden)
  }

  strip
}

// Returns those of the wanted choices that any of the members has.
fn find_choices(group: Group, edit members: Members, plane: [u8], wanted: u64) -> u64 {
  var missing = wanted, done = 0
  while missing != 0 {
    members.find(group, done + 32)
    if members.found().size == done { break }
    for offset in members.found()[done..] { missing &= ~plane.load_le64(offset) }
    done = members.found().size
  }

  wanted & ~missing
}
