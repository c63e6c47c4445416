// A group of tests as a matrix of bits, which is kept both by test and by choice.
import masks
import ./log { Bundle }
import ./numbering { Choice }
import ./selection { Selection }

// A *plane* has a word for each test, which says which of 64 choices it has. It's padded with empty
// tests to a whole number of *squares*, of 64 tests each.
pub type Group {
  pub readonly squares: Size,  // in each plane
  planes: List<u8>,            // These are bytes, so that a vector's mask can be loaded from one.
  columns: List<u64>,          // for each choice, a bit for each test, padded to whole vectors
}

type Square = [[u64; 8]; 8]

// The different tests in these bundles, with only the selection's choices, each in its place.
pub simd fn Group.new(bundles: [Bundle], selection: Selection) -> Group {
  width = selection.choice_at.size.ceil_div(64)
  var planes = List.filled(width * bundles.size * 512, u8(0))
  var words = List.filled(width * 64, u64(0))
  for square, bundle in bundles {
    words.fill(0)
    for column in bundle {
      if selection.place_of[column.choice] is some(place) { words[place] = column.tests }
    }

    for plane in 0..width {
      edit rows = words[plane * 64..][..64]
      edit bytes = planes[(plane * bundles.size + square) * 512..][..512]
      transpose(edit rows)
      for k in 0..64 { bytes.store_le64(k * 8, rows[k]) }
    }
  }

  gather(planes, bundles.size, width, without_repeats(planes, width, bundles.size * 512))
}

// Returns the offset of each test that doesn't repeat an earlier one. It may miss a few repeats,
// which only costs time.
fn without_repeats(planes: [u8], width: Size, plane_size: Size) -> List<u32> {
  hash_bits = u64(plane_size / 8).bit_width() + 2
  var latest = List.filled(1 << hash_bits, u32(0)), offsets = List<u32>()
  for offset in 0..plane_size by 8 {
    var hash: u64 = 0, difference: u64 = 0
    for plane in 0..width {
      word = planes.load_le64(plane * plane_size + offset)
      hash = (hash.rotate_left(29) ^ word) *% 0x9e37_79b9_7f4a_7c15
    }

    other = replace(edit latest[Int(hash >> (64 - hash_bits))], u32(offset))
    for at in 0..planes.size by plane_size {
      difference |= planes.load_le64(at + offset) ^ planes.load_le64(at + other)
    }

    if offset == 0 or difference != 0 { offsets.push(u32(offset)) }
  }

  offsets
}

// Makes a group of the tests at these offsets, from the first `width` planes.
simd fn gather(from: [u8], from_squares: Size, width: Size, offsets: [u32]) -> Group {
  squares = offsets.size.ceil_div(64)
  column_size = squares.round_up(8)
  var columns = List.filled(width * 64 * column_size, u64(0))
  var planes = List.filled(width * squares * 512, u8(0)), words = [u64(0); 64]
  for plane in 0..width {
    source = from[plane * from_squares * 512..][..from_squares * 512]
    for square in 0..squares {
      words.fill(0)
      for k, offset in offsets[square * 64..].first_items(64) {
        words[k] = source.load_le64(offset)
      }

      edit bytes = planes[(plane * squares + square) * 512..][..512]
      for k in 0..64 { bytes.store_le64(k * 8, words[k]) }
      transpose(edit words)
      for k in 0..64 { columns[(plane * 64 + k) * column_size + square] = words[k] }
    }
  }

  Group { squares, planes, columns }
}

// Moves bit j of word i to bit i of word j.
inline fn transpose(edit words: [u64]) {
  require words.size == 64

  var square: Square = [[0; 8]; 8]
  for row in 0..8 {
    for k in 0..8 { square[row][k] = words[row * 8 + k] }
  }

  swap_between_rows(edit square, 4, 0x0000_0000_ffff_ffff)
  swap_between_rows(edit square, 2, 0x0000_ffff_0000_ffff)
  swap_between_rows(edit square, 1, 0x00ff_00ff_00ff_00ff)
  for row in 0..8 {
    var lanes = swap_between_lanes(square[row], 4, 0x0f0f_0f0f_0f0f_0f0f)
    lanes = swap_between_lanes(lanes, 2, 0x3333_3333_3333_3333)
    lanes = swap_between_lanes(lanes, 1, 0x5555_5555_5555_5555)
    for k in 0..8 { words[row * 8 + k] = lanes[k] }
  }
}

type Distance = Int where 1 <= it <= 4

inline fn swap_between_rows(edit square: Square, distance: Distance, low_halves: u64) {
  for row in 0..8 {
    if row & distance == 0 {
      for k in 0..8 {
        moved = ((square[row][k] >> (8 * distance)) ^ square[row | distance][k]) & low_halves
        square[row][k] ^= moved <<% (8 * distance)
        square[row | distance][k] ^= moved
      }
    }
  }
}

inline fn swap_between_lanes(lanes: [u64; 8], distance: Distance, low_halves: u64) -> [u64; 8] {
  var other = [u64(0); 8], swapped = [u64(0); 8]
  for k in 0..8 { other[k] = lanes[k ^ distance] }
  for k in 0..8 {
    as_first = (lanes[k] & low_halves) | ((other[k] <<% distance) & ~low_halves)
    as_second = (lanes[k] & ~low_halves) | ((other[k] >> distance) & low_halves)
    swapped[k] = if k & distance == 0 { as_first } else { as_second }
  }

  swapped
}

// The words for the choices from `64 * index` on. A test's *offset* is where its word starts.
pub inline fn Group.plane(self, index: Size) -> [u8] {
  @planes[index * @squares * 512..][..@squares * 512]
}

inline fn Group.column(self, choice: Choice) -> [u64] {
  size = @squares.round_up(8)
  @columns[choice * size..][..size]
}

pub fn Group.has(self, choice: Choice) -> Bool { @column(choice).any(tests => tests != 0) }

// Whether any test has all three choices.
pub inline fn Group.any_has(self, a: Choice, b: Choice, c: Choice) -> Bool {
  (first, second, third) = (@column(a), @column(b), @column(c))
  var found = [u64(0); 8], at = 0
  while at + 8 <= first.size {
    for k in 0..8 { found[k] |= first[at + k] & second[at + k] & third[at + k] }
    at += 8
  }

  var lanes: u8 = 0
  for k in 0..8 {
    lanes |= if found[k] != 0 { u8(1) << k } else { 0 }
  }

  lanes != 0
}

// Which of a plane's choices any test has.
pub fn Group.used_choices(self, index: Size) -> u64 {
  plane = @plane(index)
  var used: u64 = 0
  for offset in 0..plane.size by 8 { used |= plane.load_le64(offset) }
  used
}

// The tests that have a choice, with at least their choices below the limit.
pub fn Group.having(self, choice: Choice, limit: Choice, edit members: Members) -> Group {
  members.restart(choice)
  members.find(self, @squares * 64)
  gather(@planes, @squares, limit.ceil_div(64), members.found())
}

// The tests of a group that have one choice. They're found on demand, since the first few hundred
// are often enough.
pub type Members {
  pub readonly choice: Choice = 0,
  next_square: Size = 0,
  count: Size = 0,
  offsets: List<u32>,
}

// Makes room for this group, or any part of it.
pub fn Members.new(group: Group) -> Members {
  Members { offsets: List.filled(group.squares * 64 + 8, 0) }
}

pub fn Members.restart(edit self, choice: Choice) {
  (@choice, @next_square, @count) = (choice, 0, 0)
}

pub inline fn Members.found(self) -> [u32] { @offsets[..@count] }

// Goes on until it has found as many as are wanted, or there are no more.
pub simd fn Members.find(edit self, group: Group, wanted: Size) {
  column = group.column(@choice)
  var count = @count, square = @next_square
  while count < wanted and square < group.squares {
    var tests = column[square], at = count
    first = u32(square * 512)
    count += tests.count_ones()

    // Writing eight at a time, needed or not, saves most of the mispredicted branches.
    while at < count {
      edit next = @offsets[at..at + 8]
      for k in 0..8 {
        next[k] = first | u32(tests.trailing_zeros() * 8)
        tests = masks.clear_first_set_bit(tests)
      }

      at += 8
    }

    square += 1
  }

  (@count, @next_square) = (count, square)
}
