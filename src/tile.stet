// A tile is a bit for each pair of 32 choices, its rows, with 64 earlier ones, its columns. It fits
// in vector registers, where a test is added to it in a few instructions.
import masks
import ./group { Group, Members }
import ./numbering { Choice }

const tests_between_checks = 128  // of how many pairs are still missing

pub type Tile = [[u64; 8]; 4]

type HalfTile = [[u32; 16]; 2]  // 32 of the columns

// Some tests, and the planes that have a tile's rows and its columns.
data Tests {
  offsets: [u32],
  row_words: [u8],
  column_words: [u8],
  half: Size,  // the byte of a word where the rows start
} where row_words.size == column_words.size, half <= 4

// Reads 32 rows.
pub inline fn load(words: [u64], at: Size) -> Tile {
  rows = words[at..at + 32]
  var tile: Tile = [[0; 8]; 4]
  for i in 0..4 {
    for k in 0..8 { tile[i][k] = rows[i * 8 + k] }
  }

  tile
}

// Clears all but these rows and columns.
pub inline fn keep(tile: Tile, rows: u32, columns: u64) -> Tile {
  var kept: Tile = [[0; 8]; 4]
  for i in 0..4 {
    eight = u8.wrap(rows >> (i * 8))
    for k in 0..8 {
      kept[i][k] = if (eight >> k) & 1 == 1 { tile[i][k] & columns } else { 0 }
    }
  }

  kept
}

// Clears each of the missing pairs that one of the members has. The tile's rows start at `row`, and
// its columns at `64 * strip`.
pub simd fn clear_tried(
  edit missing: [u64; 32],
  group: Group,
  edit members: Members,
  row: Choice,
  strip: Size,
) {
  proved require members.are_in(group)
  claim members.are_in(group) and members.choice == old members.choice

  row_words = group.plane(row / 64)
  column_words = group.plane(strip)[..row_words.size]
  half = row / 32 % 2 * 4

  // With 16 rows in a vector, both a test's rows and its columns are used straight from memory.
  var low = [[u32(0); 16]; 2], high = [[u32(0); 16]; 2]
  for i in 0..2 {
    for k in 0..16 { low[i][k] = ~u32.wrap(missing[i * 16 + k]) }
    for k in 0..16 { high[i][k] = ~u32.wrap(missing[i * 16 + k] >> 32) }
  }

  var done = 0, has_stragglers = false
  loop {
    invariant members.are_in(group) and members.choice == old members.choice

    if members.found().size < done + 2 * tests_between_checks {
      members.find(group, done + 2 * tests_between_checks)
    }

    is_last = members.found().size < done + 2 * tests_between_checks
    end = if is_last { members.found().size } else { done + tests_between_checks }

    // A tile on the triangle's diagonal has no high columns, and its last may have few rows.
    tests = Tests { offsets: members.found()[done..end], row_words, column_words, half }
    match (is_full(low[1], high[1]), is_full(high[0], high[1])) {
      (true, true) => add_tests<1, 1>(edit low, edit high, tests)
      (true, false) => add_tests<1, 2>(edit low, edit high, tests)
      (false, true) => add_tests<2, 1>(edit low, edit high, tests)
      (false, false) => add_tests<2, 2>(edit low, edit high, tests)
    }

    if is_last { break }
    done = end

    // The last few pairs are the rare ones, and it's quicker to look for each by itself.
    var count = 0
    for k in 0..16 {
      count += (~low[0][k]).count_ones()
        + (~low[1][k]).count_ones()
        + (~high[0][k]).count_ones()
        + (~high[1][k]).count_ones()
    }

    if count * (group.squares / 8 + 8) <= 2 * done {
      has_stragglers = count > 0
      break
    }
  }

  for i in 0..2 {
    for k in 0..16 {
      missing[i * 16 + k] = ~(u64(low[i][k]) | (u64(high[i][k]) << 32))
    }
  }

  if has_stragglers {
    clear_stragglers(edit missing, group, members.choice, row, strip * 64)
  }
}

// Adds the tests to n halves of the rows, and m halves of the columns.
inline fn add_tests<n, m>(edit low: HalfTile, edit high: HalfTile, tests: Tests) {
  for offset in tests.offsets {
    right = tests.column_words.load_le32(Int(offset) + 4)
    left = tests.column_words.load_le32(offset)
    for i in 0..n {
      rows = tests.row_words.load_le16(Int(offset) + tests.half + 2 * i)
      for k in 0..16 {
        low[i][k] = if (rows >> k) & 1 == 1 { low[i][k] | left } else { low[i][k] }
      }

      if m == 2 {
        for k in 0..16 {
          high[i][k] = if (rows >> k) & 1 == 1 { high[i][k] | right } else { high[i][k] }
        }
      }
    }
  }
}

inline fn is_full(one: [u32; 16], other: [u32; 16]) -> Bool {
  masks.bitmask_x16(k => one[k] & other[k] != u32.max_value()) == 0
}

inline fn clear_stragglers(
  edit missing: [u64; 32],
  group: Group,
  shared_choice: Choice,
  first_row: Choice,
  first_column: Choice,
) {
  var rows = u64(masks.bitmask_x32(k => missing[k] != 0))
  while rows != 0 {
    row = masks.first_set_bit(rows)
    rows = masks.clear_first_set_bit(rows)
    var columns = missing[row]
    while columns != 0 {
      column = masks.first_set_bit(columns)
      columns = masks.clear_first_set_bit(columns)
      has_met = group.any_has(shared_choice, first_row + row, first_column + column)
      missing[row] ^= u64(has_met) << column
    }
  }
}
