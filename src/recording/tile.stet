// A tile is a bit for each pair of 32 choices, its rows, with 64 earlier ones, its columns. It fits
// in vector registers, where a test is added to it in a few instructions.

part proofs/tile

import masks
import ../basics/numbering { Choice }
import ./matrix { Matrix, Holders, word_at }

const tests_between_checks = 128  // of how many pairs are still missing

pub type Tile = [[u64; 8]; 4]

type HalfTile = [[u32; 16]; 2]  // 32 of the columns

// Some tests, and the planes that have a tile's rows and its columns.
data Tests {
  offsets: [u32],
  row_words: [u8],
  column_words: [u8],
  half: Size,  // the byte of a word where the rows start
} where row_words.size == column_words.size, half <= 4

// Reads 32 rows.
pub inline fn load(words: [u64], at: Size) -> Tile {
  claim at + 32 <= words.size and every r in 0..32 { result[r / 8][r % 8] == words[at + r] }

  rows = words[at..at + 32]
  var tile: Tile = [[0; 8]; 4]
  for i in 0..4 {
    for k in 0..8 { tile[i][k] = rows[i * 8 + k] }
  }

  tile
}

// Clears all but these rows and columns.
pub inline fn keep(tile: Tile, rows: u32, columns: u64) -> Tile {
  claim every r in 0..32 {
    result[r / 8][r % 8] == if has_bit(rows, r) { tile[r / 8][r % 8] & columns } else { 0 }
  } by bits

  var kept: Tile = [[0; 8]; 4]
  for i in 0..4 {
    eight = u8.wrap(rows >> (i * 8))
    for k in 0..8 {
      kept[i][k] = if (eight >> k) & 1 == 1 { tile[i][k] & columns } else { 0 }
    }
  }

  kept
}

pub inline fn rows_of(tile: Tile) -> [u64; 32] {
  claim every r in 0..32 { result[r] == tile[r / 8][r % 8] } by bits

  var rows = [u64(0); 32]
  for i in 0..4 {
    for k in 0..8 { rows[i * 8 + k] = tile[i][k] }
  }

  rows
}

pub inline fn rows_of_either(one: Tile, other: Tile) -> [u64; 32] {
  claim every r in 0..32 { result[r] == one[r / 8][r % 8] | other[r / 8][r % 8] } by bits

  var rows = [u64(0); 32]
  for i in 0..4 {
    for k in 0..8 { rows[i * 8 + k] = one[i][k] | other[i][k] }
  }

  rows
}

// Clears each of the missing pairs that one of the holders has. The tile's rows start at `row`, and
// its columns at `64 * strip`.
pub simd fn clear_tried(
  edit missing: [u64; 32],
  matrix: Matrix,
  edit holders: Holders,
  row: Choice,
  strip: Size,
) {
  proved require holders.are_in(matrix) and row % 32 == 0
  claim holders.are_in(matrix) and holders.choice == old holders.choice
  claim every r in 0..32 {
    every k in 0..64 {
      has_bit(missing[r], k)
        == (has_bit((old missing)[r], k)
          and not matrix.have_met(holders.choice, row + r, strip * 64 + k))
    }
  }

  row_words = matrix.plane(row / 64)
  column_words = matrix.plane(strip)[..row_words.size]
  half = row / 32 % 2 * 4

  // With 16 rows in a vector, both a test's rows and its columns are used straight from memory.
  var (low, high) = halves_of(missing)
  var done = 0, has_stragglers = false
  loop {
    invariant holders.are_in(matrix) and holders.choice == old holders.choice

    // The tile has what the first `done` holders have.
    invariant 0 <= done <= holders.found().size
      and are_added(low, high, missing, matrix, holders.found()[..done], row, strip)

    spec added = holders.found()[..done]
    if holders.found().size < done + 2 * tests_between_checks {
      holders.find(matrix, done + 2 * tests_between_checks)
    }

    is_last = holders.found().size < done + 2 * tests_between_checks
    end = if is_last { holders.found().size } else { done + tests_between_checks }

    // A tile on the triangle's diagonal has no high columns, and its last may have few rows.
    tests = Tests { offsets: holders.found()[done..end], row_words, column_words, half }
    spec low_before = low
    spec high_before = high
    match (is_full(low[1], high[1]), is_full(high[0], high[1])) {
      (true, true) => add_tests<1, 1>(edit low, edit high, tests)
      (true, false) => add_tests<1, 2>(edit low, edit high, tests)
      (false, true) => add_tests<2, 1>(edit low, edit high, tests)
      (false, false) => add_tests<2, 2>(edit low, edit high, tests)
    }

    proof tests_are_added(
      low_before, high_before, low, high, missing, matrix, added, tests, row, strip,
    )
    proof holders_have_met(low, high, missing, matrix, holders, end, row, strip)
    if is_last { break }
    done = end

    // The last few pairs are the rare ones, and it's quicker to look for each by itself.
    count = count_missing(low, high)
    if count * (matrix.squares / 8 + 8) <= 2 * done {
      has_stragglers = count > 0
      break
    }
  }

  missing = missing_from(low, high)
  if has_stragglers {
    clear_stragglers(edit missing, matrix, holders.choice, row, strip * 64)
  }
}

// These two convert between the pairs that are missing and those that aren't.
inline fn halves_of(missing: [u64; 32]) -> (HalfTile, HalfTile) {
  claim every r in 0..32 {
    every k in 0..64 { has_pair(result.0, result.1, r, k) != has_bit(missing[r], k) }
  } by bits

  var low = [[u32(0); 16]; 2], high = [[u32(0); 16]; 2]
  for i in 0..2 {
    for k in 0..16 { low[i][k] = ~u32.wrap(missing[i * 16 + k]) }
    for k in 0..16 { high[i][k] = ~u32.wrap(missing[i * 16 + k] >> 32) }
  }

  (low, high)
}

inline fn missing_from(low: HalfTile, high: HalfTile) -> [u64; 32] {
  claim every r in 0..32 {
    every k in 0..64 { has_bit(result[r], k) != has_pair(low, high, r, k) }
  } by bits

  var missing = [u64(0); 32]
  for i in 0..2 {
    for k in 0..16 {
      missing[i * 16 + k] = ~(u64(low[i][k]) | (u64(high[i][k]) << 32))
    }
  }

  missing
}

inline fn count_missing(low: HalfTile, high: HalfTile) -> Int {
  claim result > 0 or every r in 0..32 {
    every k in 0..64 { has_pair(low, high, r, k) }
  }

  var count = 0
  for k in 0..16 {
    invariant count >= 0
      and (count > 0 or every lane in 0..k {
        low[0][lane] & low[1][lane] & high[0][lane] & high[1][lane] == u32.max_value()
      })

    count += (~low[0][k]).count_ones()
      + (~low[1][k]).count_ones()
      + (~high[0][k]).count_ones()
      + (~high[1][k]).count_ones()
  }

  count
}

// Adds the tests to n halves of the rows, and m halves of the columns.
inline fn add_tests<n, m>(edit low: HalfTile, edit high: HalfTile, tests: Tests) {
  proved require 1 <= n <= 2 and 1 <= m <= 2 and tests.are_aligned() and tests.half is 0 | 4
  proved require (n == 2 or are_full(low[1], high[1])) and (m == 2 or are_full(high[0], high[1]))
  claim have_added(low, high, old low, old high, tests, tests.offsets.size)

  for offset in tests.offsets {
    right = tests.column_words.load_le32(Int(offset) + 4)
    left = tests.column_words.load_le32(offset)
    proof halves_are_loaded(tests.column_words, offset)
    spec low_before = low
    spec high_before = high
    for i in 0..n {
      invariant every r in 0..32 {
        every k in 0..64 {
          has_pair(low, high, r, k)
            == (has_pair(low_before, high_before, r, k)
              or (r < 16 * i and k < 32 * m and tests.has_pair(offset, r, k)))
        }
      }

      rows = tests.row_words.load_le16(Int(offset) + tests.half + 2 * i)
      proof quarter_is_loaded(tests.row_words, offset, tests.half + 2 * i)
      add_columns(edit low[i], rows, left)
      if m == 2 { add_columns(edit high[i], rows, right) }
    }
  }
}

inline fn add_columns(edit lanes: [u32; 16], rows: u16, columns: u32) {
  claim every r in 0..16 {
    every k in 0..32 {
      has_bit(lanes[r], k)
        == (has_bit((old lanes)[r], k) or (has_bit(rows, r) and has_bit(columns, k)))
    }
  } by bits

  for k in 0..16 {
    lanes[k] = if (rows >> k) & 1 == 1 { lanes[k] | columns } else { lanes[k] }
  }
}

inline fn is_full(one: [u32; 16], other: [u32; 16]) -> Bool {
  claim if result { are_full(one, other) } by bits

  masks.bitmask_x16(k => one[k] & other[k] != u32.max_value()) == 0
}

inline fn clear_stragglers(
  edit missing: [u64; 32],
  matrix: Matrix,
  shared_choice: Choice,
  first_row: Choice,
  first_column: Choice,
) {
  claim every r in 0..32 {
    every k in 0..64 {
      has_bit(missing[r], k)
        == (has_bit((old missing)[r], k)
          and not matrix.have_met(shared_choice, first_row + r, first_column + k))
    }
  }

  var rows = u64(masks.bitmask_x32(k => missing[k] != 0))
  while rows != 0 {
    invariant every r in 0..32 {
      every k in 0..64 {
        has_bit(missing[r], k)
          == (has_bit((old missing)[r], k)
            and (has_bit(rows, r)
              or not matrix.have_met(shared_choice, first_row + r, first_column + k)))
      }
    }

    row = masks.first_set_bit(rows)
    rows = masks.clear_first_set_bit(rows)
    missing[row] = without_met(missing[row], matrix, shared_choice, first_row + row, first_column)
  }
}

inline fn without_met(
  wanted: u64,
  matrix: Matrix,
  shared_choice: Choice,
  row: Choice,
  first_column: Choice,
) -> u64 {
  claim every k in 0..64 {
    has_bit(result, k)
      == (has_bit(wanted, k) and not matrix.have_met(shared_choice, row, first_column + k))
  }

  var missing = wanted, columns = wanted
  while columns != 0 {
    invariant every k in 0..64 {
      if has_bit(columns, k) { has_bit(wanted, k) }
    }

    invariant every k in 0..64 {
      has_bit(missing, k)
        == (has_bit(wanted, k)
          and (has_bit(columns, k) or not matrix.have_met(shared_choice, row, first_column + k)))
    }

    column = masks.first_set_bit(columns)
    columns = masks.clear_first_set_bit(columns)
    missing ^= u64(matrix.any_has(shared_choice, row, first_column + column)) << column
  }

  missing
}
