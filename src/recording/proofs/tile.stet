part of tile

spec fn has_pair(low: HalfTile, high: HalfTile, r: Int, k: Int) -> Bool {
  0 <= r < 32
    and if k < 32 { has_bit(low[r / 16][r % 16], k) } else { has_bit(high[r / 16][r % 16], k - 32) }
}

spec fn are_full(one: [u32; 16], other: [u32; 16]) -> Bool {
  every r in 0..16 {
    every k in 0..32 { has_bit(one[r], k) and has_bit(other[r], k) }
  }
}

spec fn Tests.are_aligned(self) -> Bool {
  every offset in @offsets { offset % 8 == 0 and offset + 8 <= @row_words.size }
}

// Whether the test at this offset has both a row and a column.
spec fn Tests.has_pair(self, offset: Int, r: Int, k: Int) -> Bool {
  has_bit(word_at(@row_words, offset / 8), @half * 8 + r)
    and has_bit(word_at(@column_words, offset / 8), k)
}

// The tile has gained just the pairs of the first `count` tests.
spec fn have_added(
  low: HalfTile,
  high: HalfTile,
  low_before: HalfTile,
  high_before: HalfTile,
  tests: Tests,
  count: Int,
) -> Bool {
  0 <= count <= tests.offsets.size and every r in 0..32 {
    every k in 0..64 {
      has_pair(low, high, r, k)
        == (has_pair(low_before, high_before, r, k)
          or any i in 0..count { tests.has_pair(tests.offsets[i], r, k) })
    }
  }
}

spec fn any_has(matrix: Matrix, offsets: [u32], a: Int, b: Int) -> Bool {
  any offset in offsets { matrix.holds(offset / 8, a) and matrix.holds(offset / 8, b) }
}

// The tile has the pairs that weren't missing, and those of the matrix's tests at these offsets.
spec fn are_added(
  low: HalfTile,
  high: HalfTile,
  missing: [u64; 32],
  matrix: Matrix,
  offsets: [u32],
  row: Int,
  strip: Int,
) -> Bool {
  every r in 0..32 {
    every k in 0..64 {
      has_pair(low, high, r, k)
        == (not has_bit(missing[r], k) or any_has(matrix, offsets, row + r, strip * 64 + k))
    }
  }
}

proof fn halves_are_loaded(bytes: [u8], offset: Size) {
  require offset % 8 == 0, offset + 8 <= bytes.size <= 1 << 48
  claim every k in 0..32 {
    has_bit(bytes.load_le32(offset), k) == has_bit(word_at(bytes, offset / 8), k)
  }

  claim every k in 0..32 {
    has_bit(bytes.load_le32(offset + 4), k) == has_bit(word_at(bytes, offset / 8), k + 32)
  }
}

proof fn quarter_is_loaded(bytes: [u8], offset: Size, part: Size) {
  require offset % 8 == 0, part is 0 | 2 | 4 | 6, offset + 8 <= bytes.size <= 1 << 48
  claim every k in 0..16 {
    has_bit(bytes.load_le16(offset + part), k) == has_bit(word_at(bytes, offset / 8), part * 8 + k)
  }

  word = bytes.load_le64(offset)
  prove bytes.load_le16(offset + part) == u16.wrap(word >> (part * 8))
}

proof fn tests_are_added(
  low_before: HalfTile,
  high_before: HalfTile,
  low: HalfTile,
  high: HalfTile,
  missing: [u64; 32],
  matrix: Matrix,
  added: [u32],
  tests: Tests,
  row: Size,
  strip: Size,
) {
  require are_added(low_before, high_before, missing, matrix, added, row, strip)
  require have_added(low, high, low_before, high_before, tests, tests.offsets.size)
  require row % 32 == 0, tests.half == row / 32 % 2 * 4
  require matrix.is_plane(tests.row_words, row / 64), matrix.is_plane(tests.column_words, strip)
  require every offset in tests.offsets { offset / 8 < matrix.squares * 64 }
  claim are_added(low, high, missing, matrix, added + tests.offsets, row, strip)

  prove every r in 0..32 {
    every k in 0..64 {
      every offset in tests.offsets {
        tests.has_pair(offset, r, k)
          == (matrix.holds(offset / 8, row + r) and matrix.holds(offset / 8, strip * 64 + k))
      }
    }
  }

  prove every r in 0..32 {
    every k in 0..64 {
      any_has(matrix, added + tests.offsets, row + r, strip * 64 + k)
        == (any_has(matrix, added, row + r, strip * 64 + k)
          or any_has(matrix, tests.offsets, row + r, strip * 64 + k))
    }
  }
}

// What some of the holders have has met their choice, and all of them have all that has.
proof fn holders_have_met(
  low: HalfTile,
  high: HalfTile,
  missing: [u64; 32],
  matrix: Matrix,
  holders: Holders,
  end: Size,
  row: Size,
  strip: Size,
) {
  require holders.are_in(matrix), end <= holders.found().size
  require are_added(low, high, missing, matrix, holders.found()[..end], row, strip)
  claim every r in 0..32 {
    every k in 0..64 {
      if has_pair(low, high, r, k) {
        not has_bit(missing[r], k) or matrix.have_met(holders.choice, row + r, strip * 64 + k)
      }
    }
  }

  claim if holders.are_all(matrix) and end == holders.found().size {
    every r in 0..32 {
      every k in 0..64 {
        if matrix.have_met(holders.choice, row + r, strip * 64 + k) { has_pair(low, high, r, k) }
      }
    }
  }
}
