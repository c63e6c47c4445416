// Which pairs of choices are forbidden, and which ones met in a matrix of tests.
import masks
import ../basics/bits { low_bits }
import ../basics/numbering { Choice, Numbering }
import ../reading/camera { Camera }
import ./matrix { Matrix, Holders, word_at }
import ./selection { Selection }

// The pairs whose first choice is one of 64. Each list has a word for each second choice from
// `first_row` on, and is padded with zeros, so that 32 rows can be read from any of them.
pub data Strip {
  first_row: Choice,
  valid: List<u64>,  // The first choice belongs to an earlier setting.
  forbidden: List<u64>,
  met: List<u64>,
} where first_row % 32 == 0

// The bit for a row and a column, in one of a strip's lists.
pub spec fn bit_at(words: [u64], first_row: Int, row: Int, k: Int) -> Bool {
  0 <= row - first_row < words.size and has_bit(words[row - first_row], k)
}

// It has room for every pair whose first choice is one of these 64, and has bits for nothing else.
pub spec fn Strip.fits(self, numbering: Numbering, index: Int) -> Bool {
  every row, first in numbering.first_of {
    every k in 0..64 {
      bit_at(@valid, @first_row, row, k) == (index * 64 + k < first)
        and (index * 64 + k < first
          or not (bit_at(@forbidden, @first_row, row, k) or bit_at(@met, @first_row, row, k)))
    }
  }
}

pub spec fn Strip.has_forbidden_pairs(
  self,
  camera: Camera,
  selection: Selection,
  index: Int,
) -> Bool {
  every row, first in selection.numbering.first_of {
    every k in 0..64 {
      bit_at(@forbidden, @first_row, row, k)
        == (index * 64 + k < first and selection.forbids(camera, index * 64 + k, row))
    }
  }
}

// Of the allowed pairs in the rows below the end, it has just those that met.
pub spec fn Strip.has_met_pairs(self, matrix: Matrix, index: Int, row_end: Int) -> Bool {
  every row in 0..row_end {
    every k in 0..64 {
      if bit_at(@valid, @first_row, row, k) {
        bit_at(@forbidden, @first_row, row, k)
          or bit_at(@met, @first_row, row, k) == matrix.has_pair(index * 64 + k, row)
      } else {
        not bit_at(@met, @first_row, row, k)
      }
    }
  }
}

pub spec fn Strip.is_of(
  self,
  camera: Camera,
  selection: Selection,
  matrix: Matrix,
  index: Int,
) -> Bool {
  @fits(selection.numbering, index)
    and @has_forbidden_pairs(camera, selection, index)
    and @has_met_pairs(matrix, index, selection.choice_at.size)
}

// How many strips it takes to hold every pair.
pub fn strip_count(selection: Selection) -> Size {
  claim every first in selection.numbering.first_of { first <= result * 64 }

  (selection.numbering.first_of.last() else 0).ceil_div(64)
}

// The strip for the first choices from `64 * index` on.
pub fn Strip.new(camera: Camera, selection: Selection, matrix: Matrix, index: Size) -> Strip {
  proved require selection.is_of(camera)
  claim result.is_of(camera, selection, matrix, index)

  first_of = selection.numbering.first_of
  proof numbering.first_choices_rise(selection.numbering)
  first_row = first_of.partition_point(first => first <= index * 64) / 32 * 32
  prove every row in 0..first_row { first_of[row] <= index * 64 }
  zeros = List.filled(first_of.size - first_row + 32, u64(0))
  var strip = Strip { first_row, valid: zeros, forbidden: zeros, met: zeros }

  for row, first in first_of[first_row..] {
    invariant every done in first_row..first_row + row {
      every k in 0..64 {
        bit_at(strip.valid, first_row, done, k) == (index * 64 + k < first_of[done])
      }
    }

    strip.valid[row] = low_bits(max(first - index * 64, 0))
  }

  add_forbidden(edit strip.forbidden, first_row, camera, selection, index)
  proof forbidden_pairs_are_valid(camera, selection)

  // If a setting has thousands of values, few of the tests have anything in one strip.
  plane = matrix.plane(index)
  var tests = 0
  for offset in 0..plane.size by 8 { tests += Int(plane.load_le64(offset) != 0) }
  if tests <= 128 {
    strip.meet_by_test(matrix, index, first_of.size)
  } else {
    strip.meet_by_row(matrix, index, first_of.size)
  }

  strip
}

inline fn add_forbidden(
  edit forbidden: [u64],
  first_row: Choice,
  camera: Camera,
  selection: Selection,
  index: Size,
) {
  proved require every word in forbidden { word == 0 }
  claim every row in 0..selection.choice_at.size {
    every k in 0..64 {
      bit_at(forbidden, first_row, row, k)
        == (index * 64 + k < row and selection.forbids(camera, index * 64 + k, row))
    }
  }

  for column, choice in selection.choice_at[index * 64..].first_items(64) {
    invariant every row in 0..selection.choice_at.size {
      every k in 0..64 {
        bit_at(forbidden, first_row, row, k)
          == (k < column
            and index * 64 + k < row
            and selection.forbids(camera, index * 64 + k, row))
      }
    }

    spec before = forbidden
    for at, rival in camera.rivals[choice] {
      invariant every row, other in selection.choice_at {
        every k in 0..64 {
          bit_at(forbidden, first_row, row, k)
            == (bit_at(before, first_row, row, k)
              or (k == column
                and index * 64 + k < row
                and any i in 0..at { camera.rivals[choice][i] == other }))
        }
      }

      row = selection.place_of[rival] else continue
      if row > index * 64 + column { forbidden[row - first_row] |= u64(1) << column }
    }
  }
}

// Of two places that are a forbidden pair, the first belongs to an earlier setting.
pub proof fn forbidden_pairs_are_valid(camera: Camera, selection: Selection) {
  require selection.is_of(camera)
  claim every row, first in selection.numbering.first_of {
    every column in 0..selection.choice_at.size {
      if selection.forbids(camera, column, row) {
        selection.forbids(camera, row, column)
          and column != row
          and (column < row) == (column < first)
      }
    }
  }
}

fn Strip.meet_by_test(edit self, matrix: Matrix, index: Size, row_end: Choice) {
  proved require every word in @met { word == 0 }
  claim @has_met_pairs(matrix, index, row_end)

  plane = matrix.plane(index)
  for test in 0..matrix.squares * 64 {
    invariant every row in 0..row_end {
      every k in 0..64 {
        bit_at(@met, @first_row, row, k)
          == (bit_at(@valid, @first_row, row, k) and any done in 0..test {
            matrix.holds(done, index * 64 + k) and matrix.holds(done, row)
          })
      }
    }

    columns = plane.load_le64(test * 8)
    prove columns == word_at(plane, test)
    prove every k in 0..64 { has_bit(columns, k) == matrix.holds(test, index * 64 + k) }
    if columns == 0 { continue }
    spec before = @met
    for word in @first_row / 64..row_end.ceil_div(64) {
      invariant every row in 0..row_end {
        every k in 0..64 {
          bit_at(@met, @first_row, row, k)
            == (bit_at(before, @first_row, row, k)
              or (row < word * 64
                and matrix.holds(test, row)
                and has_bit(columns, k)
                and bit_at(@valid, @first_row, row, k)))
        }
      }

      rows = matrix.plane(word).load_le64(test * 8)
      prove rows == word_at(matrix.plane(word), test)
      prove every row in word * 64..word * 64 + 64 {
        has_bit(rows, row - word * 64) == matrix.holds(test, row)
      }

      add_to_rows(edit @met, @valid, word * 64 - @first_row, rows, columns)
    }
  }
}

// Adds the valid columns to the word at `start + i`, for each bit i of the rows.
inline fn add_to_rows(edit met: [u64], valid: [u64], start: Int, rows: u64, columns: u64) {
  claim every at: Size {
    every k in 0..64 {
      bit_at(met, 0, at, k)
        == (bit_at(old met, 0, at, k)
          or (has_bit(rows, at - start) and has_bit(columns, k) and bit_at(valid, 0, at, k)))
    }
  }

  var left = rows
  while left != 0 {
    invariant every i in 0..64 {
      if has_bit(left, i) { has_bit(rows, i) }
    }

    invariant every at: Size {
      every k in 0..64 {
        bit_at(met, 0, at, k)
          == (bit_at(old met, 0, at, k)
            or (has_bit(rows, at - start)
              and not has_bit(left, at - start)
              and has_bit(columns, k)
              and bit_at(valid, 0, at, k)))
      }
    }

    row = start + masks.first_set_bit(left)
    left = masks.clear_first_set_bit(left)
    if row >= 0 { met[row] |= columns & valid[row] }
  }
}

fn Strip.meet_by_row(edit self, matrix: Matrix, index: Size, row_end: Choice) {
  claim @has_met_pairs(matrix, index, row_end)

  used = matrix.used_choices(index)
  var holders = Holders.new(matrix)
  for row in 0..row_end - @first_row {
    holders.restart(@first_row + row)
    wanted = @valid[row] & used & ~@forbidden[row]
    @met[row] = find_choices(matrix, edit holders, index, wanted)
  }
}

// Returns those of the wanted choices, from `64 * index` on, that any of the holders has.
fn find_choices(matrix: Matrix, edit holders: Holders, index: Size, wanted: u64) -> u64 {
  proved require holders.are_in(matrix)
  claim every k in 0..64 {
    has_bit(result, k)
      == (has_bit(wanted, k) and matrix.has_pair(index * 64 + k, old holders.choice))
  }

  plane = matrix.plane(index)
  var missing = wanted, done = 0
  while missing != 0 {
    invariant 0 <= done <= holders.found().size
      and are_missing(missing, wanted, matrix, holders.found(), done, index)

    holders.find(matrix, done + 32)
    found = holders.found()
    if found.size == done { break }
    for at in done..found.size {
      invariant are_missing(missing, wanted, matrix, found, at, index)

      choices = plane.load_le64(found[at])
      prove found[at] % 8 == 0 and found[at] / 8 < matrix.squares * 64
      prove choices == word_at(plane, found[at] / 8)
      prove every k in 0..64 {
        has_bit(missing & ~choices, k)
          == (has_bit(missing, k) and not matrix.holds(found[at] / 8, index * 64 + k))
      }

      missing &= ~choices
    }

    done = found.size
  }

  wanted & ~missing
}

// They're the wanted choices that none of the first `count` tests has.
spec fn are_missing(
  missing: u64,
  wanted: u64,
  matrix: Matrix,
  offsets: [u32],
  count: Int,
  index: Int,
) -> Bool {
  count <= offsets.size and every k in 0..64 {
    has_bit(missing, k)
      == (has_bit(wanted, k)
        and every i in 0..count { not matrix.holds(offsets[i] / 8, index * 64 + k) })
  }
}
