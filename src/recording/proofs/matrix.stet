part of matrix

spec fn cell(table: [u64], size: Int, row: Int, at: Int) -> u64 {
  if 0 <= row * size + at < table.size { table[row * size + at] } else { 0 }
}

spec fn words_per_column(squares: Int) -> Int { (squares + 7) / 8 * 8 }

// The columns say the same as the planes.
spec fn are_columns(columns: [u64], planes: [u8], squares: Size) -> Bool {
  every choice: Choice {
    every square in 0..words_per_column(squares) {
      every k in 0..64 {
        has_bit(cell(columns, words_per_column(squares), choice, square), k)
          == holds(planes, squares, square * 64 + k, choice)
      }
    }
  }
}

// The word that a gathered test should have in a plane.
spec fn gathered(from: [u8], from_squares: Int, offsets: [u32], plane: Int, test: Int) -> u64 {
  if 0 <= test < offsets.size {
    plane_word(from, from_squares, plane, offsets[test] / 8)
  } else {
    0
  }
}

// All that comes before this square of this plane is gathered, and the rest is still empty.
spec fn are_planes_gathered(
  planes: [u8],
  from: [u8],
  from_squares: Int,
  offsets: [u32],
  plane: Int,
  square: Int,
) -> Bool {
  squares = offsets.size.ceil_div(64)
  every p: Size {
    every test in 0..squares * 64 {
      plane_word(planes, squares, p, test)
        == if p < plane or (p == plane and test < square * 64) {
          gathered(from, from_squares, offsets, p, test)
        } else {
          0
        }
    }
  }
}

spec fn are_columns_gathered(
  columns: [u64],
  from: [u8],
  from_squares: Int,
  offsets: [u32],
  plane: Int,
  square: Int,
) -> Bool {
  size = words_per_column(offsets.size.ceil_div(64))
  every choice: Choice {
    every at in 0..size {
      every k in 0..64 {
        has_bit(cell(columns, size, choice, at), k)
          == ((choice / 64 < plane or (choice / 64 == plane and at < square))
            and has_bit(
              gathered(from, from_squares, offsets, choice / 64, at * 64 + k),
              choice % 64,
            ))
      }
    }
  }
}

spec fn is_repeat(planes: [u8], squares: Int, width: Int, test: Int, other: Int) -> Bool {
  every plane in 0..width {
    plane_word(planes, squares, plane, test) == plane_word(planes, squares, plane, other)
  }
}

spec fn is_kept(planes: [u8], squares: Int, width: Int, test: Int, offsets: [u32]) -> Bool {
  any offset in offsets { is_repeat(planes, squares, width, test, offset / 8) }
}

spec fn are_offsets(offsets: [u32], squares: Int) -> Bool {
  every offset in offsets { offset % 8 == 0 and offset < squares * 512 }
}

// Whether one of a bundle's tests has the choice at this place.
spec fn has_place(bundle: [Column], selection: Selection, test: Int, place: Int) -> Bool {
  0 <= place < selection.choice_at.size and log.has_choice(bundle, test, selection.choice_at[place])
}

// All that comes before this plane of this square is unpacked.
spec fn is_unpacked(
  planes: [u8],
  bundles: [Bundle],
  selection: Selection,
  square: Int,
  plane: Int,
) -> Bool {
  every p in 0..selection.choice_at.size.ceil_div(64) {
    every test in 0..bundles.size * 64 {
      if test / 64 < square or (test / 64 == square and p < plane) {
        every k in 0..64 {
          has_bit(plane_word(planes, bundles.size, p, test), k)
            == has_place(bundles[test / 64], selection, test % 64, p * 64 + k)
        }
      }
    }
  }
}

spec fn Matrix.is_gathered(
  self,
  from: [u8],
  from_squares: Int,
  width: Int,
  offsets: [u32],
) -> Bool {
  @squares == offsets.size.ceil_div(64) and every test: Size {
    every choice: Choice {
      @holds(test, choice)
        == (test < offsets.size
          and choice < width * 64
          and holds(from, from_squares, offsets[test] / 8, choice))
    }
  }
}

proof fn no_difference(difference: u64, a: u64, b: u64) {
  claim (difference | (a ^ b) == 0) == (difference == 0 and a == b) by bits
}

proof fn one_bit_fewer(word: u64) {
  claim (word.count_ones() == 0) == (word == 0) by bits
  claim word == 0 or masks.clear_first_set_bit(word).count_ones() == word.count_ones() - 1 by bits
}

spec fn holds_all(planes: [u8], squares: Int, test: Int, choices: [Choice]) -> Bool {
  every choice in choices { holds(planes, squares, test, choice) }
}

spec fn any_holds_all(planes: [u8], squares: Int, choices: [Choice]) -> Bool {
  any test in 0..squares * 64 { holds_all(planes, squares, test, choices) }
}

proof fn unpacked_tests_match(
  planes: [u8],
  bundles: [Bundle],
  selection: Selection,
  places: [Choice],
) {
  require is_unpacked(planes, bundles, selection, bundles.size, 0),
    are_below(places, selection.choice_at.size)
  claim any_holds_all(planes, bundles.size, places)
    == log.is_tried(bundles, selection.choices_at(places))

  choices = selection.choices_at(places)
  prove every test in 0..bundles.size * 64 {
    holds_all(planes, bundles.size, test, places)
      == log.has_all(bundles[test / 64], test % 64, choices)
  }

  prove every square, bundle in bundles {
    every k in 0..64 {
      log.has_all(bundle, k, choices) == holds_all(planes, bundles.size, square * 64 + k, places)
    }
  }
}

// Leaving out the tests that repeat others changes nothing about what's been tried.
proof fn repeats_add_nothing(
  matrix: Matrix,
  planes: [u8],
  squares: Int,
  width: Int,
  offsets: [u32],
  places: [Choice],
) {
  require matrix.is_gathered(planes, squares, width, offsets),
    are_offsets(offsets, squares),
    are_below(places, width * 64)
  require every test in 0..squares * 64 { is_kept(planes, squares, width, test, offsets) }
  claim matrix.has_tried(places) == any_holds_all(planes, squares, places)

  gathered_tests_match(matrix, planes, squares, width, offsets, places)

  // A test that was left out has the same words as one that was kept.
  prove every test in 0..squares * 64 {
    if holds_all(planes, squares, test, places) {
      any offset in offsets { holds_all(planes, squares, offset / 8, places) }
    }
  } by {
    prove every offset in offsets {
      if is_repeat(planes, squares, width, test, offset / 8) {
        holds_all(planes, squares, offset / 8, places)
      }
    }
  }
}

proof fn gathered_tests_match(
  matrix: Matrix,
  planes: [u8],
  squares: Int,
  width: Int,
  offsets: [u32],
  places: [Choice],
) {
  require matrix.is_gathered(planes, squares, width, offsets), are_below(places, width * 64)
  claim matrix.has_tried(places)
    == any offset in offsets { holds_all(planes, squares, offset / 8, places) }

  // Each gathered test has what its source has.
  prove every test, offset in offsets {
    matrix.has_all(test, places) == holds_all(planes, squares, offset / 8, places)
  }

  // The padding has nothing.
  prove every test in offsets.size..matrix.squares * 64 { not matrix.has_all(test, places) } by {
    prove not matrix.holds(test, places[0])
  }
}

proof fn holders_are_gathered(
  filtered: Matrix,
  matrix: Matrix,
  holders: Holders,
  width: Int,
  others: [Choice],
) {
  require holders.are_all(matrix), are_below(others, width * 64)
  require filtered.is_gathered(matrix.planes, matrix.squares, width, holders.found())
  claim filtered.has_tried(others) == matrix.has_tried(others + [holders.choice])

  gathered_tests_match(filtered, matrix.planes, matrix.squares, width, holders.found(), others)

  // A test has them all if it's a holder, and has the others.
  prove every test in 0..matrix.squares * 64 {
    matrix.has_all(test, others + [holders.choice])
      == (holds_all(matrix.planes, matrix.squares, test, others)
        and matrix.holds(test, holders.choice))
  } by {
    prove (others + [holders.choice])[others.size] == holders.choice
    prove every i, other in others { (others + [holders.choice])[i] == other }
  }
}

// The offsets in `start..end` are of a square's tests, and each of those is there or is left.
spec fn are_listed(
  offsets: [u32],
  start: Int,
  end: Int,
  square: Int,
  tests: u64,
  left: u64,
) -> Bool {
  0 <= start <= end <= offsets.size
    and (every i in start..end {
      offsets[i] % 8 == 0 and has_bit(tests, offsets[i] / 8 - square * 64)
    })
    and (every k in 0..64 {
      if has_bit(left, k) { has_bit(tests, k) }
    })
    and every k in 0..64 {
      if has_bit(tests, k) and not has_bit(left, k) {
        any i in start..end { offsets[i] / 8 == square * 64 + k }
      }
    }
}
