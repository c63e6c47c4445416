// Some tests as a matrix of bits, which is kept both by test and by choice.

part proofs/matrix

import masks
import ../basics/numbering { Choice }
import ../reading/log { Bundle, Column }
import ./selection { Selection }

// A *plane* has a word for each test, which says which of 64 choices it has. It's padded with empty
// tests to a whole number of *squares*, of 64 tests each.
pub type Matrix {
  pub readonly squares: Size,  // in each plane
  planes: List<u8>,            // These are bytes, so that a vector's mask can be loaded from one.
  columns: List<u64>,          // for each choice, a bit for each test, padded to whole vectors
}
  claim are_columns(@columns, @planes, @squares)

pub spec fn word_at(bytes: [u8], index: Int) -> u64 {
  if 0 <= index and index * 8 + 8 <= bytes.size <= 1 << 48 { bytes.load_le64(index * 8) } else { 0 }
}

spec fn plane_word(planes: [u8], squares: Int, plane: Int, test: Int) -> u64 {
  word_at(planes, plane * squares * 64 + test)
}

spec fn holds(planes: [u8], squares: Int, test: Int, choice: Int) -> Bool {
  0 <= test < squares * 64
    and choice >= 0
    and has_bit(plane_word(planes, squares, choice / 64, test), choice % 64)
}

// Whether a test has a choice.
pub spec fn Matrix.holds(self, test: Int, choice: Int) -> Bool {
  holds(@planes, @squares, test, choice)
}

pub spec fn Matrix.has_all(self, test: Int, choices: [Choice]) -> Bool {
  every choice in choices { @holds(test, choice) }
}

// Whether one test has all of these choices.
pub spec fn Matrix.has_tried(self, choices: [Choice]) -> Bool {
  any test in 0..@squares * 64 { @has_all(test, choices) }
}

pub spec fn are_below(choices: [Choice], limit: Int) -> Bool {
  choices.size > 0 and every choice in choices { choice < limit }
}

// It has tried the same combinations as the logged tests.
pub spec fn Matrix.is_of(self, bundles: [Bundle], selection: Selection) -> Bool {
  every places: List<Choice> {
    if are_below(places, selection.choice_at.size) {
      @has_tried(places) == log.is_tried(bundles, selection.choices_at(places))
    }
  }
}

type Square = [[u64; 8]; 8]

// The different tests in these bundles, with only the selection's choices, each in its place.
pub simd fn Matrix.new(bundles: [Bundle], selection: Selection) -> Matrix {
  claim result.is_of(bundles, selection)

  width = selection.choice_at.size.ceil_div(64)
  planes = unpack(bundles, selection)
  offsets = without_repeats(planes, width, bundles.size)
  matrix = gather(planes, bundles.size, width, offsets)
  prove every places: List<Choice> {
    if are_below(places, selection.choice_at.size) {
      matrix.has_tried(places) == log.is_tried(bundles, selection.choices_at(places))
    }
  } by {
    unpacked_tests_match(planes, bundles, selection, places)
    repeats_add_nothing(matrix, planes, bundles.size, width, offsets, places)
  }

  matrix
}

// Makes planes that have a square for each bundle.
inline fn unpack(bundles: [Bundle], selection: Selection) -> List<u8> {
  claim is_unpacked(result, bundles, selection, bundles.size, 0)

  width = selection.choice_at.size.ceil_div(64)
  var planes = List.filled(width * bundles.size * 512, u8(0))
  var words = List.filled(width * 64, u64(0))
  for square, bundle in bundles {
    place_columns(edit words, bundle, selection)
    spec placed = words
    for plane in 0..width {
      invariant is_unpacked(planes, bundles, selection, square, plane)
      invariant every place in plane * 64..words.size { words[place] == placed[place] }

      edit rows = words[plane * 64..][..64]
      transpose(edit rows)
      store_square(edit planes, bundles.size, plane, square, rows)
    }
  }

  planes
}

// Fills in the tests that have the choice at each place.
inline fn place_columns(edit words: [u64], bundle: [Column], selection: Selection) {
  claim every place, word in words {
    every k in 0..64 { has_bit(word, k) == has_place(bundle, selection, k, place) }
  }

  words.fill(0)
  for column in bundle {
    if selection.place_of[column.choice] is some(place) { words[place] |= column.tests }
  }
}

// Returns the offset of each test that doesn't repeat an earlier one. It may miss a few repeats,
// which only costs time.
fn without_repeats(planes: [u8], width: Size, squares: Size) -> List<u32> {
  claim are_offsets(result, squares)
  claim every test in 0..squares * 64 { is_kept(planes, squares, width, test, result) }

  plane_size = squares * 512
  hash_bits = u64(plane_size / 8).bit_width() + 2
  var latest = List.filled(1 << hash_bits, u32(0)), offsets = List<u32>()
  for test in 0..squares * 64 {
    invariant every earlier in latest { earlier % 8 == 0 and (earlier < test * 8 or earlier == 0) }
    invariant every done in 0..test { is_kept(planes, squares, width, done, offsets) }

    offset = test * 8
    var hash: u64 = 0, difference: u64 = 0
    for plane in 0..width {
      word = planes.load_le64(plane * plane_size + offset)
      hash = (hash.rotate_left(29) ^ word) *% 0x9e37_79b9_7f4a_7c15
    }

    other = replace(edit latest[Int(hash >> (64 - hash_bits))], u32(offset))
    for plane in 0..width {
      invariant if difference == 0 { is_repeat(planes, squares, plane, test, other / 8) }

      at = plane * plane_size
      spec before = difference
      difference |= planes.load_le64(at + offset) ^ planes.load_le64(at + other)
      proof no_difference(before, planes.load_le64(at + offset), planes.load_le64(at + other))
    }

    if offset == 0 or difference != 0 { offsets.push(u32(offset)) }
  }

  offsets
}

// Makes a matrix of the tests at these offsets, from the first `width` planes.
simd fn gather(from: [u8], from_squares: Size, width: Size, offsets: [u32]) -> Matrix {
  proved require are_offsets(offsets, from_squares)
  claim result.is_gathered(from, from_squares, width, offsets)

  squares = offsets.size.ceil_div(64)
  column_size = squares.round_up(8)
  var columns = List.filled(width * 64 * column_size, u64(0))
  var planes = List.filled(width * squares * 512, u8(0)), words = [u64(0); 64]
  for plane in 0..width {
    invariant are_planes_gathered(planes, from, from_squares, offsets, plane, 0)
    invariant are_columns_gathered(columns, from, from_squares, offsets, plane, 0)

    source = from[plane * from_squares * 512..][..from_squares * 512]
    for square in 0..squares {
      invariant are_planes_gathered(planes, from, from_squares, offsets, plane, square)
      invariant are_columns_gathered(columns, from, from_squares, offsets, plane, square)

      words.fill(0)
      for k, offset in offsets[square * 64..].first_items(64) {
        words[k] = source.load_le64(offset)
      }

      store_square(edit planes, squares, plane, square, words)
      transpose(edit words)
      store_columns(edit columns, column_size, plane * 64, square, words)
    }
  }

  Matrix { squares, planes, columns }
}

// Writes the words of one square's tests in a plane.
inline fn store_square(edit planes: [u8], squares: Size, plane: Size, square: Size, words: [u64]) {
  require words.size == 64

  proved require square < squares
  claim every p: Size {
    every test in 0..squares * 64 {
      plane_word(planes, squares, p, test)
        == if p == plane and test / 64 == square {
          words[test % 64]
        } else {
          plane_word(old planes, squares, p, test)
        }
    }
  }

  edit bytes = planes[(plane * squares + square) * 512..][..512]
  for k in 0..64 {
    invariant every done in 0..k { word_at(bytes, done) == words[done] }

    bytes.store_le64(k * 8, words[k])
  }
}

// Writes one word in each of the 64 columns that start at this one.
inline fn store_columns(
  edit columns: [u64],
  size: Size,
  first: Choice,
  square: Size,
  words: [u64; 64],
) {
  proved require square < size
  claim every choice: Size {
    every at in 0..size {
      cell(columns, size, choice, at)
        == if first <= choice < first + 64 and at == square {
          words[choice - first]
        } else {
          cell(old columns, size, choice, at)
        }
    }
  }

  for k in 0..64 {
    invariant every choice: Size {
      every at in 0..size {
        cell(columns, size, choice, at)
          == if first <= choice < first + k and at == square {
            words[choice - first]
          } else {
            cell(old columns, size, choice, at)
          }
      }
    }

    columns[(first + k) * size + square] = words[k]
  }
}

// Moves bit j of word i to bit i of word j.
inline fn transpose(edit words: [u64]) {
  require words.size == 64

  claim every i in 0..64 {
    every j in 0..64 { has_bit(words[j], i) == has_bit((old words)[i], j) }
  } by bits

  var square: Square = [[0; 8]; 8]
  for row in 0..8 {
    for k in 0..8 { square[row][k] = words[row * 8 + k] }
  }

  swap_between_rows(edit square, 4, 0x0000_0000_ffff_ffff)
  swap_between_rows(edit square, 2, 0x0000_ffff_0000_ffff)
  swap_between_rows(edit square, 1, 0x00ff_00ff_00ff_00ff)
  for row in 0..8 {
    var lanes = swap_between_lanes(square[row], 4, 0x0f0f_0f0f_0f0f_0f0f)
    lanes = swap_between_lanes(lanes, 2, 0x3333_3333_3333_3333)
    lanes = swap_between_lanes(lanes, 1, 0x5555_5555_5555_5555)
    for k in 0..8 { words[row * 8 + k] = lanes[k] }
  }
}

type Distance = Int where 1 <= it <= 4

inline fn swap_between_rows(edit square: Square, distance: Distance, low_halves: u64) {
  for row in 0..8 {
    if row & distance == 0 {
      for k in 0..8 {
        moved = ((square[row][k] >> (8 * distance)) ^ square[row | distance][k]) & low_halves
        square[row][k] ^= moved <<% (8 * distance)
        square[row | distance][k] ^= moved
      }
    }
  }
}

inline fn swap_between_lanes(lanes: [u64; 8], distance: Distance, low_halves: u64) -> [u64; 8] {
  var other = [u64(0); 8], swapped = [u64(0); 8]
  for k in 0..8 { other[k] = lanes[k ^ distance] }
  for k in 0..8 {
    as_first = (lanes[k] & low_halves) | ((other[k] <<% distance) & ~low_halves)
    as_second = (lanes[k] & ~low_halves) | ((other[k] >> distance) & low_halves)
    swapped[k] = if k & distance == 0 { as_first } else { as_second }
  }

  swapped
}

pub spec fn Matrix.is_plane(self, bytes: [u8], index: Int) -> Bool {
  bytes.size == @squares * 512 and every test in 0..@squares * 64 {
    every k in 0..64 {
      has_bit(word_at(bytes, test), k) == @holds(test, index * 64 + k)
    }
  }
}

// The words for the choices from `64 * index` on. A test's *offset* is where its word starts.
pub inline fn Matrix.plane(self, index: Size) -> [u8] {
  claim @is_plane(result, index)

  @planes[index * @squares * 512..][..@squares * 512]
}

inline fn Matrix.column(self, choice: Choice) -> [u64] {
  claim result.size == words_per_column(@squares)
  claim every square, tests in result {
    every k in 0..64 { has_bit(tests, k) == @holds(square * 64 + k, choice) }
  }

  size = @squares.round_up(8)
  @columns[choice * size..][..size]
}

pub fn Matrix.has(self, choice: Choice) -> Bool {
  claim result or every test in 0..@squares * 64 { not @holds(test, choice) }

  column = @column(choice)
  prove every test in 0..@squares * 64 {
    @holds(test, choice) == has_bit(column[test / 64], test % 64)
  }

  column.any(tests => tests != 0)
}

pub spec fn Matrix.has_pair(self, a: Int, b: Int) -> Bool {
  any test in 0..@squares * 64 { @holds(test, a) and @holds(test, b) }
}

pub spec fn Matrix.have_met(self, a: Int, b: Int, c: Int) -> Bool {
  any test in 0..@squares * 64 { @holds(test, a) and @holds(test, b) and @holds(test, c) }
}

// Whether any test has all three choices.
pub inline fn Matrix.any_has(self, a: Choice, b: Choice, c: Choice) -> Bool {
  claim result == @have_met(a, b, c)

  (first, second, third) = (@column(a), @column(b), @column(c))
  var found = [u64(0); 8], at = 0
  while at + 8 <= first.size {
    invariant at % 8 == 0 and 0 <= at <= first.size
    invariant (found == [0; 8])
      == every square in 0..at { first[square] & second[square] & third[square] == 0 }

    for k in 0..8 { found[k] |= first[at + k] & second[at + k] & third[at + k] }
    at += 8
  }

  var lanes: u8 = 0
  for k in 0..8 {
    lanes |= if found[k] != 0 { u8(1) << k } else { 0 }
  }

  prove (lanes == 0) == (found == [0; 8])
  prove every square in 0..first.size {
    if first[square] & second[square] & third[square] != 0 { @have_met(a, b, c) }
  }

  prove every test in 0..@squares * 64 {
    if @holds(test, a) and @holds(test, b) and @holds(test, c) {
      has_bit(first[test / 64] & second[test / 64] & third[test / 64], test % 64)
    }
  }

  lanes != 0
}

// Which of a plane's choices any test has.
pub fn Matrix.used_choices(self, index: Size) -> u64 {
  claim every k in 0..64 {
    has_bit(result, k) == any test in 0..@squares * 64 { @holds(test, index * 64 + k) }
  }

  plane = @plane(index)
  var used: u64 = 0
  for test in 0..@squares * 64 {
    invariant every k in 0..64 {
      has_bit(used, k) == any done in 0..test { @holds(done, index * 64 + k) }
    }

    prove plane.load_le64(test * 8) == word_at(plane, test)
    used |= plane.load_le64(test * 8)
  }

  used
}

pub spec fn Matrix.is_filtered(self, whole: Matrix, choice: Choice, limit: Int) -> Bool {
  every others: List<Choice> {
    if are_below(others, limit) { @has_tried(others) == whole.has_tried(others + [choice]) }
  }
}

// The tests that have a choice, with at least their choices below the limit.
pub fn Matrix.having(self, choice: Choice, limit: Choice, edit holders: Holders) -> Matrix {
  claim result.is_filtered(self, choice, limit)

  holders.restart(choice)
  holders.find(self, @squares * 64)
  filtered = gather(@planes, @squares, limit.ceil_div(64), holders.found())
  prove every others: List<Choice> {
    if are_below(others, limit) { filtered.has_tried(others) == @has_tried(others + [choice]) }
  } by {
    holders_are_gathered(filtered, self, holders, limit.ceil_div(64), others)
  }

  filtered
}

// The tests of a matrix that have one choice. They're found on demand, since the first few hundred
// are often enough.
pub type Holders {
  pub readonly choice: Choice = 0,
  next_square: Size = 0,
  count: Size = 0,
  offsets: List<u32>,
}

// Those that it has found are right, and it has passed over none.
pub spec fn Holders.are_in(self, matrix: Matrix) -> Bool {
  @count <= min(@offsets.size, @next_square * 64)
    and are_found(@offsets[..@count], matrix, @choice, @next_square * 64)
}

pub spec fn Holders.are_all(self, matrix: Matrix) -> Bool {
  @count <= @offsets.size and are_found(@offsets[..@count], matrix, @choice, matrix.squares * 64)
}

// These are the offsets of tests that have the choice, and include all those before the end.
pub spec fn are_found(offsets: [u32], matrix: Matrix, choice: Choice, end: Int) -> Bool {
  (every offset in offsets { offset % 8 == 0 and matrix.holds(offset / 8, choice) })
    and every test in 0..end {
      if matrix.holds(test, choice) {
        any offset in offsets { offset / 8 == test }
      }
    }
}

// Makes room for this matrix, or any part of it.
pub fn Holders.new(matrix: Matrix) -> Holders {
  Holders { offsets: List.filled(matrix.squares * 64 + 8, 0) }
}

pub fn Holders.restart(edit self, choice: Choice) {
  claim @choice == choice and every matrix: Matrix { @are_in(matrix) }

  (@choice, @next_square, @count) = (choice, 0, 0)
}

pub inline fn Holders.found(self) -> [u32] { @offsets[..@count] }

// Goes on until it has found as many as are wanted, or there are no more.
pub simd fn Holders.find(edit self, matrix: Matrix, wanted: Size) {
  proved require @are_in(matrix)
  claim @are_in(matrix) and @choice == old @choice
  claim if @found().size < wanted or wanted >= matrix.squares * 64 { @are_all(matrix) }
  claim (old self).found().is_prefix_of(@found())

  column = matrix.column(@choice)
  var count = @count, square = @next_square
  while count < wanted and square < matrix.squares {
    invariant count <= min(@offsets.size, square * 64)
      and are_found(@offsets[..count], matrix, @choice, square * 64)

    count = list_tests(edit @offsets, count, square, column[square])
    square += 1
  }

  (@count, @next_square) = (count, square)
}

// Writes the offsets of some tests of a square from `start` on, and returns where they end.
inline fn list_tests(edit offsets: [u32], start: Size, square: Size, tests: u64) -> Size {
  proved require start <= offsets.size
  claim start <= result <= min(offsets.size, start + 64)
    and offsets[..start] == (old offsets)[..start]
  claim are_listed(offsets, start, result, square, tests, 0)

  first = u32(square * 512)
  end = start + tests.count_ones()
  var left = tests, at = start

  // Writing eight at a time, needed or not, saves most of the mispredicted branches.
  while at < end {
    invariant left.count_ones() == max(end - at, 0)

    edit next = offsets[at..at + 8]
    for k in 0..8 {
      invariant left.count_ones() == max(end - at - k, 0)
      invariant are_listed(offsets, start, min(at + k, end), square, tests, left)

      proof one_bit_fewer(left)
      next[k] = first | u32(left.trailing_zeros() * 8)
      prove left == 0 or next[k] == (square * 64 + masks.first_set_bit(left)) * 8
      left = masks.clear_first_set_bit(left)
    }

    at += 8
  }

  proof one_bit_fewer(left)
  end
}
