// Why the recorder counts each forbidden combination once, though it goes by parts and by tiles.
part of recording

spec fn is_flagged(flags: [Bool], number: Int) -> Bool {
  0 <= number < flags.size and flags[number]
}

pub spec fn count_flags(flags: [Bool], from: Int, to: Int) -> Int {
  decreases to - from

  if to <= from {
    0
  } else {
    count_flags(flags, from, to - 1) + Int(is_flagged(flags, to - 1))
  }
}

pub proof fn counts_all_flags(flags: [Bool], end: Size) {
  require end <= flags.size
  claim count_flags(flags, 0, end) == flags[..end].count(flag => flag)
  decreases end

  if end > 0 { counts_all_flags(flags, end - 1) }
}

// Of the numbers `low..high`, this splits those before `to` at `middle`.
proof fn flags_join(flags: [Bool], low: Int, high: Int, middle: Int, to: Int) {
  require middle <= to
  claim count_flags(flags, low, min(high, to))
    == count_flags(flags, low, min(high, middle))
      + count_flags(flags, max(low, middle), min(high, to))
  decreases to - middle

  if middle < to { flags_join(flags, low, high, middle, to - 1) }
}

proof fn flags_are_alike(flags: [Bool], from: Int, to: Int) {
  claim if every number in from..to { is_flagged(flags, number) } {
    count_flags(flags, from, to) == max(to - from, 0)
  }

  claim if every number in from..to { not is_flagged(flags, number) } {
    count_flags(flags, from, to) == 0
  }

  decreases to - from

  if from < to { flags_are_alike(flags, from, to - 1) }
}

proof fn flags_shift(outer: [Bool], inner: [Bool], start: Int, from: Int, to: Int) {
  require every number in from..to {
    is_flagged(outer, start + number) == is_flagged(inner, number)
  }

  claim count_flags(outer, start + from, start + to) == count_flags(inner, from, to)
  decreases to - from

  if from < to { flags_shift(outer, inner, start, from, to - 1) }
}

// A word that has the flags in `from..to`, with the number `start` as its first bit, counts them.
proof fn word_counts_flags(flags: [Bool], from: Int, to: Int, start: Int, word: u64, count: Size) {
  require count <= 64, start <= from
  require every k in 0..64 {
    has_bit(word, k) == (from <= start + k < to and is_flagged(flags, start + k))
  }

  claim (word & low_bits(count)).count_ones() == count_flags(flags, from, min(to, start + count))
  decreases count

  if count > 0 {
    word_counts_flags(flags, from, to, start, word, count - 1)
    bits.one_more_bit(~word, count - 1)
  }
}

// The pairs of the rows below the limit, of which those numbered `low..high` are to be counted.
spec data Triangle { numbering: Numbering, flags: [Bool], limit: Choice, low: Int, high: Int }

spec fn Triangle.is_valid(self) -> Bool {
  @numbering.strength >= 2 and @limit <= @numbering.choice_count() and @low >= 0
}

// Counts the flags of a row's first strips.
spec fn Triangle.in_row(self, row: Int, strips: Int) -> Int {
  start = @numbering.start(2, row)
  count_flags(
    @flags,
    max(@low, start),
    min(@high, min(@numbering.start(2, row + 1), start + strips * 64)),
  )
}

// Of the rows below the end, counts the flags that come before this row of this strip.
spec fn Triangle.in_rows(self, index: Int, row: Int, end: Int) -> Int {
  decreases end

  if end <= 0 {
    0
  } else {
    @in_rows(index, row, end - 1) + @in_row(end - 1, index + Int(end - 1 < row))
  }
}

spec fn Triangle.before(self, index: Int, row: Int) -> Int { @in_rows(index, row, @limit) }

spec fn Triangle.has(self, row: Choice, column: Int) -> Bool {
  row < min(@limit, @numbering.first_of.size)
    and column < @numbering.first_of[row]
    and is_flagged(@flags, @numbering.start(2, row) + column)
}

spec fn Triangle.counts(self, row: Choice, column: Int) -> Bool {
  @has(row, column) and @low <= @numbering.start(2, row) + column < @high
}

proof fn one_more_row(triangle: Triangle, index: Int, row: Size, end: Int) {
  claim triangle.in_rows(index, row + 1, end) - triangle.in_rows(index, row, end)
    == if row < end {
      triangle.in_row(row, index + 1) - triangle.in_row(row, index)
    } else {
      0
    }

  decreases end

  if end > 0 { one_more_row(triangle, index, row, end - 1) }
}

proof fn row_is_counted(triangle: Triangle, index: Size, row: Choice, word: u64) {
  require triangle.is_valid(),
    every k in 0..64 { has_bit(word, k) == triangle.counts(row, index * 64 + k) }
  claim triangle.before(index, row + 1) == triangle.before(index, row) + word.count_ones()

  one_more_row(triangle, index, row, triangle.limit)
  if row < triangle.limit {
    row_has(triangle.numbering, row)
    first = triangle.numbering.start(2, row)
    (low, high) =
      (max(triangle.low, first), min(triangle.high, triangle.numbering.start(2, row + 1)))
    start = first + index * 64
    flags_join(triangle.flags, low, high, start, start + 64)
    word_counts_flags(triangle.flags, max(low, start), high, start, word, 64)
  }
}

proof fn rows_add_nothing(triangle: Triangle, index: Size, row: Choice, end: Choice) {
  require triangle.is_valid(), row <= end
  require every r in row..end {
    every k in 0..64 { not triangle.counts(r, index * 64 + k) }
  }

  claim triangle.before(index, end) == triangle.before(index, row)
  decreases end

  if row < end {
    rows_add_nothing(triangle, index, row, end - 1)
    row_is_counted(triangle, index, end - 1, 0)
  }
}

proof fn strip_is_counted(triangle: Triangle, index: Int, row: Int, end: Int) {
  require row >= end
  claim triangle.in_rows(index, row, end) == triangle.in_rows(index + 1, 0, end)
  claim triangle.in_rows(0, 0, end) == 0
  decreases end

  if end > 0 { strip_is_counted(triangle, index, row, end - 1) }
}

proof fn triangle_is_counted(triangle: Triangle, strips: Size, end: Choice) {
  require triangle.is_valid(),
    end <= triangle.limit,
    every row in 0..end { triangle.numbering.first_of[row] <= strips * 64 }
  claim triangle.in_rows(strips, 0, end) == count_flags(
    triangle.flags,
    triangle.low,
    min(triangle.high, triangle.numbering.start(2, end)),
  )
  decreases end

  if end > 0 {
    triangle_is_counted(triangle, strips, end - 1)
    row_has(triangle.numbering, end - 1)
    flags_join(
      triangle.flags,
      triangle.low,
      triangle.high,
      triangle.numbering.start(2, end - 1),
      triangle.numbering.start(2, end),
    )
  }
}

proof fn strip_starts_late(triangle: Triangle, strip: Strip, index: Size) {
  require triangle.is_valid(), strip.fits(triangle.numbering, index)
  claim triangle.before(index, strip.first_row) == triangle.before(index, 0)

  rows_add_nothing(triangle, index, 0, strip.first_row)
}

proof fn tile_adds_nothing(triangle: Triangle, index: Size, row: Choice, end: Choice) {
  require triangle.is_valid(), row <= end, end == min(row + 32, triangle.limit)
  require triangle.numbering.start(2, end) <= triangle.low
    or triangle.numbering.start(2, row) >= triangle.high
  claim triangle.before(index, row + 32) == triangle.before(index, row)

  tile_lies_between(triangle, row, end)
  rows_add_nothing(triangle, index, row, row + 32)
}

proof fn tile_lies_between(triangle: Triangle, row: Choice, end: Choice) {
  require triangle.is_valid(), row <= end <= triangle.limit

  spec numbering = triangle.numbering
  claim every r in row..end {
    numbering.start(2, row) <= numbering.start(2, r)
      and numbering.start(2, r) + numbering.first_of[r] <= numbering.start(2, end)
  } by {
    row_has(numbering, r)
  }
}

spec fn forbids(strips: [Strip], partners: [Partners], row: Int, column: Int) -> Bool {
  is_forbidden_pair(strips, column, row)
    or is_forbidden_partner(partners, row)
    or is_forbidden_partner(partners, column)
}

spec fn Block.flags(self) -> [Bool] {
  opaque

  claim result.size == @numbering.start(2, @limit) and every number, flag in result {
    flag == forbids(@strips, @partners, @numbering.row_of(number), @numbering.column_of(number))
  }

  range_list(0, @numbering.start(2, @limit)).map(
    number => forbids(@strips, @partners, @numbering.row_of(number), @numbering.column_of(number))
  )
}

spec fn Job.flags(self) -> [Bool] {
  opaque

  claim result.size == @numbering.start(@size, @numbering.choice_count())
    and every number, flag in result { flag == (@verdict(number) is :forbidden) }

  range_list(0, @numbering.start(@size, @numbering.choice_count()))
    .map(number => @verdict(number) is :forbidden)
}

// Counts the flags below the end that are in a part, where the number 0 has the bit `base`.
spec fn in_part(flags: [Bool], words: Int, base: Int, end: Int) -> Int {
  count_flags(flags, max(-base, 0), min(words * 64 - base, end))
}

// The flags of a run are those of some shorter combinations.
proof fn run_is_counted(
  outer: [Bool],
  inner: [Bool],
  words: Int,
  base: Int,
  start: Size,
  count: Size,
) {
  require every number in 0..count {
    is_flagged(outer, start + number) == is_flagged(inner, number)
  }

  claim in_part(outer, words, base, start + count)
    == in_part(outer, words, base, start) + in_part(inner, words, base + start, count)
}

proof fn run_is_alike(flags: [Bool], words: Int, base: Int, start: Size, end: Size) {
  require start <= end

  spec added = in_part(flags, words, base, end) - in_part(flags, words, base, start)
  claim if every number in start..end { is_flagged(flags, number) } {
    added == max(min(base + end, words * 64) - max(base + start, 0), 0)
  }

  claim if every number in start..end { not is_flagged(flags, number) } { added == 0 }
}

proof fn no_choice_is_forbidden(camera: Camera, selection: Selection) {
  require selection.numbering.strength == 1

  spec flags = forbidden_flags(camera, selection)
  claim count_flags(flags, 0, flags.size) == 0

  prove every number in 0..flags.size { not flags[number] }
}
