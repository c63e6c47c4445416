part of recording

proof fn choices_are_recorded(
  before: Bits,
  after: Bits,
  origin: Size,
  camera: Camera,
  selection: Selection,
  matrix: Matrix,
) {
  require selection.numbering.strength == 1,
    selection.is_of(camera),
    is_stretch(selection.numbering, origin, before.size)
  require after.size == before.size,
    every at in 0..after.size {
      after.is_set(at) == (before.is_set(at) or matrix.has_pair(origin + at, origin + at))
    }

  claim is_recorded(before, after, origin, camera, selection, matrix, is_first: true)

  numbering.choices_number_themselves(selection.numbering)
  prove every at in 0..after.size {
    verdict_on(camera, selection, matrix, origin + at)
      == if matrix.has_pair(origin + at, origin + at) { :tried } else { :untried }
  } by {
    choice = Choice(origin + at)
    single_of(selection.numbering, choice)
    prove not selection.forbids(camera, choice, choice)
  }
}

// Whether the pair with this number is in the strip, and is forbidden or has met.
spec fn is_in_strip(numbering: Numbering, strip: Strip, index: Int, number: Int) -> Bool {
  (row, k) = (numbering.row_of(number), numbering.column_of(number) - index * 64)
  bit_at(strip.forbidden, strip.first_row, row, k) or bit_at(strip.met, strip.first_row, row, k)
}

proof fn pair_is_in_strip(
  camera: Camera,
  selection: Selection,
  matrix: Matrix,
  strip: Strip,
  index: Size,
  number: Int,
) {
  require selection.numbering.strength == 2, 0 <= number < selection.numbering.total()
  require selection.is_of(camera), strip.is_of(camera, selection, matrix, index)
  claim is_in_strip(selection.numbering, strip, index, number)
    == (selection.numbering.column_of(number) / 64 == index
      and verdict_on(camera, selection, matrix, number) is not :untried)
  claim if selection.numbering.column_of(number) / 64 == index {
    bit_at(
      strip.forbidden,
      strip.first_row,
      selection.numbering.row_of(number),
      selection.numbering.column_of(number) % 64,
    ) == forbidden_flags(camera, selection)[number]
  }

  pair_of(selection.numbering, selection.numbering.choice_count(), number)
  pairs.forbidden_pairs_are_valid(camera, selection)
  (column, row) =
    (Choice(selection.numbering.column_of(number)), selection.numbering.row_of(number))

  prove matrix.has_tried([column, row]) == matrix.has_pair(column, row)
}

// What the strips and the partners say.
spec fn is_forbidden_pair(strips: [Strip], a: Int, b: Int) -> Bool {
  0 <= a < b
    and a / 64 < strips.size
    and bit_at(strips[a / 64].forbidden, strips[a / 64].first_row, b, a % 64)
}

spec fn is_met_pair(strips: [Strip], a: Int, b: Int) -> Bool {
  0 <= a < strips.size * 64 and bit_at(strips[a / 64].met, strips[a / 64].first_row, b, a % 64)
}

spec fn is_forbidden_partner(partners: [Partners], choice: Int) -> Bool {
  0 <= choice < partners.size * 64 and has_bit(partners[choice / 64].forbidden, choice % 64)
}

spec fn is_met_partner(partners: [Partners], choice: Int) -> Bool {
  0 <= choice < partners.size * 64 and has_bit(partners[choice / 64].met, choice % 64)
}

spec fn are_forbidden(strips: [Strip], partners: [Partners], choices: [Choice]) -> Bool {
  any a in choices {
    is_forbidden_partner(partners, a) or any b in choices { is_forbidden_pair(strips, a, b) }
  }
}

spec fn have_all_met(strips: [Strip], partners: [Partners], choices: [Choice]) -> Bool {
  every a in choices {
    is_met_partner(partners, a) and every b in choices { a >= b or is_met_pair(strips, a, b) }
  }
}

spec fn has_no_pair_before(strips: [Strip], end: Choice?) -> Bool {
  every strip in strips {
    every row, word in strip.forbidden {
      word == 0 or (end is some(first) and first <= strip.first_row + row)
    }
  }
}

spec fn are_refined(
  refined: [Partners],
  partners: [Partners],
  strips: [Strip],
  choice: Choice,
  limit: Int,
) -> Bool {
  limit <= refined.size * 64 and every other in 0..limit {
    is_forbidden_partner(refined, other)
        == (is_forbidden_partner(partners, other) or is_forbidden_pair(strips, other, choice))
      and is_met_partner(refined, other)
        == (is_met_partner(partners, other) and is_met_pair(strips, other, choice))
  }
}

spec fn do_fit(strips: [Strip], numbering: Numbering) -> Bool {
  every index, strip in strips { strip.fits(numbering, index) }
}

// A call of `mark`, which adds `size` choices to the shared ones.
spec data Job {
  numbering: Numbering,
  strips: [Strip],
  matrix: Matrix,
  partners: [Partners],
  size: Size,
}

spec fn Marker.job(self, matrix: Matrix, partners: [Partners], size: Size) -> Job {
  Job { numbering: @numbering, strips: @strips, matrix, partners, size }
}

spec fn Marker.is_ready(self) -> Bool {
  @first_forbidden_row is none or has_no_pair_before(@strips, @first_forbidden_row)
}

spec fn Job.verdict(self, number: Int) -> Verdict {
  opaque

  choices = @numbering.combination(@size, number)
  if are_forbidden(@strips, @partners, choices) {
    :forbidden
  } else if @matrix.has_tried(choices) {
    :tried
  } else {
    :untried
  }
}

// Looking only among the pairs that met misses nothing that was tried.
spec fn Job.lets_through(self, number: Int) -> Bool {
  opaque

  @verdict(number) is not :tried
    or have_all_met(@strips, @partners, @numbering.combination(@size, number))
}

spec fn Job.is_ready(self, limit: Choice) -> Bool {
  3 <= @size <= @numbering.strength
    and limit <= @numbering.choice_count()
    and do_fit(@strips, @numbering)
    and every number in 0..@numbering.start(@size, limit) { @lets_through(number) }
}

// The job's numbers below the end are marked, and nothing else has changed.
spec fn are_marked(
  before: [u64],
  after: [u64],
  job: Job,
  is_first: Bool,
  base: Int,
  end: Int,
) -> Bool {
  are_marked_before(before, after, job, is_first, base, end, after.size)
}

// The same, but only in the first words.
spec fn are_marked_before(
  before: [u64],
  after: [u64],
  job: Job,
  is_first: Bool,
  base: Int,
  end: Int,
  words: Int,
) -> Bool {
  after.size == before.size and every at in 0..64 * after.size {
    if 0 <= at - base < end and at < 64 * words {
      is_marked(is_set(before, at), is_set(after, at), job.verdict(at - base), is_first)
    } else {
      is_set(after, at) == is_set(before, at)
    }
  }
}

proof fn strips_give_verdict(
  camera: Camera,
  selection: Selection,
  job: Job,
  limit: Choice,
  number: Int,
) {
  require selection.is_of(camera),
    job.numbering == selection.numbering,
    job.size == job.numbering.strength
  require every index, strip in job.strips { strip.is_of(camera, selection, job.matrix, index) }
  require every first in job.numbering.first_of { first <= job.strips.size * 64 }
  require limit <= job.partners.size * 64,
    every word in job.partners { word.forbidden == 0 and word.met == u64.max_value() }
  require 0 <= number < job.numbering.start(job.size, limit)
  claim job.verdict(number) == verdict_on(camera, selection, job.matrix, number)
    and job.lets_through(number)

  combination_is_below(job.numbering, job.size, limit, number)
  places = job.numbering.combination(job.size, number)
  numbering.settings_rise(job.numbering, places)
  pairs.forbidden_pairs_are_valid(camera, selection)
  prove every a in places {
    is_met_partner(job.partners, a) and not is_forbidden_partner(job.partners, a)
  }

  prove every a in places {
    every b in places {
      if a < b {
        is_forbidden_pair(job.strips, a, b) == selection.forbids(camera, a, b)
          and (is_forbidden_pair(job.strips, a, b)
            or is_met_pair(job.strips, a, b) == job.matrix.has_pair(a, b))
      }
    }
  } by {
    strip = job.strips[a / 64]
    prove a < job.numbering.first_of[b] and strip.is_of(camera, selection, job.matrix, a / 64)
    prove bit_at(strip.valid, strip.first_row, b, a % 64)
  }

  prove are_forbidden(job.strips, job.partners, places)
    == selection.has_forbidden_pair(camera, places)
  prove if job.matrix.has_tried(places) {
    every a in places {
      every b in places { job.matrix.has_pair(a, b) }
    }
  }
}

proof fn part_is_marked(
  before: [u64],
  earlier: [u64],
  after: [u64],
  part_before: [u64],
  part_after: [u64],
  job: Job,
  is_first: Bool,
  base: Int,
  end: Int,
  start: Int,
) {
  require are_marked_before(before, earlier, job, is_first, base, end, start)
  require are_marked(part_before, part_after, job, is_first, base - start * 64, end)
  require 0 <= start, start + part_before.size <= earlier.size, after.size == earlier.size
  require every index in 0..after.size {
    if start <= index < start + part_after.size {
      earlier[index] == part_before[index - start] and after[index] == part_after[index - start]
    } else {
      after[index] == earlier[index]
    }
  }

  claim are_marked_before(before, after, job, is_first, base, end, start + part_after.size)
}

proof fn last_choice_decides(job: Job, choice: Choice, number: Int) {
  require 2 <= job.size <= job.numbering.strength, choice < job.numbering.choice_count()
  require job.numbering.start(job.size, choice)
    <= number
    < job.numbering.start(job.size, choice + 1)
  claim job.verdict(number) is not :tried or job.matrix.has_pair(choice, choice)
  claim job.verdict(number) is :forbidden or not is_forbidden_partner(job.partners, choice)

  run_of(job.numbering, job.size, choice)
  prove job.numbering.combination(job.size, number)[job.size - 1] == choice
}

// The refined partners say of some choices what the partners say of them with one more.
proof fn refining_agrees(
  strips: [Strip],
  partners: [Partners],
  refined: [Partners],
  others: [Choice],
  choice: Choice,
  limit: Choice,
) {
  require are_refined(refined, partners, strips, choice, limit),
    not is_forbidden_partner(partners, choice)
  require matrix.are_below(others, limit), limit <= choice
  claim are_forbidden(strips, refined, others) == are_forbidden(strips, partners, others + [choice])
  claim if have_all_met(strips, partners, others + [choice]) {
    have_all_met(strips, refined, others)
  }
}

proof fn inner_job_gives_verdict(job: Job, inner: Job, limit: Choice, choice: Choice, number: Int) {
  require job.is_ready(limit), choice < limit, not is_forbidden_partner(job.partners, choice)

  spec first = job.numbering.first_of[choice]

  require inner.numbering == job.numbering, inner.strips == job.strips, inner.size == job.size - 1
  require are_refined(inner.partners, job.partners, job.strips, choice, first),
    inner.matrix.is_filtered(job.matrix, choice, first)
  require 0 <= number < job.numbering.start(inner.size, first)

  claim inner.verdict(number) == job.verdict(job.numbering.start(job.size, choice) + number)
    and inner.lets_through(number)

  others = job.numbering.combination(inner.size, number)
  starts_rise(job.numbering, job.size)
  run_of(job.numbering, job.size, choice)
  numbering.splits_off(job.numbering, job.size, choice, number)
  refining_agrees(job.strips, job.partners, inner.partners, others, choice, first)
  prove inner.matrix.has_tried(others) == job.matrix.has_tried(others + [choice])
  prove job.lets_through(job.numbering.start(job.size, choice) + number)
}

proof fn run_is_marked(
  first: [u64],
  before: [u64],
  after: [u64],
  job: Job,
  inner: Job,
  is_first: Bool,
  base: Int,
  choice: Choice,
) {
  spec start = job.numbering.start(job.size, choice)
  spec count = job.numbering.start(job.size, choice + 1) - start

  require count >= 0, are_marked(first, before, job, is_first, base, start)
  require are_marked(before, after, inner, is_first, base + start, count)
  require every number in 0..count { inner.verdict(number) == job.verdict(start + number) }

  claim are_marked(first, after, job, is_first, base, start + count)
}

// Whether a pair is closed, in the block whose third choice is given.
spec fn closes(
  strips: [Strip],
  matrix: Matrix,
  partners: [Partners],
  choice: Choice,
  row: Int,
  column: Int,
) -> Bool {
  is_forbidden_pair(strips, column, row)
    or is_forbidden_partner(partners, row)
    or is_forbidden_partner(partners, column)
    or (is_met_pair(strips, column, row)
      and is_met_partner(partners, row)
      and is_met_partner(partners, column)
      and matrix.have_met(choice, row, column))
}

proof fn block_gives_verdict(
  job: Job,
  refined: [Partners],
  limit: Choice,
  choice: Choice,
  number: Int,
) {
  require job.is_ready(limit),
    job.size == 3,
    choice < limit,
    not is_forbidden_partner(job.partners, choice)

  spec first = job.numbering.first_of[choice]

  require are_refined(refined, job.partners, job.strips, choice, first),
    0 <= number < job.numbering.start(2, first)

  claim closes(
    job.strips,
    job.matrix,
    refined,
    choice,
    job.numbering.row_of(number),
    job.numbering.column_of(number),
  ) == (job.verdict(job.numbering.start(3, choice) + number) is not :untried)
  claim forbids(job.strips, refined, job.numbering.row_of(number), job.numbering.column_of(number))
    == (job.verdict(job.numbering.start(3, choice) + number) is :forbidden)

  pair_of(job.numbering, first, number)
  (column, row) = (Choice(job.numbering.column_of(number)), job.numbering.row_of(number))
  others = job.numbering.combination(2, number)
  numbering.splits_off(job.numbering, 3, choice, number)
  refining_agrees(job.strips, job.partners, refined, others, choice, first)
  prove others[0] == column and others[1] == row
  prove are_forbidden(job.strips, refined, others)
    == (is_forbidden_pair(job.strips, column, row)
      or is_forbidden_partner(refined, row)
      or is_forbidden_partner(refined, column))
  prove every test in 0..job.matrix.squares * 64 {
    job.matrix.has_all(test, others + [choice])
      == (job.matrix.holds(test, choice)
        and job.matrix.holds(test, row)
        and job.matrix.holds(test, column))
  } by {
    prove (others + [choice])[0] == column
      and (others + [choice])[1] == row
      and (others + [choice])[2] == choice
  }

  prove job.matrix.has_tried(others + [choice]) == job.matrix.have_met(choice, row, column)
  prove job.lets_through(job.numbering.start(3, choice) + number)
}

// A call of `mark_block`.
spec data Block {
  numbering: Numbering,
  strips: [Strip],
  matrix: Matrix,
  partners: [Partners],
  choice: Choice,
  limit: Choice,
}

spec fn Marker.block(self, matrix: Matrix, partners: [Partners], limit: Choice) -> Block {
  Block { numbering: @numbering, strips: @strips, matrix, partners, choice: @holders.choice, limit }
}

spec fn Block.is_ready(self) -> Bool {
  @numbering.strength >= 2
    and @limit <= min(@numbering.choice_count(), @partners.size * 64)
    and do_fit(@strips, @numbering)
}

spec fn Block.closes(self, number: Int) -> Bool {
  closes(
    @strips,
    @matrix,
    @partners,
    @choice,
    @numbering.row_of(number),
    @numbering.column_of(number),
  )
}

// The pairs that come before this row of this strip are done, and nothing else has changed.
spec fn Block.is_closed(
  self,
  before: [u64],
  after: [u64],
  base: Int,
  index: Int,
  row: Int,
) -> Bool {
  after.size == before.size and every at in 0..64 * after.size {
    is_set(after, at)
      == (is_set(before, at) or (@is_done(at - base, index, row) and @closes(at - base)))
  }
}

spec fn Block.is_done(self, number: Int, index: Int, row: Int) -> Bool {
  strip = @numbering.column_of(number) / 64
  0 <= number < @numbering.start(2, @limit)
    and (strip < index or (strip == index and @numbering.row_of(number) < row))
}

// Each of the block's numbers is in a row, at a column that's valid there.
proof fn numbers_are_pairs(block: Block) {
  require block.is_ready()

  spec numbering = block.numbering
  claim numbering.below[2].is_sorted() and numbering.below[2][0] == 0
  claim every number in 0..numbering.start(2, block.limit) {
    row = numbering.row_of(number)
    row < block.limit
      and 0 <= numbering.column_of(number) < numbering.first_of[row] <= row
      and numbering.start(2, row) <= number < numbering.start(2, row + 1)
  } by {
    pair_of(numbering, block.limit, number)
  }
}

proof fn strip_begins(block: Block, before: [u64], after: [u64], base: Int, index: Size) {
  require block.is_ready(),
    index < block.strips.size,
    block.is_closed(before, after, base, index, 0)
  claim block.is_closed(before, after, base, index, block.strips[index].first_row)

  numbers_are_pairs(block)
  strip = block.strips[index]
  prove strip.fits(block.numbering, index)
}

proof fn strip_ends(block: Block, before: [u64], after: [u64], base: Int, index: Size, row: Int) {
  require block.is_ready(), row >= block.limit, block.is_closed(before, after, base, index, row)
  claim block.is_closed(before, after, base, index + 1, 0)
}

proof fn tile_is_outside(
  block: Block,
  before: [u64],
  after: [u64],
  base: Int,
  index: Size,
  row: Choice,
  end: Choice,
) {
  require block.is_ready(),
    row <= end and end == min(row + 32, block.limit),
    block.is_closed(before, after, base, index, row)
  require base + block.numbering.start(2, end) <= 0
    or base + block.numbering.start(2, row) >= after.size * 64
  claim block.is_closed(before, after, base, index, row + 32)
}

spec fn is_written(
  before: [u64],
  after: [u64],
  numbering: Numbering,
  closed: [u64; 32],
  row: Int,
  end: Int,
  index: Int,
  base: Int,
) -> Bool {
  after.size == before.size and every at in 0..64 * after.size {
    r = numbering.row_of(at - base) - row
    is_set(after, at)
      == (is_set(before, at)
        or (numbering.start(2, row) <= at - base < numbering.start(2, end)
          and 0 <= r < 32
          and has_bit(closed[r], numbering.column_of(at - base) - index * 64)))
  }
}

proof fn tile_is_closed(
  block: Block,
  first: [u64],
  before: [u64],
  after: [u64],
  closed: [u64; 32],
  base: Int,
  index: Size,
  row: Choice,
  end: Choice,
) {
  require block.is_ready(),
    row <= end and end == min(row + 32, block.limit),
    block.is_closed(first, before, base, index, row)
  require is_written(before, after, block.numbering, closed, row, end, index, base)
  require every r in row..end {
    every k in 0..64 {
      has_bit(closed[r - row], k)
        == (index * 64 + k < block.numbering.first_of[r]
          and closes(block.strips, block.matrix, block.partners, block.choice, r, index * 64 + k))
    }
  }

  claim block.is_closed(first, after, base, index, row + 32)

  numbering = block.numbering
  numbers_are_pairs(block)
  prove every number in 0..numbering.start(2, block.limit) {
    (numbering.start(2, row) <= number < numbering.start(2, end))
      == (row <= numbering.row_of(number) < end)
  }

  prove every number in numbering.start(2, row)..numbering.start(2, end) {
    has_bit(closed[numbering.row_of(number) - row], numbering.column_of(number) - index * 64)
      == (numbering.column_of(number) / 64 == index and block.closes(number))
  }
}

proof fn block_is_marked(
  first: [u64],
  before: [u64],
  after: [u64],
  job: Job,
  refined: [Partners],
  is_first: Bool,
  base: Int,
  choice: Choice,
) {
  require job.size == 3, job.numbering.strength >= 3, choice < job.numbering.choice_count()

  spec block = Block {
    numbering: job.numbering,
    strips: job.strips,
    matrix: job.matrix,
    partners: refined,
    choice,
    limit: job.numbering.first_of[choice],
  }

  spec start = job.numbering.start(3, choice)

  require block.is_ready(), are_marked(first, before, job, is_first, base, start)
  require block.is_closed(before, after, base + start, refined.size, 0)
  require every number in 0..job.numbering.start(2, block.limit) {
    block.closes(number) == (job.verdict(start + number) is not :untried)
  }

  claim are_marked(first, after, job, is_first, base, job.numbering.start(3, choice + 1))

  numbers_are_pairs(block)
}
