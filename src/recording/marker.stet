// Marks the blocks in one part of the vector, at strength 3 and above.
part of recording

// What the shared choices say about 64 earlier ones.
data Partners {
  forbidden: u64,  // with any of them
  met: u64,        // each of them, in some test
}

// Marks one part of the vector. Its bits are counted from the part's first, so a block that begins
// in the part before has a negative start.
type Marker {
  numbering: read Numbering,
  strips: [Strip],
  first_forbidden_row: Choice?,  // none if it has no forbidden pairs to look for
  holders: Holders,
  forbidden: Size = 0,  // how many it has met
}

// The matrix's tests share some later choices, which add up to `base`. This marks each way to add
// `size` more from below the limit.
fn Marker.mark(
  edit self,
  edit words: [u64],
  matrix: Matrix,
  partners: [Partners],
  size: Size,
  limit: Choice,
  base: Int,
) {
  proved require @is_ready() and @job(matrix, partners, size).is_ready(limit)
  spec job = (old self).job(matrix, partners, size)
  spec is_first = (old @first_forbidden_row) is not none
  claim are_marked(old words, words, job, is_first, base, job.numbering.start(size, limit))
  claim if is_first {
    @forbidden
      == old @forbidden + in_part(job.flags(), words.size, base, job.numbering.start(size, limit))
  }

  has_forbidden =
    @first_forbidden_row is some(row) and (limit > row or partners.any(word => word.forbidden != 0))
  prove every number in 0..job.numbering.start(size, limit) {
    if is_first and not has_forbidden { job.verdict(number) is not :forbidden }
  } by {
    combination_is_below(job.numbering, size, limit, number)
  }

  prove every number in 0..job.numbering.start(size, limit) {
    if matrix.squares == 0 { job.verdict(number) is not :tried }
  }

  proof starts_rise(job.numbering, size)
  proof run_is_alike(job.flags(), words.size, base, 0, job.numbering.start(size, limit))
  if matrix.squares == 0 and not has_forbidden { return }

  numbering = @numbering
  starts = numbering.below[size]
  var refined = List<Partners>()
  for choice in starts[1..].partition_point(end => end <= max(-base, 0))..limit {
    invariant are_marked(old words, words, job, is_first, base, numbering.start(size, choice))
    invariant if is_first {
      @forbidden
        == old @forbidden + in_part(job.flags(), words.size, base, numbering.start(size, choice))
    }

    (start, end) = (base + starts[choice], base + starts[choice + 1])
    if start >= words.size * 64 { break }
    prove starts[choice] <= starts[choice + 1] <= numbering.start(size, limit)
    prove every number in starts[choice]..starts[choice + 1] {
      (job.verdict(number) is not :tried or matrix.has_pair(choice, choice))
        and (job.verdict(number) is :forbidden or not is_forbidden_partner(partners, choice))
    } by {
      last_choice_decides(job, choice, number)
    }

    proof run_is_alike(job.flags(), words.size, base, starts[choice], starts[choice + 1])
    if not has_forbidden and not matrix.has(choice) { continue }
    if (partners[choice / 64].forbidden >> (choice % 64)) & 1 == 1 {
      (from, to) = (max(start, 0), min(end, words.size * 64))
      _ = bits.set_range(edit words, from, to)
      @forbidden += to - from
      continue
    }

    first = numbering.first_of[choice]
    refine(partners, @strips, choice, first, edit refined)
    spec before = words
    proof run_of(numbering, size, choice)
    if size == 3 {
      @holders.restart(choice)
      spec block = @block(matrix, refined, first)
      @mark_block(edit words, matrix, refined, first, start)
      prove every number in 0..numbering.start(2, first) {
        closes(
          @strips,
          matrix,
          refined,
          choice,
          numbering.row_of(number),
          numbering.column_of(number),
        ) == (job.verdict(starts[choice] + number) is not :untried)
      } by {
        block_gives_verdict(job, refined, limit, choice, number)
      }

      prove every number in 0..numbering.start(2, first) {
        is_flagged(job.flags(), starts[choice] + number) == is_flagged(block.flags(), number)
      } by {
        block_gives_verdict(job, refined, limit, choice, number)
        prove is_flagged(block.flags(), number)
          == forbids(job.strips, refined, numbering.row_of(number), numbering.column_of(number))
        prove starts[choice] + number < job.flags().size
      }

      proof run_is_counted(
        job.flags(),
        block.flags(),
        words.size,
        base,
        starts[choice],
        numbering.start(2, first),
      )
      proof block_is_marked(old words, before, words, job, refined, is_first, base, choice)
    } else {
      submatrix = matrix.having(choice, first, edit @holders)
      spec inner = Job { ..job, matrix: submatrix, partners: refined, size: size - 1 }
      prove every number in 0..numbering.start(size - 1, first) {
        inner.verdict(number) == job.verdict(starts[choice] + number) and inner.lets_through(number)
      } by {
        inner_job_gives_verdict(job, inner, limit, choice, number)
      }

      @mark(edit words, submatrix, refined, size - 1, first, start)
      proof starts_rise(numbering, size - 1)

      // Without this step, the next takes a long search.
      prove starts[choice + 1] <= job.flags().size
        and numbering.start(size - 1, first) <= inner.flags().size
      proof run_is_counted(
        job.flags(),
        inner.flags(),
        words.size,
        base,
        starts[choice],
        numbering.start(size - 1, first),
      )
      proof run_is_marked(old words, before, words, job, inner, is_first, base, choice)
    }
  }
}

// Works out what the shared choices say about those below the limit, once there's one more.
inline fn refine(
  partners: [Partners],
  strips: [Strip],
  choice: Choice,
  limit: Choice,
  edit refined: List<Partners>,
) {
  proved require limit <= choice
  claim are_refined(refined, partners, strips, choice, limit)

  refined.clear()
  for index, strip in strips[..limit.ceil_div(64)] {
    invariant refined.size == index
      and are_refined(refined, partners, strips, choice, min(index * 64, limit))

    refined.push(Partners {
      forbidden: partners[index].forbidden | strip.forbidden[choice - strip.first_row],
      met: partners[index].met & strip.met[choice - strip.first_row],
    })
  }
}

// Marks the block that has the rows below the limit, for the tests that have the holders' choice.
simd fn Marker.mark_block(
  edit self,
  edit words: [u64],
  matrix: Matrix,
  partners: [Partners],
  limit: Choice,
  base: Int,
) {
  proved require @holders.are_in(matrix) and @block(matrix, partners, limit).is_ready()
  spec block = (old self).block(matrix, partners, limit)
  claim block.is_closed(old words, words, base, partners.size, 0)
  claim @forbidden
    == old @forbidden + in_part(block.flags(), words.size, base, block.numbering.start(2, limit))

  numbering = @numbering
  strips = @strips
  starts = numbering.below[2]
  spec triangle = Triangle {
    numbering,
    flags: block.flags(),
    limit,
    low: max(-base, 0),
    high: words.size * 64 - base,
  }

  proof strip_is_counted(triangle, 0, limit, limit)
  var count = 0
  for index, columns in partners {
    invariant @holders.are_in(matrix) and @holders.choice == block.choice
    invariant block.is_closed(old words, words, base, index, 0)
    invariant count == triangle.before(index, 0)

    strip = strips[index]
    proof strip_begins(block, old words, words, base, index)
    proof strip_starts_late(triangle, strip, index)
    proof strip_is_counted(triangle, index, max(strip.first_row, limit.ceil_div(32) * 32), limit)
    for half in strip.first_row / 32..limit.ceil_div(32) {
      invariant @holders.are_in(matrix) and @holders.choice == block.choice
      invariant block.is_closed(old words, words, base, index, half * 32)
      invariant count == triangle.before(index, half * 32)

      row = half * 32
      end = min(row + 32, limit)
      spec before = words
      if base + starts[end] <= 0 or base + starts[row] >= words.size * 64 {
        proof tile_adds_nothing(triangle, index, row, end)
        proof tile_is_outside(block, old words, words, base, index, row, end)
        continue
      }

      rows = partners[row / 64]
      tried = tried_pairs(strip, index, row, rows, columns, matrix, edit @holders)
      forbidden = forbidden_pairs(strip, row, end, rows, columns)
      closed = tile.rows_of_either(forbidden, tried)
      prove every r in 0..32 {
        every k in 0..64 {
          has_bit(forbidden[r / 8][r % 8], k) == triangle.has(row + r, index * 64 + k)
        }
      } by {
        if row + r < end {
          row_has(numbering, row + r)
          tile_lies_between(triangle, 0, limit)
          prove strip.fits(numbering, index) and (row + r) / 64 == row / 64
        }
      }

      count += count_in_part(
        forbidden,
        starts,
        row,
        end,
        index,
        base,
        words.size * 64,
        proof_only(triangle),
      )
      prove every r in row..end {
        every k in 0..64 {
          has_bit(closed[r - row], k)
            == (index * 64 + k < numbering.first_of[r]
              and closes(strips, matrix, partners, block.choice, r, index * 64 + k))
        }
      } by {
        prove strip.fits(numbering, index) and r / 64 == row / 64
      }

      write_tile(edit words, numbering, closed, row, end, index, base)
      proof tile_is_closed(block, old words, before, words, closed, base, index, row, end)
    }

    proof strip_ends(
      block,
      old words,
      words,
      base,
      index,
      max(strip.first_row, limit.ceil_div(32) * 32),
    )
  }

  proof triangle_is_counted(triangle, partners.size, limit)
  @forbidden += count
}

// Counts those of a tile's pairs that are in a part, which has `size` bits.
inline fn count_in_part(
  found: Tile,
  starts: [Size],
  row: Choice,
  end: Choice,
  index: Size,
  base: Int,
  size: Int,
  triangle: ProofOnly<Triangle>,
) -> Size {
  proved require triangle.is_valid()
    and starts == triangle.numbering.below[2]
    and row <= end
    and end == min(row + 32, triangle.limit)
  proved require triangle.low == max(-base, 0) and triangle.high == size - base
  proved require every r in 0..32 {
    every k in 0..64 {
      has_bit(found[r / 8][r % 8], k) == triangle.has(row + r, index * 64 + k)
    }
  }

  claim result == triangle.before(index, row + 32) - triangle.before(index, row)

  var rows = tile.rows_of(found)
  proof tile_lies_between(triangle, row, end)
  if base + starts[row] < 0 or base + starts[end] > size {
    for r in 0..end - row {
      invariant every other in 0..32 {
        every k in 0..64 {
          has_bit(rows[other], k)
            == if other < r {
              triangle.counts(row + other, index * 64 + k)
            } else {
              triangle.has(row + other, index * 64 + k)
            }
        }
      }

      at = base + starts[row + r] + index * 64
      rows[r] &= low_bits(max(size - at, 0)) & ~low_bits(max(-at, 0))
    }
  }

  var count = 0
  for r in 0..32 {
    // This lets the compiler drop the overflow guard.
    invariant 0 <= count <= 64 * r
    invariant count == triangle.before(index, row + r) - triangle.before(index, row)

    proof row_is_counted(triangle, index, row + r, rows[r])
    count += rows[r].count_ones()
  }

  count
}

// These two give the tile whose rows start at `row`. `rows` and `columns` are their partners.
inline fn tried_pairs(
  strip: Strip,
  index: Size,
  row: Choice,
  rows: Partners,
  columns: Partners,
  matrix: Matrix,
  edit holders: Holders,
) -> Tile {
  proved require holders.are_in(matrix) and row % 32 == 0
  claim holders.are_in(matrix) and holders.choice == old holders.choice
  claim every r in 0..32 {
    every k in 0..64 {
      has_bit(result[r / 8][r % 8], k)
        == (bit_at(strip.met, strip.first_row, row + r, k)
          and has_bit(rows.met, row % 64 + r)
          and has_bit(columns.met, k)
          and matrix.have_met(holders.choice, row + r, index * 64 + k))
    }
  }

  wanted =
    tile.keep(tile.load(strip.met, row - strip.first_row), half_of(rows.met, row), columns.met)
  var missing = tile.rows_of(wanted), tried = wanted
  tile.clear_tried(edit missing, matrix, edit holders, row, index)
  for i in 0..4 {
    for k in 0..8 { tried[i][k] &= ~missing[i * 8 + k] }
  }

  prove every r in 0..32 { tried[r / 8][r % 8] == wanted[r / 8][r % 8] & ~missing[r] }
  prove every r in 0..32 {
    every k in 0..64 {
      has_bit(wanted[r / 8][r % 8], k)
        == (bit_at(strip.met, strip.first_row, row + r, k)
          and has_bit(rows.met, row % 64 + r)
          and has_bit(columns.met, k))
    }
  }

  prove every r in 0..32 {
    every k in 0..64 {
      has_bit(tried[r / 8][r % 8], k)
        == (has_bit(wanted[r / 8][r % 8], k) and not has_bit(missing[r], k))
    }
  }

  tried
}

inline fn forbidden_pairs(
  strip: Strip,
  row: Choice,
  end: Choice,
  rows: Partners,
  columns: Partners,
) -> Tile {
  proved require row % 32 == 0 and row <= end
  claim every r in 0..32 {
    every k in 0..64 {
      has_bit(result[r / 8][r % 8], k)
        == (row + r < end
          and bit_at(strip.valid, strip.first_row, row + r, k)
          and (bit_at(strip.forbidden, strip.first_row, row + r, k)
            or has_bit(rows.forbidden, row % 64 + r)
            or has_bit(columns.forbidden, k)))
    }
  }

  in_block = u32(low_bits(end - row))
  valid = tile.keep(tile.load(strip.valid, row - strip.first_row), in_block, u64.max_value())
  whole_rows = tile.keep(valid, half_of(rows.forbidden, row), u64.max_value())
  direct = tile.load(strip.forbidden, row - strip.first_row)
  var forbidden = direct
  for i in 0..4 {
    for k in 0..8 {
      forbidden[i][k] = ((direct[i][k] | columns.forbidden) & valid[i][k]) | whole_rows[i][k]
    }
  }

  prove every r in 0..32 {
    forbidden[r / 8][r % 8]
      == ((direct[r / 8][r % 8] | columns.forbidden) & valid[r / 8][r % 8])
        | whole_rows[r / 8][r % 8]
  }

  forbidden
}

// The bits of the 32 rows that start at this one.
inline fn half_of(word: u64, row: Choice) -> u32 {
  claim every r in 0..32 { has_bit(result, r) == has_bit(word, row % 64 + r) } by bits

  u32.wrap(word >> (row % 64))
}

// Sets the bits of a tile's pairs, in the block that starts at `base`.
inline fn write_tile(
  edit words: [u64],
  numbering: Numbering,
  closed: [u64; 32],
  row: Choice,
  end: Choice,
  index: Size,
  base: Int,
) {
  proved require numbering.strength >= 2 and row <= end <= min(row + 32, numbering.choice_count())
  proved require every r in row..end {
    every k in 0..64 {
      if has_bit(closed[r - row], k) { index * 64 + k < numbering.first_of[r] }
    }
  }

  claim is_written(old words, words, numbering, closed, row, end, index, base)

  proof starts_rise(numbering, 2)
  for i, start in numbering.below[2][row..end] {
    invariant is_written(old words, words, numbering, closed, row, row + i, index, base)

    proof row_has(numbering, row + i)

    bits.set_window(edit words, base + index * 64 + start, closed[i])
  }
}
