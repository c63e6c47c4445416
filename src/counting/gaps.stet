// Counts the gaps and pages through them, once all the tests are recorded.

part proofs/gaps

import ../basics/bits { CountedBits }
import ../basics/numbering {
  Choice, Numbering, choices_number_themselves, combination_is_below, first_choices_rise,
  last_choice_is_below, run_of, splits_off, starts_rise,
}
import ../basics/runs { Span, involves }
import ../recording/coverage { Coverage }

pub type Gaps { pub readonly numbering: Numbering, origin: Size, bits: CountedBits }
  claim @numbering.strength >= 1 and @origin + @bits.bits.size <= @numbering.total()

// Whether this number's bit is in the vector, and clear.
pub spec fn Gaps.has(self, number: Int) -> Bool {
  @origin <= number < @origin + @bits.bits.size and not @bits.bits.is_set(number - @origin)
}

// Of the numbers `from..to` of the combinations of `size` choices, counts those that involve the
// spans, and make a gap with some later choices that add up to `base`.
pub spec fn Gaps.count_in(self, spans: [Span], size: Int, base: Int, from: Int, to: Int) -> Int {
  decreases to - from

  if to <= from { return 0 }
  @count_in(spans, size, base, from, to - 1)
    + Int(@has(base + to - 1) and involves(@numbering.combination(size, to - 1), spans))
}

pub fn Gaps.new(take coverage: Coverage) -> Gaps {
  require coverage.selection.numbering.strength >= 1

  claim result.numbering == (old coverage).selection.numbering
  claim every number in 0..result.numbering.total() {
    result.has(number) == (old coverage).has_gap(number)
  }

  (selection, origin, closed) = coverage.into_parts()
  Gaps { numbering: selection.numbering, origin, bits: CountedBits.new(closed) }
}

// How many gaps involve every one of the spans. With no spans, that's all of them.
pub fn Gaps.count(self, spans: [Span]) -> Size {
  require runs.are_in_order(@numbering, spans)

  spec total = @numbering.total()
  claim result == @count_in(spans, @numbering.strength, 0, 0, total)

  if spans.is_empty() {
    proof all_are_counted(self)
    return @bits.count_clear(0, @bits.bits.size)
  }

  if spans.size > @numbering.strength {
    proof too_many_spans(self, spans, @numbering.strength, 0, 0, total)
    return 0
  }

  @count_below(@numbering.strength, @numbering.choice_count(), 0, spans)
}

// This goes through the same runs as `runs.each_involving`, which a proof can't follow.
fn Gaps.count_below(self, size: Size, limit: Choice, base: Size, spans: [Span]) -> Size {
  require 1 <= spans.size <= size

  proved require size <= @numbering.strength and runs.are_in_order(@numbering, spans)
  proved require spans[spans.size - 1].end <= limit <= @numbering.choice_count()
  claim result == @count_in(spans, size, base, 0, @numbering.start(size, limit))

  starts = @numbering.below[size]
  if starts[limit] == 0 { return 0 }

  span = spans[spans.size - 1]
  first = @numbering.first_of[span.first]
  var count: Size = 0
  proof span_comes_first(self, spans, size, base)
  if spans.size == 1 {
    count = @count_run(base + starts[span.first], base + starts[span.end])
    proof span_is_counted(self, spans, size, base)
  } else {
    for choice in span.first..span.end {
      invariant count == @count_in(spans, size, base, 0, @numbering.start(size, choice))

      proof run_is_counted(self, spans, size, base, choice)
      count += @count_below(size - 1, first, base + starts[choice], spans[..spans.size - 1])
    }
  }

  proof last_span_needs_last_choice(self, spans, size, base, limit)
  if spans.size == size { return count }
  var later = span.end
  while later < limit and @numbering.first_of[later] == first {
    invariant span.end <= later <= limit
      and count == @count_in(spans, size, base, 0, @numbering.start(size, later))

    proof run_is_counted(self, spans, size, base, later)
    later += 1
  }

  for choice in later..limit {
    invariant count == @count_in(spans, size, base, 0, @numbering.start(size, choice))

    proof later_setting(@numbering, span, choice)
    proof run_is_counted(self, spans, size, base, choice)
    start = base + starts[choice]
    if size == 2 {
      count += @count_run(start + span.first, start + span.end)
      proof row_is_counted(self, spans, start, @numbering.first_of[choice])
    } else {
      count += @count_below(size - 1, @numbering.first_of[choice], start, spans)
    }
  }

  count
}

inline fn Gaps.count_run(self, start: Int, end: Int) -> Size {
  claim @is_run(start, end) and result == @bits.bits.clear_in(start - @origin, end - @origin)

  @bits.count_clear(start - @origin, end - @origin)
}

// Of the gaps that `count` counts, this visits the numbers of those at the positions `from..to`.
pub fn Gaps.each_between(self, spans: [Span], from: Size, to: Size, visit: fn(Size)) {
  var passed = 0
  @each_run(spans, (start, end) => {
    if passed >= to { return }
    in_run = @bits.count_clear(start, end)
    for position in max(from, passed)..min(to, passed + in_run) {
      visit(@find(start, position - passed))
    }

    passed += in_run
  })
}

// Skips some gaps from the bit `start` on, and returns the next one's number.
inline fn Gaps.find(self, start: Size, skip: Size) -> Size {
  claim @has(result) and @bits.bits.clear_in(start, result - @origin) == skip

  @origin + @bits.find_clear(start, skip)
}

// Visits runs of bits. If there are any spans, all that involves them has to be in the vector.
inline fn Gaps.each_run(self, spans: [Span], visit: fn(Size, Size)) {
  if spans.is_empty() { return visit(0, @bits.bits.size) }
  runs.each_involving(@numbering, spans, (start, end) => visit(start - @origin, end - @origin))
}
