part of gaps

spec fn Gaps.is_run(self, start: Int, end: Int) -> Bool {
  @origin <= start <= end <= @origin + @bits.bits.size
}

proof fn counts_join(
  gaps: Gaps,
  spans: [Span],
  size: Int,
  base: Int,
  from: Int,
  middle: Int,
  to: Int,
) {
  require from <= middle <= to
  claim gaps.count_in(spans, size, base, from, to)
    == gaps.count_in(spans, size, base, from, middle) + gaps.count_in(spans, size, base, middle, to)
  decreases to - middle

  if middle < to { counts_join(gaps, spans, size, base, from, middle, to - 1) }
}

proof fn none_is_counted(gaps: Gaps, spans: [Span], size: Int, base: Int, from: Int, to: Int) {
  require every number in from..to {
    not (gaps.has(base + number) and involves(gaps.numbering.combination(size, number), spans))
  }

  claim gaps.count_in(spans, size, base, from, to) == 0
  decreases to - from

  if from < to { none_is_counted(gaps, spans, size, base, from, to - 1) }
}

proof fn each_is_counted(gaps: Gaps, spans: [Span], size: Int, base: Int, from: Int, to: Int) {
  require gaps.is_run(base + from, base + to),
    every number in from..to { involves(gaps.numbering.combination(size, number), spans) }
  claim gaps.count_in(spans, size, base, from, to)
    == gaps.bits.bits.clear_in(base + from - gaps.origin, base + to - gaps.origin)
  decreases to - from

  if from < to { each_is_counted(gaps, spans, size, base, from, to - 1) }
}

proof fn all_are_counted(gaps: Gaps) {
  claim gaps.count_in([], gaps.numbering.strength, 0, 0, gaps.numbering.total())
    == gaps.bits.bits.clear_in(0, gaps.bits.bits.size)

  (size, end) = (gaps.numbering.strength, gaps.origin + gaps.bits.bits.size)
  each_is_counted(gaps, [], size, 0, gaps.origin, end)
  none_is_counted(gaps, [], size, 0, end, gaps.numbering.total())
}

// Each span needs a choice of its own.
proof fn needs_a_choice_each(choices: [Choice], spans: [Span]) {
  require involves(choices, spans),
    every j, span in spans {
      every i in 0..j { spans[i].end <= span.first }
    }

  claim spans.size <= choices.size
  decreases spans.size

  if spans.last() is some(span) {
    if choices.find_where(choice => span.first <= choice < span.end) is some(at) {
      rest = choices[..at] + choices[at + 1..]

      needs_a_choice_each(rest, spans[..spans.size - 1])
    }
  }
}

proof fn too_many_spans(gaps: Gaps, spans: [Span], size: Size, base: Int, from: Int, to: Int) {
  require runs.are_in_order(gaps.numbering, spans), spans.size > size
  claim gaps.count_in(spans, size, base, from, to) == 0

  prove every number in from..to {
    not involves(gaps.numbering.combination(size, number), spans)
  } by {
    if involves(gaps.numbering.combination(size, number), spans) {
      needs_a_choice_each(gaps.numbering.combination(size, number), spans)
    }
  }
}

spec fn Gaps.can_count(self, spans: [Span], size: Int) -> Bool {
  1 <= size <= @numbering.strength and spans.size >= 1 and runs.are_in_order(@numbering, spans)
}

// No combination that ends before the last span involves it.
proof fn span_comes_first(gaps: Gaps, spans: [Span], size: Size, base: Int) {
  require gaps.can_count(spans, size)

  spec span = spans[spans.size - 1]
  claim gaps.count_in(spans, size, base, 0, gaps.numbering.start(size, span.first)) == 0

  prove every number in 0..gaps.numbering.start(size, span.first) {
    not span.is_in(gaps.numbering.combination(size, number))
  } by {
    combination_is_below(gaps.numbering, size, span.first, number)
  }
}

// Each one that ends in it does.
proof fn span_is_counted(gaps: Gaps, spans: [Span], size: Size, base: Int) {
  require gaps.can_count(spans, size), spans.size == 1

  spec from = gaps.numbering.start(size, spans[0].first)
  spec to = gaps.numbering.start(size, spans[0].end)

  require gaps.is_run(base + from, base + to)

  claim gaps.count_in(spans, size, base, 0, to)
    == gaps.bits.bits.clear_in(base + from - gaps.origin, base + to - gaps.origin)

  prove every number in from..to { spans[0].is_in(gaps.numbering.combination(size, number)) } by {
    last_choice_is_below(gaps.numbering, size, spans[0].end, number)
  }

  span_comes_first(gaps, spans, size, base)
  each_is_counted(gaps, spans, size, base, from, to)
}

proof fn row_is_counted(gaps: Gaps, spans: [Span], base: Int, limit: Choice) {
  require gaps.can_count(spans, 1),
    spans.size == 1,
    spans[0].end <= limit <= gaps.numbering.choice_count()
  require gaps.is_run(base + spans[0].first, base + spans[0].end)
  claim gaps.count_in(spans, 1, base, 0, gaps.numbering.start(1, limit)) == gaps.bits.bits.clear_in(
    base + spans[0].first - gaps.origin,
    base + spans[0].end - gaps.origin,
  )

  choices_number_themselves(gaps.numbering)
  span_is_counted(gaps, spans, 1, base)
}

// With no choice to spare, a combination that ends after the last span doesn't involve them all.
proof fn last_span_needs_last_choice(
  gaps: Gaps,
  spans: [Span],
  size: Size,
  base: Int,
  limit: Choice,
) {
  require gaps.can_count(spans, size)

  spec end = spans[spans.size - 1].end

  require end <= limit <= gaps.numbering.choice_count()

  claim if spans.size == size {
    gaps.count_in(spans, size, base, 0, gaps.numbering.start(size, limit))
      == gaps.count_in(spans, size, base, 0, gaps.numbering.start(size, end))
  }

  decreases limit

  if end < limit and spans.size == size {
    last_span_needs_last_choice(gaps, spans, size, base, limit - 1)
    run_is_counted(gaps, spans, size, base, limit - 1)
    too_many_spans(
      gaps,
      spans,
      size - 1,
      base + gaps.numbering.start(size, limit - 1),
      0,
      gaps.numbering.start(size - 1, gaps.numbering.first_of[limit - 1]),
    )
  }
}

// A choice of a later setting comes after the whole span.
proof fn later_setting(numbering: Numbering, span: Span, choice: Choice) {
  require span.end <= choice < numbering.choice_count(),
    numbering.first_of[span.end - 1] <= span.first
  require numbering.first_of[choice] > numbering.first_of[span.first]
  claim span.end <= numbering.first_of[choice]
}

// The combinations that end with a choice count as shorter ones do, without any span that it's in.
proof fn run_is_counted(gaps: Gaps, spans: [Span], size: Size, base: Int, choice: Choice) {
  require gaps.can_count(spans, size)

  spec numbering = gaps.numbering
  spec span = spans[spans.size - 1]

  require span.first <= choice < numbering.choice_count()

  spec first = numbering.first_of[choice]
  spec start = numbering.start(size, choice)
  spec count = numbering.start(size - 1, first)
  spec rest = if choice < span.end { spans[..spans.size - 1] } else { spans }
  claim gaps.count_in(spans, size, base, 0, numbering.start(size, choice + 1))
    == gaps.count_in(spans, size, base, 0, start)
      + gaps.count_in(rest, size - 1, base + start, 0, count)
  claim if choice >= span.end and first <= span.first {
    gaps.count_in(rest, size - 1, base + start, 0, count) == 0
  }

  claim if choice < span.end { first == numbering.first_of[span.first] }

  prove every number in 0..count {
    involves(numbering.combination(size, start + number), spans)
        == involves(numbering.combination(size - 1, number), rest)
      and (first > span.first or not span.is_in(numbering.combination(size - 1, number)))
  } by {
    splits_off(numbering, size, choice, number)
  }

  count_shifts(gaps, spans, rest, size, base, start, count)
  counts_join(gaps, spans, size, base, 0, start, start + count)
  if choice >= span.end and first <= span.first {
    none_is_counted(gaps, rest, size - 1, base + start, 0, count)
  }

  if choice < span.end {
    prove numbering.setting_of[span.end - 1] <= numbering.setting_of[span.first]
  }
}

proof fn count_shifts(
  gaps: Gaps,
  spans: [Span],
  rest: [Span],
  size: Int,
  base: Int,
  start: Int,
  count: Int,
) {
  require every number in 0..count {
    involves(gaps.numbering.combination(size, start + number), spans)
      == involves(gaps.numbering.combination(size - 1, number), rest)
  }

  claim gaps.count_in(spans, size, base, start, start + count)
    == gaps.count_in(rest, size - 1, base + start, 0, count)
  decreases count

  if count > 0 {
    count_shifts(gaps, spans, rest, size, base, start, count - 1)
  }
}
