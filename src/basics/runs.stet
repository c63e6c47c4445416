// Finds the combinations that involve some settings or choices, as runs of consecutive numbers.
import ./numbering { Choice, Numbering }

// The choices `first..end`, which all belong to one setting. A combination *involves* a span if it
// has one of them.
pub data Span { first: Choice, end: Choice } where first < end

pub fn Span.only(choice: Choice) -> Span { Span { first: choice, end: choice + 1 } }

pub fn Span.size(self) -> Size { @end - @first }

pub fn Span.choices(self) -> List<Choice> {
  List.filled_by(@size(), index => Choice(@first + index))
}

pub spec fn Span.is_in(self, choices: [Choice]) -> Bool {
  any choice in choices { @first <= choice < @end }
}

pub spec fn involves(choices: [Choice], spans: [Span]) -> Bool {
  every span in spans { span.is_in(choices) }
}

// Whether the spans are of different settings, and in order.
pub fn are_in_order(numbering: Numbering, spans: [Span]) -> Bool {
  every j, span in spans {
    span.end <= numbering.first_of.size
      and numbering.first_of[span.end - 1] <= span.first
      and every i in 0..j { spans[i].end <= numbering.first_of[span.first] }
  }
}

// Calls `visit` with the start and end of each run, in order. Together, the runs have the numbers
// of the combinations that involve every span. The spans are of different settings, and in order.
pub fn each_involving(numbering: Numbering, spans: [Span], visit: fn(Size, Size)) {
  if spans.is_empty() {
    visit(0, numbering.total())
  } else if spans.size <= numbering.strength {
    each_below(numbering, numbering.strength, numbering.choice_count(), 0, spans, visit)
  }
}

// The later choices are fixed, and add up to `base`. This picks the last of the `size` that are
// left, which is either in the last span, or in a later setting if there's a choice to spare.
fn each_below(
  numbering: Numbering,
  size: Size,
  limit: Choice,
  base: Size,
  spans: [Span],
  visit: fn(Size, Size),
) {
  require 1 <= spans.size <= size

  // If too few settings are left, stop now. At a high strength, that's true of most calls.
  starts = numbering.below[size]
  if starts[limit] == 0 { return }

  span = spans[spans.size - 1]
  first = numbering.first_of[span.first]
  if spans.size == 1 {
    visit(base + starts[span.first], base + starts[span.end])
  } else {
    for choice in span.first..span.end {
      each_below(numbering, size - 1, first, base + starts[choice], spans[..spans.size - 1], visit)
    }
  }

  if spans.size == size { return }
  var later = span.end
  while later < limit and numbering.first_of[later] == first { later += 1 }
  if size == 2 {
    // Most runs are these short ones, where the span has the first choice, so they skip the call.
    for start in starts[later..limit] { visit(base + start + span.first, base + start + span.end) }

    return
  }

  for choice in later..limit {
    each_below(numbering, size - 1, numbering.first_of[choice], base + starts[choice], spans, visit)
  }
}
