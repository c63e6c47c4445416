// Counts the gaps and pages through them, once all the tests are recorded.
import ./bits { CountedBits }
import ./coverage { Coverage }
import ./numbering { Numbering }
import ./runs { Span }

pub type Gaps { pub readonly numbering: Numbering, origin: Size, bits: CountedBits }

pub fn Gaps.new(take coverage: Coverage) -> Gaps {
  (selection, origin, closed) = coverage.into_parts()
  Gaps { numbering: selection.numbering, origin, bits: CountedBits.new(closed) }
}

// How many gaps involve every one of the spans. With no spans, that's all of them.
pub fn Gaps.count(self, spans: [Span]) -> Size {
  var count = 0
  @each_run(spans, (start, end) => { count += @bits.count_clear(start, end) })
  count
}

// Of the gaps that `count` counts, this visits the numbers of those at the positions `from..to`.
pub fn Gaps.each_between(self, spans: [Span], from: Size, to: Size, visit: fn(Size)) {
  var passed = 0
  @each_run(spans, (start, end) => {
    if passed >= to { return }
    in_run = @bits.count_clear(start, end)
    for position in max(from, passed)..min(to, passed + in_run) {
      visit(@origin + @bits.find_clear(start, position - passed))
    }

    passed += in_run
  })
}

// Visits runs of bits. If there are any spans, all that involves them has to be in the vector.
inline fn Gaps.each_run(self, spans: [Span], visit: fn(Size, Size)) {
  if spans.is_empty() { return visit(0, @bits.bits.size) }
  runs.each_involving(@numbering, spans, (start, end) => visit(start - @origin, end - @origin))
}
