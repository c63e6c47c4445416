// Counts the gaps and pages through them, once all the tests are recorded.
import ./bits { CountedBits }
import ./coverage { Coverage }
import ./numbering { Numbering }
import ./runs { Span }

pub type Gaps { pub readonly numbering: Numbering, pub readonly forbidden: Size, bits: CountedBits }

pub fn Gaps.new(take coverage: Coverage) -> Gaps {
  (numbering, closed, forbidden) = coverage.into_parts()
  Gaps { numbering, forbidden, bits: CountedBits.new(closed) }
}

// How many gaps involve every one of the spans. With no spans, that's all of them.
pub fn Gaps.count(self, spans: [Span]) -> Size {
  var count = 0
  runs.each_involving(@numbering, spans, (start, end) => { count += @bits.count_clear(start, end) })
  count
}

// Of the gaps that `count` counts, this visits the numbers of those at the places `from..to`.
pub fn Gaps.each_between(self, spans: [Span], from: Size, to: Size, visit: fn(Size)) {
  var passed = 0
  runs.each_involving(@numbering, spans, (start, end) => {
    if passed >= to { return }
    in_run = @bits.count_clear(start, end)
    for place in max(from, passed)..min(to, passed + in_run) {
      visit(@bits.find_clear(start, place - passed))
    }

    passed += in_run
  })
}
