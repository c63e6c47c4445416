// Counts the gaps, once all the tests are recorded.
import ./bits { CountedBits }
import ./coverage { Coverage }
import ./numbering { Numbering }
import ./runs { Span }

pub type Gaps { pub readonly numbering: Numbering, pub readonly forbidden: Size, bits: CountedBits }

pub fn Gaps.new(take coverage: Coverage) -> Gaps {
  (numbering, closed, forbidden) = coverage.into_parts()
  Gaps { numbering, forbidden, bits: CountedBits.new(closed) }
}

// How many gaps involve every one of the spans. With no spans, that's all of them.
pub fn Gaps.count(self, spans: [Span]) -> Size {
  var count = 0
  runs.each_involving(@numbering, spans, (start, end) => { count += @bits.count_clear(start, end) })
  count
}
