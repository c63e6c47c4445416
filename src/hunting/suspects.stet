// Pages through the suspects: those in the most failed tests first, and then the lowest numbers.
//
// There can be too many to sort. So one pass counts them in *buckets*, which each have a stretch of
// that order, and a second keeps just those in the page's buckets.
import parallel
import ../basics/indexes
import ../basics/numbering { Choice }
import ../basics/runs { Span }
import ./hunt { Hunt, Suspect }

pub data Page { suspects: List<Suspect>, total: Size }

// For each count, from the most down, there's a row of buckets that each have 2^shift numbers.
type Buckets { most: Size, per_row: Size, shift: Size }

// There are about this many buckets, or else one for each count.
fn Buckets.new(hunt: Hunt, about: Size) -> Buckets {
  (most, last) = (hunt.failures.size, hunt.numbering.total())
  var shift = 0
  while last >> shift > about / max(most, 1) { shift += 1 }
  Buckets { most, per_row: (last >> shift) + 1, shift }
}

inline fn Buckets.of(self, suspect: Suspect) -> Size {
  (@most - suspect.count) * @per_row + (suspect.number >> @shift)
}

// Of the suspects that involve the spans, finds those at the positions `from..to`.
pub fn find_page(hunt: Hunt, spans: [Span], from: Int, to: Int, about: Size = 1 << 16) -> Page {
  buckets = Buckets.new(hunt, about)
  before = running_counts(hunt, spans, buckets)
  total = before[before.size - 1]
  if from >= total { return Page { suspects: [], total } }

  first = before.partition_point(count => count <= from) - 1
  last = before.partition_point(count => count < min(to, total)) - 1
  fewest = buckets.most - last / buckets.per_row
  by_failure = parallel.filled_by(hunt.failures.size, index => {
    var own = List<Suspect>()
    each_new(hunt, index, spans, fewest, suspect => {
      if first <= buckets.of(suspect) <= last { own.push(suspect) }
    })

    own
  })

  var kept = by_failure.join([])
  kept.sort_by(suspect => (-suspect.count, suspect.number))
  suspects = kept[from - before[first]..min(to, total) - before[first]]
  parallel.each_index(suspects.size, index => hunt.check(suspects[index]))
  Page { suspects, total }
}

// How many suspects come before each bucket, and then how many there are in all.
fn running_counts(hunt: Hunt, spans: [Span], buckets: Buckets) -> List<Size> {
  sizes = parallel.fold(
    hunt.failures.size,
    32,
    List.filled(buckets.most * buckets.per_row, Size(0)),
    (edit counts, index) => {
      each_new(hunt, index, spans, 1, suspect => { counts[buckets.of(suspect)] += 1 })
    },
    (edit counts, take more) => {
      for bucket, count in more { counts[bucket] += count }
    },
  )

  var before: List<Size> = [0]
  for bucket, size in sizes { before.push(before[bucket] + size) }
  before
}

// Visits a failure's suspects that involve the spans, and that no earlier failure has.
fn each_new(hunt: Hunt, index: Size, spans: [Span], at_least: Size, visit: fn(Suspect)) {
  if not has_each_span(hunt.failures[index].choices, spans) { return }
  hunt.each_suspect(index, indexes.all(hunt.failures.size), at_least, sighting => {
    is_new = sighting.suspect.count == 1 or indexes.first(sighting.failures) == index
    if is_new and has_each_span(sighting.choices, spans) { visit(sighting.suspect) }
  })
}

inline fn has_each_span(choices: [Choice], spans: [Span]) -> Bool {
  spans.all(span => choices.any(choice => span.first <= choice < span.end))
}
