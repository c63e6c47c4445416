// Answers each of a tester's questions from as little of the bit vector as it needs.
import parallel
import ./camera { Camera }
import ./coverage { Coverage }
import ./gaps { Gaps }
import ./log { Bundle }
import ./numbering { Choice, Numbering }
import ./runs { Span }
import ./selection { Selection }
import ./tally { Tally, max_workers }

// The two ways to count give the same answers.
pub type Method = by_runs | by_blocks(workers: Size)

// A tally pays for each block and each pair, so it needs many blocks, and large ones.
pub fn quickest_method(camera: Camera, strength: Size, core_count: Size) -> Method {
  numbering = Numbering.new(camera.setting_of, strength)
  if strength < 3 or numbering.total() < 1 << 20 { return :by_runs }
  most_blocks = numbering.below[strength - 2][numbering.choice_count()]
  if numbering.total() / most_blocks < 64 {
    :by_runs
  } else {
    :by_blocks(min(core_count, max_workers))
  }
}

pub data Summary {
  strength: Size,
  total: Size,
  forbidden: Size,
  gaps: Size,
  by_setting: List<Size>,  // the gaps that involve each
}

// A stretch of the vector, with the numbers that users see.
pub data Stretch {
  gaps: Gaps,
  before: Size,  // how many of the wanted gaps come before it
  total: Size,   // how many there are in the whole vector
}

// How many gaps a test would close. They're the gaps of a camera that has only the test's choices.
pub fn closed_by(camera: Camera, tests: [Bundle], strength: Size, choices: [Choice]) -> Size {
  selection = Selection.new(camera, choices.map(choice => Span.only(choice)), strength)
  Gaps.new(Coverage.new(camera, tests, selection)).count([])
}

// How many gaps involve every one of the spans. Once those are moved to the end, with the narrowest
// last, that's a short stretch at the end of the vector.
pub fn count_involving(camera: Camera, tests: [Bundle], strength: Size, spans: [Span]) -> Size {
  require not spans.is_empty()

  wanted = spans.sorted_by(span => -span.size())
  others = selection.fewest_values_first(camera)
    .filter(other => not spans.any(span => other.first <= span.first < other.end))
  moved = Selection.new(camera, others + wanted, strength)
  places = wanted.map(span => moved.places_of(span))
  last = places[places.size - 1]
  Gaps.new(Coverage.ending_in(camera, tests, moved, last.first, last.end)).count(places)
}

pub fn summarize(camera: Camera, tests: [Bundle], strength: Size, method: Method) -> Summary {
  sorted = Selection.new(camera, selection.fewest_values_first(camera), strength)
  coverage = Coverage.new(camera, tests, sorted)
  (total, forbidden) = (coverage.closed.size, coverage.forbidden)
  spans = camera.settings.map(setting => sorted.places_of(setting.span()))
  by_setting: List<Size> = match method {
    :by_runs => {
      gaps = Gaps.new(coverage)
      parallel.map(spans, span => gaps.count([span]))
    }
    :by_blocks(workers) => {
      var tally = Tally.new(coverage, workers)
      places = List.filled_by(sorted.choice_at.size, place => Choice(place))
      for place in places { tally.toggle(place) }
      gains = tally.gains(coverage, places)
      spans.map(span => Size(gains[span.first..span.end].sum()))
    }
  }

  gaps = Size(by_setting.sum(count => i128(count)) / strength)
  Summary { strength, total, forbidden, gaps, by_setting }
}

// Of the gaps that involve the spans, finds a stretch that has those at the positions `from..to`.
pub fn find_page(
  camera: Camera,
  tests: [Bundle],
  strength: Size,
  spans: [Span],
  from: Int,
  to: Int,
  method: Method,
) -> Stretch {
  as_written = Selection.as_written(camera, strength)
  if spans.is_empty() and method is :by_blocks(workers) {
    // Recording is several times faster in this order, so it's used to find out where to look.
    sorted = Selection.new(camera, selection.fewest_values_first(camera), strength)
    counts = running_counts(camera, Coverage.new(camera, tests, sorted), workers)
    first = counts.partition_point(count => count <= from) - 1
    end = max(counts.partition_point(count => count < min(to, counts[counts.size - 1])), first)
    gaps = Gaps.new(Coverage.ending_in(camera, tests, as_written, first, end))
    return Stretch { gaps, before: counts[first], total: counts[counts.size - 1] }
  }

  gaps = Gaps.new(Coverage.new(camera, tests, as_written))
  total = gaps.count(spans)
  Stretch { gaps, before: 0, total }
}

// For each n, how many gaps have only the camera's first n choices. They're the first to be listed.
pub fn running_counts(camera: Camera, coverage: Coverage, workers: Size) -> List<Size> {
  var tally = Tally.new(coverage, workers), counts: List<Size> = [0]
  for setting in camera.settings {
    places = coverage.selection.places_of(setting.span()).choices()
    for gain in tally.gains(coverage, places) { counts.push(counts[counts.size - 1] + gain) }
    for place in places { tally.toggle(place) }
  }

  counts
}
