// Answers each of a tester's questions from as little of the bit vector as it needs.

part rules, proofs/questions

import parallel
import ../basics/bits { Bits }
import ../basics/numbering {
  Choice, Numbering, combination_is_below, combination_is_in_order, decode_is_combination,
  starts_rise,
}
import ../basics/runs { Span, involves }
import ../reading/camera { Camera }
import ../reading/log { Bundle, Column }
import ../recording/coverage { Coverage, is_gap }
import ../recording/recording
import ../recording/selection { Selection, are_same }
import ./gaps { Gaps }
import ./tally { Tally, max_workers }

// The right answers are found by going through the camera's combinations, one by one.
pub spec fn gaps_involving(
  camera: Camera,
  tests: [Bundle],
  numbering: Numbering,
  spans: [Span],
) -> Int {
  range_list(0, numbering.total()).count(number => {
    choices = numbering.combination(numbering.strength, number)
    is_gap(camera, tests, choices) and involves(choices, spans)
  })
}

pub spec fn gaps_within(
  camera: Camera,
  tests: [Bundle],
  numbering: Numbering,
  proposed: [Choice],
) -> Int {
  range_list(0, numbering.total()).count(number => {
    choices = numbering.combination(numbering.strength, number)
    is_gap(camera, tests, choices) and every choice in choices { proposed.has(choice) }
  })
}

pub spec fn forbidden_among(camera: Camera, numbering: Numbering) -> Int {
  range_list(0, numbering.total())
    .count(number => camera.has_forbidden_pair(numbering.combination(numbering.strength, number)))
}

// Whatever it can list is a gap.
pub spec fn are_gaps(gaps: Gaps, camera: Camera, tests: [Bundle]) -> Bool {
  every number in 0..gaps.numbering.total() {
    if gaps.has(number) {
      is_gap(camera, tests, gaps.numbering.combination(gaps.numbering.strength, number))
    }
  }
}

// It gives the numbers that users see.
pub spec fn is_as_written(numbering: Numbering, camera: Camera, strength: Size) -> Bool {
  numbering.setting_of == camera.setting_of and numbering.strength == strength
}

// The two ways to count give the same answers.
pub type Method = by_runs | by_blocks(workers: Size)

// A tally pays for each block and each pair, so it needs many blocks, and large ones.
pub fn quickest_method(camera: Camera, strength: Size, core_count: Size) -> Method {
  numbering = Numbering.new(camera.setting_of, strength)
  if strength < 3 or numbering.total() < 1 << 20 { return :by_runs }
  most_blocks = numbering.below[strength - 2][numbering.choice_count()]
  if numbering.total() / most_blocks < 64 {
    :by_runs
  } else {
    :by_blocks(min(core_count, max_workers))
  }
}

pub data Summary {
  strength: Size,
  total: Size,
  forbidden: Size,
  gaps: Size,
  by_setting: List<Size>,  // the gaps that involve each
}

// A stretch of the vector, with the numbers that users see.
pub data Stretch {
  gaps: Gaps,
  before: Size,  // how many of the wanted gaps come before it
  total: Size,   // how many there are in the whole vector
}

// How many gaps a test would close. They're the gaps of a camera that has only the test's choices.
pub fn closed_by(camera: Camera, tests: [Bundle], strength: Size, choices: [Choice]) -> Size {
  claim every numbering: Numbering {
    if succeeds and is_as_written(numbering, camera, strength) {
      result == gaps_within(camera, tests, numbering, choices)
    }
  }

  spans = choices.map(choice => Span.only(choice))
  selection = Selection.new(camera, spans, strength)

  spec own = selection
  gaps = Gaps.new(Coverage.new(camera, tests, selection))
  prove every numbering: Numbering {
    if is_as_written(numbering, camera, strength) {
      gaps.count_in([], strength, 0, 0, gaps.numbering.total())
        == gaps_within(camera, tests, numbering, choices)
    }
  } by {
    counts_those_within(camera, tests, numbering, own, gaps, choices)
  }

  gaps.count([])
}

// How many gaps involve every one of the spans. Once those are moved to the end, with the smallest
// last, that's a short stretch at the end of the vector.
pub fn count_involving(camera: Camera, tests: [Bundle], strength: Size, spans: [Span]) -> Size {
  require not spans.is_empty()

  claim every numbering: Numbering {
    if succeeds and is_as_written(numbering, camera, strength) {
      result == gaps_involving(camera, tests, numbering, spans)
    }
  }

  wanted = spans.sorted_by(span => -span.size())
  moved = with_spans_last(camera, wanted, strength)
  places = wanted.map(span => moved.places_of(span))
  spec own = moved
  first = places[places.size - 1].first
  gaps = Gaps.new(Coverage.ending_in(camera, tests, moved, first, moved.choice_at.size))
  prove every number in 0..own.numbering.total() {
    if involves(own.numbering.combination(strength, number), places) {
      gaps.has(number) == is_gap(camera, tests, own.choices_of(number))
    }
  } by {
    if number < own.numbering.start(strength, first) {
      combination_is_below(own.numbering, strength, first, number)
    }
  }

  count = gaps.count(places)
  prove every numbering: Numbering {
    if is_as_written(numbering, camera, strength) {
      count == gaps_involving(camera, tests, numbering, spans)
    }
  } by {
    counts_those_involving(camera, tests, numbering, own, gaps, wanted, places)
    order_of_spans_is_ignored(camera, tests, numbering, wanted, spans)
  }

  count
}

// The settings that have none of the spans, and then the spans.
fn with_spans_last(camera: Camera, spans: [Span], strength: Size) -> Selection {
  claim if succeeds {
    result.is_of(camera)
      and result.numbering.strength == strength
      and has_all_involving(result, camera, spans)
  }

  claim if succeeds {
    every span in spans {
      selection.are_together(result.place_of, span.first, span.end)
    }
  }

  settings = selection.fewest_values_first(camera)
  others = settings.filter(other => not spans.any(span => other.first <= span.first < other.end))
  prove every choice, own in camera.setting_of {
    selection.is_in_any(others, choice)
      or any span in spans { camera.setting_of.get(span.first) == own }
  }

  Selection.new(camera, others + spans, strength)
}

pub fn summarize(camera: Camera, tests: [Bundle], strength: Size, method: Method) -> Summary {
  claim every numbering: Numbering {
    if succeeds and is_as_written(numbering, camera, strength) {
      result.total == numbering.total()
        and result.forbidden == forbidden_among(camera, numbering)
        and result.gaps == gaps_involving(camera, tests, numbering, [])
    }
  }

  sorted = Selection.quickest(camera, strength)
  coverage = Coverage.new(camera, tests, sorted)
  gap_count = count_all(camera, tests, coverage)
  (total, forbidden) = (coverage.closed.size, coverage.forbidden)
  prove every numbering: Numbering {
    if is_as_written(numbering, camera, strength) {
      total == numbering.total() and forbidden == forbidden_among(camera, numbering)
    }
  } by {
    counts_the_forbidden(camera, numbering, coverage.selection)
  }

  spans = camera.settings.map(setting => sorted.places_of(setting.span()))
  by_setting: List<Size> = match method {
    :by_runs => {
      gaps = Gaps.new(coverage)
      parallel.map(spans, span => gaps.count([span]))
    }
    :by_blocks(workers) => {
      var tally = Tally.new(coverage, workers)
      places = List.filled_by(sorted.choice_at.size, place => Choice(place))
      for place in places { tally.toggle(place) }
      gains = tally.gains(coverage, places)
      spans.map(span => Size(gains[span.first..span.end].sum()))
    }
  }

  // Counting by blocks isn't proved, but each gap has to be counted for each of its settings.
  if by_setting.sum(count => i128(count)) != i128(gap_count) * strength {
    panic("the settings' gaps don't add up")
  }

  Summary { strength, total, forbidden, gaps: gap_count, by_setting }
}

// Of the gaps that involve the spans, finds a stretch that has those at the positions `from..to`.
pub fn find_page(
  camera: Camera,
  tests: [Bundle],
  strength: Size,
  spans: [Span],
  from: Int,
  to: Int,
  method: Method,
) -> Stretch {
  claim if succeeds { is_as_written(result.gaps.numbering, camera, strength) }
  claim if succeeds {
    result.total == gaps_involving(camera, tests, result.gaps.numbering, spans)
  }

  claim if succeeds { are_gaps(result.gaps, camera, tests) }

  as_written = Selection.as_written(camera, strength)
  spec own = as_written
  if spans.is_empty() and method is :by_blocks(workers) {
    // Recording is several times faster in this order, so it's used to find out where to look.
    (counts, total) = count_in_quickest_order(camera, tests, strength, workers)
    first = counts.partition_point(count => count <= from) - 1
    end = max(counts.partition_point(count => count < min(to, total)), first)
    gaps = Gaps.new(Coverage.ending_in(camera, tests, as_written, first, end))
    proof numbers_are_as_written(own)

    // Counting by blocks isn't proved, but it has to agree with the counts that are.
    if counts.last() != total or counts[end] - counts[first] != gaps.count([]) {
      panic("the gaps before a page were miscounted")
    }

    return Stretch { gaps, before: counts[first], total }
  }

  gaps = Gaps.new(Coverage.new(camera, tests, as_written))
  total = gaps.count(spans)
  proof numbers_are_as_written(own)
  proof counts_as_written(camera, tests, gaps, spans)
  Stretch { gaps, before: 0, total }
}

// Returns the running counts, and how many gaps there are in all.
fn count_in_quickest_order(
  camera: Camera,
  tests: [Bundle],
  strength: Size,
  workers: Size,
) -> (List<Size>, Size) {
  claim every numbering: Numbering {
    if succeeds and is_as_written(numbering, camera, strength) {
      result.1 == gaps_involving(camera, tests, numbering, [])
    }
  }

  coverage = Coverage.new(camera, tests, Selection.quickest(camera, strength))
  total = count_all(camera, tests, coverage)
  (running_counts(camera, coverage, workers), total)
}

fn count_all(camera: Camera, tests: [Bundle], coverage: Coverage) -> Size {
  proved require coverage.selection.is_whole(camera) and coverage.is_of(camera, tests)
  proved require coverage.origin == 0
    and coverage.closed.size == coverage.selection.numbering.total()
  claim every numbering: Numbering {
    if is_as_written(numbering, camera, coverage.selection.numbering.strength) {
      result == gaps_involving(camera, tests, numbering, [])
    }
  } by {
    counts_all(camera, tests, numbering, coverage)
  }

  coverage.closed.count_clear()
}

// For each n, how many gaps have only the camera's first n choices. They're the first to be listed.
pub fn running_counts(camera: Camera, coverage: Coverage, workers: Size) -> List<Size> {
  var tally = Tally.new(coverage, workers), counts: List<Size> = [0]
  for setting in camera.settings {
    places = coverage.selection.places_of(setting.span()).choices()
    for gain in tally.gains(coverage, places) { counts.push(counts[counts.size - 1] + gain) }
    for place in places { tally.toggle(place) }
  }

  counts
}
