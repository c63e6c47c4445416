// Answers each of a tester's questions from as little of the bit vector as it needs.
import ./camera { Camera }
import ./coverage { Coverage }
import ./gaps { Gaps }
import ./log { Bundle }
import ./numbering { Choice }
import ./runs { Span }
import ./selection { Selection }

// How many gaps a test would close. They're the gaps of a camera that has only the test's choices.
pub fn closed_by(camera: Camera, tests: [Bundle], strength: Size, choices: [Choice]) -> Size {
  selection = Selection.new(camera, choices.map(choice => Span.only(choice)), strength)
  Gaps.new(Coverage.new(camera, tests, selection)).count([])
}

// How many gaps involve every one of the spans. Once those are moved to the end, with the narrowest
// last, that's a short stretch at the end of the vector.
pub fn count_involving(camera: Camera, tests: [Bundle], strength: Size, spans: [Span]) -> Size {
  require not spans.is_empty()

  wanted = spans.sorted_by(span => -span.size())
  others = selection.fewest_values_first(camera)
    .filter(other => not spans.any(span => other.first <= span.first < other.end))
  moved = Selection.new(camera, others + wanted, strength)
  places = wanted.map(span => moved.places_of(span))
  last = places[places.size - 1]
  Gaps.new(Coverage.ending_in(camera, tests, moved, last.first, last.end)).count(places)
}
