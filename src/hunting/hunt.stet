// Finds the *suspects*: the combinations that a failed test has, and no passed test has.
//
// Each failed test gets a bit vector of just its own combinations, as a proposed test does in
// `try`, and the passed tests are recorded in it. Its clear bits are then its suspects. There may
// be hundreds of millions, so they're never listed, but walked through as often as is needed.

part hunt_rules

import parallel
import ../basics/bits
import ../basics/indexes { Indexes }
import ../basics/numbering { Choice, Numbering, combination_round_trip, decode_is_combination }
import ../basics/runs { Span }
import ../counting/questions { adds_nothing, repeats_try_nothing }
import ../reading/camera { Camera }
import ../reading/log { Bundle, FailedLine }
import ../recording/coverage { Coverage }
import ../recording/selection { Selection }

// A failed test, and the first line that says so.
pub data Failure { line: Size, choices: List<Choice>, coverage: Coverage }

pub type Hunt {
  pub readonly numbering: Numbering,
  pub readonly failures: List<Failure>,       // each different one, in the order of the log
  pub readonly failures_with: List<Indexes>,  // for each choice

  // What it was made from.
  camera: ProofOnly<Camera>,
  pub readonly passed: List<Bundle>,
  pub readonly failed: ProofOnly<List<FailedLine>>,
}
  claim @numbering.setting_of == @camera.setting_of
  claim are_different_tests(@failures.map(failure => failure.choices), @failed)
  claim every failure in @failures { failure.is_of(@camera, @passed, @numbering.strength) }

// A suspect, and how many failures have it.
pub data Suspect { number: Size, count: Size }

// A suspect that a walk has come to, and which failures have it.
pub data Sighting { suspect: Suspect, choices: [Choice], failures: [u64] }

pub fn Hunt.new(
  camera: Camera,
  take passed: List<Bundle>,
  failed: [FailedLine],
  strength: Size,
) -> Hunt {
  claim if succeeds {
    result.passed == old passed
      and result.failed == failed
      and result.numbering.setting_of == camera.setting_of
      and result.numbering.strength == strength
  }

  numbering = Numbering.new(camera.setting_of, strength)
  failures =
    parallel.map(first_of_each(failed), logged => Failure.new(camera, passed, logged, strength))

  var failures_with = List.filled(camera.setting_of.size, indexes.empty(failures.size))
  for index, failure in failures {
    for choice in failure.choices { indexes.add(edit failures_with[choice], index) }
  }

  Hunt {
    numbering,
    failures,
    failures_with,
    camera: proof_only(camera),
    passed,
    failed: proof_only(failed),
  }
}

fn first_of_each(failed: [FailedLine]) -> List<FailedLine> {
  claim are_different_tests(result.map(logged => logged.choices), failed)

  var seen = Set<List<Choice>>(), firsts = List<FailedLine>()
  for logged in failed {
    if seen.has(logged.choices) { continue }
    seen.add(logged.choices)
    firsts.push(logged)
  }

  firsts
}

fn Failure.new(camera: Camera, passed: [Bundle], logged: FailedLine, strength: Size) -> Failure {
  require logged.choices.is_sorted(), camera.forbidden_pair(logged.choices) is none

  claim if succeeds {
    result.choices == logged.choices and result.is_of(camera, passed, strength)
  }

  selection = Selection.new(camera, logged.choices.map(choice => Span.only(choice)), strength)
  Failure {
    line: logged.line,
    choices: logged.choices,
    coverage: Coverage.new(camera, passed, selection),
  }
}

// Which of the failures `among` have the combination with this number.
pub fn Hunt.failures_having(self, number: Size, among: [u64]) -> Indexes {
  var failures = copy among
  for choice in @numbering.decode(number) {
    indexes.keep_only(edit failures, @failures_with[choice])
  }

  failures
}

// Visits one failure's suspects in the order of their numbers. Only the failures `among` are
// counted, and a suspect that's in fewer than `at_least` of them is left out.
pub fn Hunt.each_suspect(self, index: Size, among: [u64], at_least: Size, visit: fn(Sighting)) {
  @walk(index, among, at_least, sighting => {
    visit(sighting)
    at_least
  })
}

// Of one failure's suspects, the one that's in the most failures `among`, with the lowest number.
pub fn Hunt.likeliest(self, index: Size, among: [u64]) -> Suspect? {
  var best: Suspect? = none
  @walk(index, among, 1, sighting => {
    best = sighting.suspect
    sighting.suspect.count + 1
  })

  best
}

// Like `each_suspect`, but each visit returns the new `at_least`.
fn Hunt.walk(self, index: Size, among: [u64], at_least: Size, visit: fn(Sighting) -> Size) {
  (failure, strength) = (@failures[index], @numbering.strength)
  var walk = Walk {
    choices: List.filled(strength, 0),
    failures: List.filled(strength + 1, copy among),
    at_least,
  }

  walk.pick(self, failure, strength, failure.choices.size, 0, 0, visit)
}

// A walk picks a combination's choices from the last to the first.
type Walk {
  choices: List<Choice>,
  failures: List<Indexes>,  // for each k, those that have all of `choices[k..]`
  at_least: Size,
}

// Picks the first `size` choices from the failure's places below the limit. The later ones add up
// to `bit` in the failure's own numbering, and to `number` in the camera's.
simd fn Walk.pick(
  edit self,
  hunt: Hunt,
  failure: Failure,
  size: Size,
  limit: Size,
  bit: Size,
  number: Size,
  visit: fn(Sighting) -> Size,
) {
  closed = failure.coverage.closed
  if size == 1 {
    for first in 0..limit by 64 {
      bits.each_bit(~closed.window(bit + first) & bits.low_bits(limit - first), offset => {
        choice = failure.choices[first + offset]
        count = @choose(hunt, 0, choice)
        if count < @at_least { return }
        suspect = Suspect { number: number + choice, count }
        @at_least = visit(Sighting { suspect, choices: @choices, failures: @failures[0] })
      })
    }

    return
  }

  starts = failure.coverage.selection.numbering.below[size]
  for place in size - 1..limit {
    choice = failure.choices[place]
    (start, end) = (bit + starts[place], bit + starts[place + 1])
    if closed.find_clear(start, end) is not none and @choose(hunt, size - 1, choice) >= @at_least {
      later = number + hunt.numbering.below[size][choice]
      @pick(hunt, failure, size - 1, place, start, later, visit)
    }
  }
}

// Returns how many failures have this choice and the later ones.
inline fn Walk.choose(edit self, hunt: Hunt, k: Size, choice: Choice) -> Size {
  @choices[k] = choice
  indexes.intersect(edit @failures[k], @failures[k + 1], hunt.failures_with[choice])
}
