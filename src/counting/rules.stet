// The spec's rules about gaps, stated for the answers that a tester gets.
part of questions

// However the log reads, nothing that can be listed has a choice and one that it's forbidden with.
pub proof fn forbidden_is_never_listed(
  camera: Camera,
  tests: [Bundle],
  strength: Size,
  spans: [Span],
  from: Int,
  to: Int,
  method: Method,
  number: Size,
) {
  claim if find_page(camera, tests, strength, spans, from, to, method) returns found
      and found.gaps.has(number) {
    choices = found.gaps.numbering.decode(number)
    every a in choices {
      every b in choices { not camera.forbids(a, b) }
    }
  }

  if find_page(camera, tests, strength, spans, from, to, method) returns found
      and found.gaps.has(number) {
    decode_is_combination(found.gaps.numbering, number)
  }
}

// Each test of the first log is in the second, or is a part of one that is.
pub spec fn adds_nothing(repeated: [Bundle], tests: [Bundle]) -> Bool {
  every bundle in repeated {
    every test in 0..64 { is_logged(bundle, test, tests) }
  }
}

spec fn is_logged(bundle: [Column], test: Int, tests: [Bundle]) -> Bool {
  any logged in tests {
    any other in 0..64 {
      every column in bundle {
        if has_bit(column.tests, test) { log.has_choice(logged, other, column.choice) }
      }
    }
  }
}

// Repeating completed tests, in any order and anywhere in the log, closes no gap, and leaves the
// number of allowed combinations as it was.
pub proof fn repeating_never_raises_coverage(
  camera: Camera,
  tests: [Bundle],
  repeated: [Bundle],
  numbering: Numbering,
  method: Method,
) {
  spec strength = numbering.strength

  require is_as_written(numbering, camera, strength), adds_nothing(repeated, tests)

  claim if summarize(camera, tests, strength, method) returns before
      and summarize(camera, repeated, strength, method) returns after {
    after.gaps >= before.gaps
      and after.total == before.total
      and after.forbidden == before.forbidden
  }

  prove every number in 0..numbering.total() {
    choices = numbering.combination(strength, number)
    if log.is_tried(repeated, choices) { log.is_tried(tests, choices) }
  } by {
    repeats_try_nothing(tests, repeated, numbering.combination(strength, number))
  }

  prove gaps_involving(camera, repeated, numbering, [])
    >= gaps_involving(camera, tests, numbering, [])
}

// Logging a proposed test closes exactly as many gaps as `try` said. The longer log may have it
// anywhere, and may be bundled in any way.
pub proof fn try_keeps_its_word(
  camera: Camera,
  tests: [Bundle],
  proposed: [Choice],
  added: Bundle,
  longer: [Bundle],
  numbering: Numbering,
  method: Method,
) {
  spec strength = numbering.strength

  require is_as_written(numbering, camera, strength)
  require adds_nothing(longer, tests + [added]), adds_nothing(tests + [added], longer)
  require added.size == proposed.size,
    every i, column in added { column.choice == proposed[i] and column.tests == 1 }

  claim if summarize(camera, tests, strength, method) returns before
      and summarize(camera, longer, strength, method) returns after
      and closed_by(camera, tests, strength, proposed) returns count {
    after.gaps == before.gaps - count
  }

  prove every number in 0..numbering.total() {
    choices = numbering.combination(strength, number)
    log.is_tried(longer, choices)
      == (log.is_tried(tests, choices) or every choice in choices { proposed.has(choice) })
  } by {
    one_more_test(tests, proposed, added, numbering.combination(strength, number))

    // Neither log has tried anything that the other hasn't.
    repeats_try_nothing(tests + [added], longer, numbering.combination(strength, number))
    repeats_try_nothing(longer, tests + [added], numbering.combination(strength, number))
  }

  prove gaps_involving(camera, longer, numbering, [])
      + gaps_within(camera, tests, numbering, proposed)
    == gaps_involving(camera, tests, numbering, [])
}
