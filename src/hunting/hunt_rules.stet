// The rules about suspects, and a slow way to judge one combination that's proved to keep them.
part of hunt

pub spec fn is_in(wanted: [Choice], choices: [Choice]) -> Bool {
  every choice in wanted { choices.has(choice) }
}

// A failed test has it, and no passed test does.
pub spec fn is_suspect(passed: [Bundle], failed: [FailedLine], choices: [Choice]) -> Bool {
  (any logged in failed { is_in(choices, logged.choices) }) and not log.is_tried(passed, choices)
}

// These are the tests of those lines, each once.
pub spec fn are_different_tests(tests: [List<Choice>], failed: [FailedLine]) -> Bool {
  (every logged in failed { tests.has(logged.choices) })
    and (every choices in tests {
      any logged in failed { logged.choices == choices }
    })
    and every j in 0..tests.size {
      every i in 0..j { tests[i] != tests[j] }
    }
}

// It has a bit for each of its combinations, which is clear exactly if that's a gap of the passed
// tests.
pub spec fn Failure.is_of(self, camera: Camera, passed: [Bundle], strength: Size) -> Bool {
  selection = @coverage.selection
  not camera.has_forbidden_pair(@choices)
    and selection.is_of(camera)
    and selection.numbering.strength == strength
    and (every choice, place in selection.place_of { (place is not none) == @choices.has(choice) })
    and @coverage.origin == 0
    and @coverage.closed.size == selection.numbering.total()
    and @coverage.is_of(camera, passed)
}

pub spec fn Hunt.count_having(self, wanted: [Choice]) -> Int {
  @failures.count(failure => is_in(wanted, failure.choices))
}

// How many failures have the combination with this number if it's a suspect, and otherwise 0.
pub fn Hunt.judge(self, number: Size) -> Size {
  require number < @numbering.total()

  spec wanted = @numbering.combination(@numbering.strength, number)
  claim (result > 0) == is_suspect(@passed, @failed, wanted)
  claim result == 0 or result == @count_having(wanted)

  choices = @numbering.decode(number)
  proof decode_is_combination(@numbering, number)
  prove every failure in @failures { failure.has_all(choices) == is_in(wanted, failure.choices) }
  first = @failures.find_where(failure => failure.has_all(choices)) else return 0
  if @is_untried(first, choices) { @failures.count(failure => failure.has_all(choices)) } else { 0 }
}

// Stops the program unless this is a suspect, with its true count.
pub fn Hunt.check(self, suspect: Suspect) {
  if suspect.count == 0 or @judge(suspect.number) != suspect.count { panic("a suspect is wrong") }
}

fn Failure.has_all(self, choices: [Choice]) -> Bool {
  place_of = @coverage.selection.place_of
  choices.all(choice => choice < place_of.size and place_of[choice] is not none)
}

// Looks up a combination of one of the failures.
fn Hunt.is_untried(self, index: Size, choices: [Choice]) -> Bool {
  claim result != log.is_tried(@passed, choices)

  coverage = @failures[index].coverage
  selection = coverage.selection
  places = choices.map(choice => selection.place(choice))
  own = selection.numbering.number(places)
  proof combination_round_trip(selection.numbering, places)
  proof decode_is_combination(selection.numbering, own)
  prove selection.choices_of(own) == choices
  prove is_in(choices, @failures[index].choices)
  prove not @camera.has_forbidden_pair(choices)
  not coverage.closed.has(own)
}

pub spec fn has_no_new_test(repeated: [FailedLine], failed: [FailedLine]) -> Bool {
  every a in repeated {
    any b in failed { a.choices == b.choices }
  }
}

// Logging results again, in any order and anywhere in the log, changes no suspect or count.
pub proof fn repeating_changes_no_suspect(before: Hunt, after: Hunt, wanted: [Choice]) {
  require adds_nothing(after.passed, before.passed), adds_nothing(before.passed, after.passed)
  require has_no_new_test(after.failed, before.failed), has_no_new_test(before.failed, after.failed)

  claim is_suspect(after.passed, after.failed, wanted)
    == is_suspect(before.passed, before.failed, wanted)
  claim after.count_having(wanted) == before.count_having(wanted)

  // Neither log has passed anything that the other hasn't, or has more failures.
  repeats_try_nothing(before.passed, after.passed, wanted)
  repeats_try_nothing(after.passed, before.passed, wanted)
  (a, b) = (before.failures.map(one => one.choices), after.failures.map(one => one.choices))
  fewer_tests_count_less(a, b, wanted)
  fewer_tests_count_less(b, a, wanted)
}

proof fn fewer_tests_count_less(a: [List<Choice>], b: [List<Choice>], wanted: [Choice]) {
  require every j in 0..a.size {
    every i in 0..j { a[i] != a[j] }
  }

  require every choices in a { b.has(choices) }
  claim a.count(choices => is_in(wanted, choices)) <= b.count(choices => is_in(wanted, choices))
  decreases a.size

  if a.last() is some(last) and b.find(last) is some(at) {
    fewer_tests_count_less(a[..a.size - 1], b[..at] + b[at + 1..], wanted)
  }
}
