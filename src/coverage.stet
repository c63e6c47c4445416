// Which combinations are still gaps, as one bit for each.
import ./bits { Bits }
import ./camera { Camera }
import ./numbering { Choice, Numbering }
import ./recording
import ./runs { Span }

pub type Coverage {
  pub readonly numbering: Numbering,

  // A bit is set if its combination was tried or is forbidden, so the clear bits are the gaps. No
  // test has a forbidden pair, so no combination is both.
  pub readonly closed: Bits,
  pub readonly forbidden: Size,
}

// The coverage before any test.
pub fn Coverage.new(camera: Camera, strength: Size) -> Coverage {
  numbering = Numbering.new(camera.setting_of, strength)
  closed = Bits.new(numbering.total())
  var coverage = Coverage { numbering, closed, forbidden: 0 }
  for choice, rivals in camera.rivals {
    for rival in rivals {
      if choice < rival {
        count = coverage.rule_out([choice, rival])
        coverage.forbidden += count
      }
    }
  }

  coverage
}

// Closes every combination that has all of these choices, and returns how many were gaps.
pub fn Coverage.rule_out(edit self, choices: [Choice]) -> Size {
  var count = 0
  runs.each_involving(@numbering, choices.map(choice => Span.only(choice)), (start, end) => {
    count += @closed.set_range(start, end)
  })

  count
}

// Records completed tests, whose choices are in order. It's much faster to pass many at once.
pub fn Coverage.record(edit self, camera: Camera, tests: [List<Choice>]) {
  recording.record(edit @closed, @numbering, camera.settings, tests)
}

pub fn Coverage.into_parts(take self) -> (Numbering, Bits, Size) {
  (take @numbering, take @closed, @forbidden)
}
