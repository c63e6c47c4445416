// Numbers the combinations from 0 up, with none skipped, and without storing any.
//
// A *choice* is one value of one setting, such as iso=100. Choices are counted from 0, setting by
// setting. A *combination* is `strength` choices from different settings, in rising order.
//
// This is the combinatorial number system, extended to settings with several values. Combinations
// are ordered by their last choice, then by the one before it, and so on. So a combination's number
// is a sum, with one entry of a small table for each of its choices. If every setting had a single
// value, that table would be Pascal's triangle.

pub type Choice = Size

// There are more combinations than a Size can count.
pub type TooMany {}

pub type Numbering {
  pub readonly strength: Size,
  pub readonly setting_of: List<Size>,  // for each choice
  pub readonly first_of: List<Choice>,  // for each choice, the first choice of the same setting

  // below[k][limit] is how many combinations of k choices use only choices below the limit.
  pub readonly below: List<List<Size>>,
}

pub fn Numbering.new(setting_of: [Size], strength: Size) -> Numbering {
  require setting_of.is_sorted()

  first_of = first_choices(setting_of)
  var below: List<List<Size>> = [List.filled(setting_of.size + 1, 1)]
  for k in 0..strength { below.push(next_row(below[k], first_of)) }
  Numbering { strength, setting_of, first_of, below }
}

fn first_choices(setting_of: [Size]) -> List<Choice> {
  var first_of = List<Choice>()
  for choice, setting in setting_of {
    is_first = choice == 0 or setting_of[choice - 1] != setting
    first_of.push(if is_first { choice } else { first_of[choice - 1] })
  }

  first_of
}

// Each choice ends one combination for each shorter one that's made of earlier settings.
fn next_row(shorter: [Size], first_of: [Choice]) -> List<Size> {
  var row: List<Size> = [0]
  for choice, first in first_of {
    row.push(Size.of(row[choice] + shorter[first]) else fail TooMany {})
  }

  row
}

pub fn Numbering.choice_count(self) -> Size { @setting_of.size }

// How many combinations there are.
pub fn Numbering.total(self) -> Size { @below[@strength][@choice_count()] }

pub fn Numbering.number(self, combination: [Choice]) -> Size {
  var number = 0
  for k, choice in combination { number += @below[k + 1][choice] }
  number
}

pub fn Numbering.decode(self, number: Size) -> List<Choice> {
  require number < @total()

  var combination = List<Choice>.filled(@strength, 0), rest = number
  for k in reverse 0..@strength {
    row = @below[k + 1]
    choice = row.partition_point(start => start <= rest) - 1
    combination[k] = choice
    rest -= row[choice]
  }

  combination
}
