// Numbers the combinations from 0 up, with none skipped, and without storing any.
//
// A *choice* is one value of one setting, such as iso=100. Choices are counted from 0, setting by
// setting. A *combination* is `strength` choices from different settings, in rising order.
//
// This is the combinatorial number system, extended to settings with several values. Combinations
// are ordered by their last choice, then by the one before it, and so on. So a combination's number
// is a sum, with one entry of a small table for each of its choices. If every setting had a single
// value, that table would be Pascal's triangle.

part proofs/numbering

pub type Choice = Size

// There are more combinations than a Size can count.
pub type TooMany {}

pub type Numbering {
  pub readonly strength: Size,
  pub readonly setting_of: List<Size>,  // for each choice
  pub readonly first_of: List<Choice>,  // for each choice, the first choice of the same setting

  // below[k][limit] is how many combinations of k choices use only choices below the limit.
  pub readonly below: List<List<Size>>,
}
  claim are_first_choices(@first_of, @setting_of)
  claim @below.size == @strength + 1
  claim every row in @below { row.size == @setting_of.size + 1 }
  claim every count in @below[0] { count == 1 }
  claim every k in 0..@strength { is_next_row(@below[k + 1], @below[k], @first_of) }

// The choices below a setting's first are exactly those of earlier settings.
spec fn are_first_choices(first_of: [Choice], setting_of: [Size]) -> Bool {
  first_of.size == setting_of.size and every choice, first in first_of {
    first <= choice
      and every other, setting in setting_of { (other < first) == (setting < setting_of[choice]) }
  }
}

spec fn is_next_row(row: [Size], shorter: [Size], first_of: [Choice]) -> Bool {
  row.size == first_of.size + 1 and row[0] == 0 and every choice, first in first_of {
    first < shorter.size and row[choice + 1] == row[choice] + shorter[first]
  }
}

// Whether these are choices of different settings, in order.
fn Numbering.is_selection(self, choices: [Choice]) -> Bool {
  choices.all(choice => choice < @setting_of.size)
    and every i in 1..choices.size { @setting_of[choices[i - 1]] < @setting_of[choices[i]] }
}

pub fn Numbering.is_combination(self, choices: [Choice]) -> Bool {
  choices.size == @strength and @is_selection(choices)
}

// Every combination has a number below the total, which decodes back to it.
pub proof fn combination_round_trip(numbering: Numbering, combination: [Choice]) {
  require numbering.is_combination(combination)

  claim numbering.number(combination) < numbering.total()
  claim numbering.decode(numbering.number(combination)) == combination

  number_is_below(numbering, combination, numbering.choice_count())
  numbers_differ(numbering, combination, numbering.decode(numbering.number(combination)))
}

// Every number below the total belongs to a combination, so no combination has a second one.
pub proof fn number_round_trip(numbering: Numbering, number: Size) {
  require number < numbering.total()

  claim numbering.is_combination(numbering.decode(number))
  claim numbering.number(numbering.decode(number)) == number
}

// How many combinations of `size` choices use only those below the limit. So it's also the first
// number of those that end with the choice `limit`.
pub spec fn Numbering.start(self, size: Int, limit: Int) -> Int {
  if 0 <= size <= @strength and 0 <= limit <= @setting_of.size { @below[size][limit] } else { 0 }
}

// The last choice of the combination of `size` choices that has this number.
pub spec fn Numbering.last_choice(self, size: Int, number: Int) -> Choice {
  opaque

  @last_below(size, number, @setting_of.size)
}

// The combination of `size` choices that has this number. It's what `decode` returns.
pub spec fn Numbering.combination(self, size: Int, number: Int) -> [Choice] {
  opaque

  claim result.size == max(size, 0)
  decreases size

  if size <= 0 { return [] }
  last = @last_choice(size, number)
  @combination(size - 1, number - @start(size, last)) + [last]
}

pub proof fn decode_is_combination(numbering: Numbering, number: Size) {
  require number < numbering.total()
  claim numbering.decode(number) == numbering.combination(numbering.strength, number)

  combination_is_below(numbering, numbering.strength, numbering.choice_count(), number)
  numbers_differ(
    numbering,
    numbering.decode(number),
    numbering.combination(numbering.strength, number),
  )
}

pub fn Numbering.new(setting_of: [Size], strength: Size) -> Numbering {
  require setting_of.is_sorted()

  claim if succeeds {
    result.setting_of == setting_of and result.strength == strength
  }

  first_of = first_choices(setting_of)
  var below: List<List<Size>> = [List.filled(setting_of.size + 1, 1)]
  for k in 0..strength { below.push(next_row(below[k], first_of)) }

  Numbering { strength, setting_of, first_of, below }
}

fn first_choices(setting_of: [Size]) -> List<Choice> {
  proved require setting_of.is_sorted()
  claim are_first_choices(result, setting_of)

  var first_of = List<Choice>()
  for choice, setting in setting_of {
    is_first = choice == 0 or setting_of[choice - 1] != setting
    first_of.push(if is_first { choice } else { first_of[choice - 1] })
  }

  first_of
}

// Each choice ends one combination for each shorter one that's made of earlier settings.
fn next_row(shorter: [Size], first_of: [Choice]) -> List<Size> {
  claim if succeeds { is_next_row(result, shorter, first_of) }

  var row: List<Size> = [0]
  for choice, first in first_of {
    row.push(Size.of(row[choice] + shorter[first]) else fail TooMany {})
  }

  row
}

pub fn Numbering.choice_count(self) -> Size { @setting_of.size }

// How many combinations there are.
pub fn Numbering.total(self) -> Size { @below[@strength][@choice_count()] }

pub fn Numbering.number(self, combination: [Choice]) -> Size {
  require @is_combination(combination)

  claim never panics
  claim result == @number_of(combination)

  var number = 0
  for k, choice in combination {
    invariant number == @number_of(combination[..k])

    proof number_is_below(self, combination[..k + 1], @setting_of.size)
    number += @below[k + 1][choice]
  }

  number
}

// Finds the choices from the last to the first. Each is the one whose run of numbers has what's
// left of the number.
pub fn Numbering.decode(self, number: Size) -> List<Choice> {
  require number < @total()

  claim never panics
  claim @is_combination(result) and @number_of(result) == number

  var found = List<Choice>(), rest = number, limit = @choice_count()
  for k in reverse 0..@strength {
    invariant limit == if found.is_empty() { @setting_of.size } else { @first_of[found[0]] }
    invariant rest < @below[k][limit] and rest + @upper_number(found, k) == number

    starts = @below[k + 1]
    choice = starts[..limit].partition_point(start => start <= rest) - 1
    found.insert(0, choice)
    rest -= starts[choice]
    limit = @first_of[choice]
  }

  found
}
