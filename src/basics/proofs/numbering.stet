part of numbering

// What a choice adds to a number when it has `position` choices before it.
spec fn Numbering.term(self, position: Int, choice: Choice) -> Int {
  claim result >= 0

  if 0 <= position < @strength and choice < @setting_of.size {
    @below[position + 1][choice]
  } else {
    0
  }
}

pub spec fn Numbering.number_of(self, choices: [Choice]) -> Int {
  claim result >= 0

  last = choices.last() else return 0
  @number_of(choices[..choices.size - 1]) + @term(choices.size - 1, last)
}

// What the last choices of a combination add to its number, if they start at this position.
spec fn Numbering.upper_number(self, choices: [Choice], position: Int) -> Int {
  first = choices.first() else return 0
  @term(position, first) + @upper_number(choices[1..], position + 1)
}

// The combinations whose choices are all below a limit take the first numbers.
proof fn number_is_below(numbering: Numbering, choices: [Choice], limit: Int) {
  require numbering.is_selection(choices), choices.size <= numbering.strength
  require 0 <= limit <= numbering.setting_of.size
  require choices.size == 0 or choices[choices.size - 1] < limit
  claim numbering.number_of(choices) < numbering.below[choices.size][limit]

  if choices.last() is some(last) {
    size = choices.size
    number_is_below(numbering, choices[..size - 1], numbering.first_of[last])
  }
}

// A combination with an earlier last choice has a lower number, so two with the same number have
// the same last choice, and so on.
proof fn numbers_differ(numbering: Numbering, a: [Choice], b: [Choice]) {
  require numbering.is_selection(a), numbering.is_selection(b)
  require a.size == b.size, a.size <= numbering.strength
  claim if numbering.number_of(a) == numbering.number_of(b) { a == b }

  if a.size > 0 {
    end = a.size - 1
    if a[end] < b[end] { number_is_below(numbering, a, b[end]) }
    if b[end] < a[end] { number_is_below(numbering, b, a[end]) }
    numbers_differ(numbering, a[..end], b[..end])
  }
}

spec fn Numbering.last_below(self, size: Int, number: Int, limit: Size) -> Choice {
  claim result == 0 or (result < limit and @start(size, result) <= number)
  claim every later in result + 1..limit { number < @start(size, later) }
  decreases limit

  if limit <= 1 { return 0 }
  if @start(size, limit - 1) <= number { limit - 1 } else { @last_below(size, number, limit - 1) }
}

pub proof fn first_choices_rise(numbering: Numbering) {
  claim numbering.first_of.is_sorted()

  first_of = numbering.first_of
  prove every b in 0..first_of.size {
    every a in 0..b { first_of[a] <= first_of[b] }
  } by {
    prove (first_of[b] < first_of[a])
      == (numbering.setting_of[first_of[b]] < numbering.setting_of[a])
  }
}

pub proof fn starts_rise(numbering: Numbering, size: Size) {
  require 1 <= size <= numbering.strength
  claim numbering.below[size].is_sorted() and numbering.below[size][0] == 0

  prove is_next_row(numbering.below[size], numbering.below[size - 1], numbering.first_of)
}

// The combinations that end with a choice are each shorter one of earlier settings, in its order.
pub proof fn run_of(numbering: Numbering, size: Size, choice: Choice) {
  require 1 <= size <= numbering.strength, choice < numbering.setting_of.size

  spec start = numbering.start(size, choice)
  spec end = numbering.start(size, choice + 1)
  claim end == start + numbering.start(size - 1, numbering.first_of[choice])
  claim every number in start..end { numbering.last_choice(size, number) == choice }

  starts_rise(numbering, size)
}

// Each number is in the run of its last choice.
pub proof fn last_choice_is_below(numbering: Numbering, size: Size, limit: Int, number: Int) {
  require 1 <= size <= numbering.strength, 0 <= number < numbering.start(size, limit)

  spec last = numbering.last_choice(size, number)
  claim last < limit and numbering.start(size, last) <= number < numbering.start(size, last + 1)

  starts_rise(numbering, size)
}

pub proof fn combination_is_below(numbering: Numbering, size: Size, limit: Int, number: Int) {
  require size <= numbering.strength, 0 <= number < numbering.start(size, limit)

  spec choices = numbering.combination(size, number)
  claim every choice in choices { choice < limit }
  claim numbering.is_selection(choices) and numbering.number_of(choices) == number

  decreases size

  if size > 0 {
    last = numbering.last_choice(size, number)
    rest = number - numbering.start(size, last)
    last_choice_is_below(numbering, size, limit, number)
    combination_is_below(numbering, size - 1, numbering.first_of[last], rest)
  }
}

// A combination in a choice's run is a shorter one, and then that choice.
pub proof fn splits_off(numbering: Numbering, size: Size, choice: Choice, number: Int) {
  require 1 <= size <= numbering.strength, choice < numbering.choice_count()
  require 0 <= number < numbering.start(size - 1, numbering.first_of[choice])

  spec others = numbering.combination(size - 1, number)
  claim numbering.combination(size, numbering.start(size, choice) + number) == others + [choice]
  claim numbering.first_of[choice] <= choice
    and every other in others { other < numbering.first_of[choice] }

  combination_is_below(numbering, size - 1, numbering.first_of[choice], number)
}

// A single choice is its own number.
pub proof fn choices_number_themselves(numbering: Numbering) {
  require numbering.strength >= 1
  claim every choice in 0..numbering.setting_of.size + 1 { numbering.start(1, choice) == choice }
}

pub proof fn single_of(numbering: Numbering, choice: Choice) {
  require numbering.strength >= 1, choice < numbering.setting_of.size
  claim numbering.combination(1, choice) == [choice]

  choices_number_themselves(numbering)
}

// A pair's number is the start of its row, which is its second choice, plus its first choice.
pub spec fn Numbering.row_of(self, number: Int) -> Choice { @last_choice(2, number) }

pub spec fn Numbering.column_of(self, number: Int) -> Int { number - @start(2, @row_of(number)) }

pub proof fn row_has(numbering: Numbering, row: Choice) {
  require numbering.strength >= 2, row < numbering.setting_of.size

  spec start = numbering.start(2, row)
  claim numbering.start(2, row + 1) == start + numbering.first_of[row]
  claim every number in start..start + numbering.first_of[row] { numbering.row_of(number) == row }

  choices_number_themselves(numbering)
}

pub proof fn pair_of(numbering: Numbering, limit: Int, number: Int) {
  require numbering.strength >= 2, 0 <= number < numbering.start(2, limit)

  spec row = numbering.row_of(number)
  spec column = numbering.column_of(number)
  claim row < limit and 0 <= column < numbering.first_of[row] <= row
  claim numbering.combination(2, number) == [Choice(column), row]

  row_has(numbering, row)
  single_of(numbering, column)
}

// Any two choices of a combination are of different settings, and not just its neighbors.
pub proof fn settings_rise(numbering: Numbering, choices: [Choice]) {
  require numbering.is_selection(choices)
  claim every j in 0..choices.size {
    every i in 0..j { choices[i] < numbering.first_of[choices[j]] <= choices[j] }
  }
}

// So each selection is the combination of its own number.
pub proof fn has_number(numbering: Numbering, choices: [Choice]) {
  require choices.size == numbering.strength, numbering.are_in_order(choices)

  spec number = numbering.number_of(choices)
  claim number < numbering.total() and numbering.combination(numbering.strength, number) == choices

  number_is_below(numbering, choices, numbering.choice_count())
  combination_is_below(numbering, numbering.strength, numbering.choice_count(), number)
  numbers_differ(numbering, choices, numbering.combination(numbering.strength, number))
}

pub spec fn Numbering.are_in_order(self, choices: [Choice]) -> Bool {
  (every choice in choices { choice < @setting_of.size }) and every j in 0..choices.size {
    every i in 0..j { @setting_of[choices[i]] < @setting_of[choices[j]] }
  }
}

pub proof fn combination_is_in_order(numbering: Numbering, number: Int) {
  require 0 <= number < numbering.total()

  spec choices = numbering.combination(numbering.strength, number)
  claim numbering.are_in_order(choices) and numbering.number_of(choices) == number
  claim every j in 0..choices.size {
    every i in 0..j { choices[i] < choices[j] }
  }

  combination_is_below(numbering, numbering.strength, numbering.choice_count(), number)
}
