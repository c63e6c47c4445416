part of numbering

// What a choice adds to a number when it has `position` choices before it.
spec fn Numbering.term(self, position: Int, choice: Choice) -> Int {
  claim result >= 0

  if 0 <= position < @strength and choice < @setting_of.size {
    @below[position + 1][choice]
  } else {
    0
  }
}

spec fn Numbering.number_of(self, choices: [Choice]) -> Int {
  claim result >= 0

  last = choices.last() else return 0
  @number_of(choices[..choices.size - 1]) + @term(choices.size - 1, last)
}

// What the last choices of a combination add to its number, if they start at this position.
spec fn Numbering.upper_number(self, choices: [Choice], position: Int) -> Int {
  first = choices.first() else return 0
  @term(position, first) + @upper_number(choices[1..], position + 1)
}

// The combinations whose choices are all below a limit take the first numbers.
proof fn number_is_below(numbering: Numbering, choices: [Choice], limit: Int) {
  require numbering.is_selection(choices), choices.size <= numbering.strength
  require 0 <= limit <= numbering.setting_of.size
  require choices.size == 0 or choices[choices.size - 1] < limit
  claim numbering.number_of(choices) < numbering.below[choices.size][limit]

  if choices.last() is some(last) {
    size = choices.size
    number_is_below(numbering, choices[..size - 1], numbering.first_of[last])
  }
}

// A combination with an earlier last choice has a lower number, so two with the same number have
// the same last choice, and so on.
proof fn numbers_differ(numbering: Numbering, a: [Choice], b: [Choice]) {
  require numbering.is_selection(a), numbering.is_selection(b)
  require a.size == b.size, a.size <= numbering.strength
  claim if numbering.number_of(a) == numbering.number_of(b) { a == b }

  if a.size > 0 {
    end = a.size - 1
    if a[end] < b[end] { number_is_below(numbering, a, b[end]) }
    if b[end] < a[end] { number_is_below(numbering, b, a[end]) }
    numbers_differ(numbering, a[..end], b[..end])
  }
}
