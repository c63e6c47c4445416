import ../testing/model

type ValueCount = Size where 1 <= it <= 4
type ValueCounts = List<ValueCount> where it.size <= 6
type Strength = Size where it <= 4

fn numbering_for(value_counts: [Size], strength: Size) -> Numbering {
  Numbering.new(model.settings_of_choices(value_counts), strength)
}

test "numbers, worked by hand" {
  // The settings have the choices 0 1, then 2, then 3 4.
  numbering = numbering_for([2, 1, 2], 2)
  expect List.filled_by(numbering.total(), number => numbering.decode(number))
    == [[0, 2], [1, 2], [0, 3], [1, 3], [2, 3], [0, 4], [1, 4], [2, 4]]
}

test "a number is the combination's place in the full list" (
  value_counts: ValueCounts,
  strength: Strength,
) {
  numbering = numbering_for(value_counts.map(count => Size(count)), strength)
  combinations = model.combinations(numbering.setting_of, strength)
  expect numbering.total() == combinations.size
  for number, combination in combinations {
    expect numbering.number(combination) == number
    expect numbering.decode(number) == combination
  }
}

test "numbers far beyond 32 bits" {
  numbering = numbering_for(List.filled(1000, 10), 4)
  expect numbering.total() == 1000 * 999 * 998 * 997 / 24 * 10_000
  expect numbering.decode(numbering.total() - 1) == [9969, 9979, 9989, 9999]
  expect numbering.decode(numbering.number([5, 17, 4321, 8000])) == [5, 17, 4321, 8000]
}

test "too many combinations are refused" {
  expect numbering_for(List.filled(1000, 10), 6) fails TooMany {}
}

test "2^56 combinations are numbered, and any more are refused" {
  values: Size = 1 << 14
  numbering = numbering_for([values, values, values, values], 4)
  last: List<Choice> = [values - 1, 2 * values - 1, 3 * values - 1, 4 * values - 1]
  expect numbering.number(last) == (1 << 56) - 1 and numbering.decode((1 << 56) - 1) == last
  expect numbering_for([values + 1, values, values, values], 4) fails TooMany {}
}
