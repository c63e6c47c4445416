part of selection

spec fn Selection.places_at(self, choices: [Choice]) -> [Choice] {
  choices.map(choice => if choice < @place_of.size { @place_of[choice] else 0 } else { 0 })
}

// These two convert between the selection's numbers and the camera's.
pub spec fn Selection.own_number(self, choices: [Choice]) -> Int {
  @numbering.number_of(sorted(@places_at(choices)))
}

pub spec fn Selection.number_as_written(self, numbering: Numbering, own: Int) -> Int {
  numbering.number_of(sorted(@choices_of(own)))
}

spec fn rise(choices: [Choice]) -> Bool {
  every j in 0..choices.size {
    every i in 0..j { choices[i] < choices[j] }
  }
}

spec fn differ(choices: [Choice]) -> Bool {
  every j in 0..choices.size {
    every i in 0..j { choices[i] != choices[j] }
  }
}

// A choice that's there already isn't added again.
spec fn inserted(choices: [Choice], choice: Choice) -> [Choice] {
  claim every other: Choice { result.has(other) == (choices.has(other) or other == choice) }
  claim choices.has(choice) or result.size == choices.size + 1
  claim if rise(choices) { rise(result) }

  last = choices.last() else return [choice]
  if last == choice { return choices }
  if last < choice {
    choices + [choice]
  } else {
    inserted(choices[..choices.size - 1], choice) + [last]
  }
}

spec fn sorted(choices: [Choice]) -> [Choice] {
  claim rise(result) and every other: Choice { result.has(other) == choices.has(other) }
  claim if differ(choices) { result.size == choices.size }

  last = choices.last() else return []
  inserted(sorted(choices[..choices.size - 1]), last)
}

proof fn sorting_orders(numbering: Numbering, choices: [Choice]) {
  require every choice in choices { choice < numbering.setting_of.size }
  require every j in 0..choices.size {
    every i in 0..j {
      numbering.setting_of[choices[i]] != numbering.setting_of[choices[j]]
    }
  }

  claim sorted(choices).size == choices.size and numbering.are_in_order(sorted(choices))
}

proof fn renaming_keeps_same(selection: Selection, a: [Choice], b: [Choice]) {
  require are_same(a, b)
  claim are_same(selection.places_at(a), selection.places_at(b))
  claim are_same(selection.choices_at(a), selection.choices_at(b))
}

proof fn sorting_restores(mixed: [Choice], choices: [Choice]) {
  require rise(choices), are_same(mixed, choices)
  claim sorted(mixed) == choices

  order_is_unique(sorted(mixed), choices)
}

proof fn order_is_unique(a: [Choice], b: [Choice]) {
  require rise(a), rise(b), are_same(a, b)
  claim a == b
  decreases a.size

  if a.size > 0 { order_is_unique(a[..a.size - 1], b[..b.size - 1]) } else if b.size > 0 {}
}

// Of two lists of flags, the first has no more set if it maps into the second, and can map back.
proof fn maps_into(from: [Bool], to: [Bool], there: [Int], back: [Int]) {
  require from.size <= there.size, to.size == back.size
  require every i, is_set in from {
    if is_set {
      0 <= there[i] < to.size and to[there[i]] and back[there[i]] == i
    }
  }

  claim from.count(flag => flag) <= to.count(flag => flag)
  decreases from.size

  if from.last() is some(is_set) {
    rest = from[..from.size - 1]
    maps_into(rest, if is_set { to.with_item_at(there[rest.size], false) } else { to }, there, back)
  }
}

// So a count comes out the same in either numbering, if it goes by a combination's choices alone.
pub proof fn counts_agree(
  selection: Selection,
  camera: Camera,
  numbering: Numbering,
  by_own: [Bool],
  by_number: [Bool],
) {
  require selection.matches(camera, numbering),
    by_own.size == selection.numbering.total(),
    by_number.size == numbering.total()
  require every number, is_counted in by_number {
    if is_counted {
      selection.has_all(numbering.combination(numbering.strength, number))
    }
  }

  require every own, is_counted in by_own {
    every number in 0..by_number.size {
      if are_same(numbering.combination(numbering.strength, number), selection.choices_of(own)) {
        by_number[number] == is_counted
      }
    }
  }

  claim by_own.count(flag => flag) == by_number.count(flag => flag)

  there = range_list(0, by_own.size).map(own => selection.number_as_written(numbering, own))
  back = range_list(0, by_number.size)
    .map(number => selection.own_number(numbering.combination(numbering.strength, number)))
  prove every own, is_counted in by_own {
    0 <= there[own] < by_number.size
      and by_number[there[own]] == is_counted
      and back[there[own]] == own
  } by {
    has_no_other_combination(selection, camera, numbering, own)
  }

  prove every number, is_counted in by_number {
    if is_counted {
      0 <= back[number] < by_own.size and there[back[number]] == number
    }
  } by {
    has_each_combination(selection, camera, numbering, number)
  }

  maps_into(by_own, by_number, there, back)
  maps_into(by_number, by_own, back, there)
}
