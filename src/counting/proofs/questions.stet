part of questions

// Each span is within a setting, and the selection lacks only other values of those settings.
spec fn has_all_involving(chosen: Selection, camera: Camera, spans: [Span]) -> Bool {
  chosen.place_of.size == camera.setting_of.size
    and (every span in spans {
      span.end <= camera.setting_of.size and every choice in span.first..span.end {
        chosen.place_of[choice] is not none
          and camera.setting_of[choice] == camera.setting_of[span.first]
      }
    })
    and every choice, place in chosen.place_of {
      place is not none
        or any span in spans { camera.setting_of[span.first] == camera.setting_of[choice] }
    }
}

proof fn order_is_ignored(camera: Camera, tests: [Bundle], a: [Choice], b: [Choice]) {
  require are_same(a, b)
  claim is_gap(camera, tests, a) == is_gap(camera, tests, b)
  claim every span: Span { span.is_in(a) == span.is_in(b) }
}

proof fn order_of_spans_is_ignored(
  camera: Camera,
  tests: [Bundle],
  numbering: Numbering,
  a: [Span],
  b: [Span],
) {
  require every span in a { b.has(span) }
  require every span in b { a.has(span) }
  claim gaps_involving(camera, tests, numbering, a) == gaps_involving(camera, tests, numbering, b)

  prove every number in 0..numbering.total() {
    involves(numbering.combination(numbering.strength, number), a)
      == involves(numbering.combination(numbering.strength, number), b)
  }
}

spec fn counted(gaps: Gaps, places: [Span], end: Int) -> [Bool] {
  claim result.count(flag => flag) == gaps.count_in(places, gaps.numbering.strength, 0, 0, end)
  claim result.size == max(end, 0) and every own, flag in result {
    flag
      == (gaps.has(own)
        and involves(gaps.numbering.combination(gaps.numbering.strength, own), places))
  }

  decreases end

  if end <= 0 { return [] }
  counted(gaps, places, end - 1) + [
    gaps.has(end - 1)
      and involves(gaps.numbering.combination(gaps.numbering.strength, end - 1), places),
  ]
}

proof fn counts_those_within(
  camera: Camera,
  tests: [Bundle],
  numbering: Numbering,
  chosen: Selection,
  gaps: Gaps,
  proposed: [Choice],
) {
  require chosen.matches(camera, numbering), gaps.numbering == chosen.numbering
  require every choice, place in chosen.place_of { (place is not none) == proposed.has(choice) }
  require every own in 0..gaps.numbering.total() {
    gaps.has(own) == is_gap(camera, tests, chosen.choices_of(own))
  }

  claim gaps.count_in([], numbering.strength, 0, 0, gaps.numbering.total())
    == gaps_within(camera, tests, numbering, proposed)

  by_own = counted(gaps, [], gaps.numbering.total())
  by_number = range_list(0, numbering.total()).map(number => {
    choices = numbering.combination(numbering.strength, number)
    is_gap(camera, tests, choices) and every choice in choices { proposed.has(choice) }
  })

  prove every number, is_counted in by_number {
    if is_counted {
      chosen.has_all(numbering.combination(numbering.strength, number))
    }
  } by {
    combination_is_in_order(numbering, number)
  }

  prove every own, is_counted in by_own {
    every number in 0..by_number.size {
      if are_same(numbering.combination(numbering.strength, number), chosen.choices_of(own)) {
        by_number[number] == is_counted
      }
    }
  } by {
    combination_is_in_order(chosen.numbering, own)
    prove every choice in chosen.choices_of(own) { proposed.has(choice) }
    order_is_ignored(
      camera,
      tests,
      numbering.combination(numbering.strength, number),
      chosen.choices_of(own),
    )
  }

  selection.counts_agree(chosen, camera, numbering, by_own, by_number)
}

proof fn counts_those_involving(
  camera: Camera,
  tests: [Bundle],
  numbering: Numbering,
  chosen: Selection,
  gaps: Gaps,
  spans: [Span],
  places: [Span],
) {
  require chosen.matches(camera, numbering),
    gaps.numbering == chosen.numbering,
    has_all_involving(chosen, camera, spans)
  require places.size == spans.size,
    every i, span in spans { chosen.are_places_of(places[i], span) }
  require every own in 0..gaps.numbering.total() {
    if involves(gaps.numbering.combination(numbering.strength, own), places) {
      gaps.has(own) == is_gap(camera, tests, chosen.choices_of(own))
    }
  }

  claim gaps.count_in(places, numbering.strength, 0, 0, gaps.numbering.total())
    == gaps_involving(camera, tests, numbering, spans)

  flags_give_count(
    camera,
    tests,
    numbering,
    chosen,
    counted(gaps, places, gaps.numbering.total()),
    spans,
    places,
  )
}

// The flags mark the gaps that involve the spans, in the selection's order.
proof fn flags_give_count(
  camera: Camera,
  tests: [Bundle],
  numbering: Numbering,
  chosen: Selection,
  by_own: [Bool],
  spans: [Span],
  places: [Span],
) {
  require chosen.matches(camera, numbering), has_all_involving(chosen, camera, spans)
  require places.size == spans.size,
    every i, span in spans { chosen.are_places_of(places[i], span) }
  require by_own.size == chosen.numbering.total(),
    every own, flag in by_own {
      flag
        == (involves(chosen.numbering.combination(numbering.strength, own), places)
          and is_gap(camera, tests, chosen.choices_of(own)))
    }

  claim by_own.count(flag => flag) == gaps_involving(camera, tests, numbering, spans)

  by_number = range_list(0, numbering.total()).map(number => {
    choices = numbering.combination(numbering.strength, number)
    is_gap(camera, tests, choices) and involves(choices, spans)
  })

  prove every number, is_counted in by_number {
    if is_counted {
      chosen.has_all(numbering.combination(numbering.strength, number))
    }
  } by {
    combination_is_in_order(numbering, number)
  }

  prove every own, is_counted in by_own {
    every number in 0..by_number.size {
      if are_same(numbering.combination(numbering.strength, number), chosen.choices_of(own)) {
        by_number[number] == is_counted
      }
    }
  } by {
    combination_is_in_order(chosen.numbering, own)
    places_involve_alike(
      chosen,
      spans,
      places,
      chosen.numbering.combination(numbering.strength, own),
    )
    order_is_ignored(
      camera,
      tests,
      numbering.combination(numbering.strength, number),
      chosen.choices_of(own),
    )
  }

  selection.counts_agree(chosen, camera, numbering, by_own, by_number)
}

proof fn places_involve_alike(
  chosen: Selection,
  spans: [Span],
  places: [Span],
  combination: [Choice],
) {
  require places.size == spans.size,
    every i, span in spans { chosen.are_places_of(places[i], span) }
  require every place in combination { place < chosen.choice_at.size }
  claim involves(combination, places) == involves(chosen.choices_at(combination), spans)
}

spec fn clear_flags(closed: Bits, end: Int) -> [Bool] {
  claim result.count(flag => flag) == closed.clear_in(0, end)
  claim result.size == max(end, 0) and every at, flag in result { flag != closed.is_set(at) }
  decreases end

  if end <= 0 { [] } else { clear_flags(closed, end - 1) + [not closed.is_set(end - 1)] }
}

proof fn counts_all(camera: Camera, tests: [Bundle], numbering: Numbering, coverage: Coverage) {
  require coverage.selection.matches(camera, numbering), coverage.selection.has_every_choice()
  require coverage.is_of(camera, tests),
    coverage.origin == 0,
    coverage.closed.size == coverage.selection.numbering.total()
  claim coverage.closed.clear_in(0, coverage.closed.size)
    == gaps_involving(camera, tests, numbering, [])

  flags_give_count(
    camera,
    tests,
    numbering,
    coverage.selection,
    clear_flags(coverage.closed, coverage.closed.size),
    [],
    [],
  )
}

proof fn numbers_are_as_written(chosen: Selection) {
  require selection.are_in_place(chosen.choice_at)
  claim every number in 0..chosen.numbering.total() {
    chosen.choices_of(number) == chosen.numbering.combination(chosen.numbering.strength, number)
  } by {
    combination_is_in_order(chosen.numbering, number)
  }
}

proof fn counts_as_written(camera: Camera, tests: [Bundle], gaps: Gaps, spans: [Span]) {
  spec numbering = gaps.numbering

  require every number in 0..numbering.total() {
    gaps.has(number) == is_gap(camera, tests, numbering.combination(numbering.strength, number))
  }

  claim gaps.count_in(spans, numbering.strength, 0, 0, numbering.total())
    == gaps_involving(camera, tests, numbering, spans)
}

pub proof fn repeats_try_nothing(tests: [Bundle], repeated: [Bundle], choices: [Choice]) {
  require adds_nothing(repeated, tests)
  claim if log.is_tried(repeated, choices) { log.is_tried(tests, choices) }
}

proof fn one_more_test(tests: [Bundle], proposed: [Choice], added: Bundle, choices: [Choice]) {
  require added.size == proposed.size,
    every i, column in added { column.choice == proposed[i] and column.tests == 1 }
  claim log.is_tried(tests + [added], choices)
    == (log.is_tried(tests, choices) or every choice in choices { proposed.has(choice) })
}

proof fn counts_the_forbidden(camera: Camera, numbering: Numbering, chosen: Selection) {
  require chosen.matches(camera, numbering), chosen.has_every_choice()

  spec by_own = recording.forbidden_flags(camera, chosen)
  claim chosen.numbering.total() == numbering.total()
  claim recording.count_flags(by_own, 0, by_own.size) == forbidden_among(camera, numbering)

  by_number = range_list(0, numbering.total())
    .map(number => camera.has_forbidden_pair(numbering.combination(numbering.strength, number)))
  prove every number in 0..numbering.total() {
    chosen.has_all(numbering.combination(numbering.strength, number))
  } by {
    combination_is_in_order(numbering, number)
  }

  prove every own, flag in by_own {
    every number in 0..by_number.size {
      if are_same(numbering.combination(numbering.strength, number), chosen.choices_of(own)) {
        by_number[number] == flag
      }
    }
  } by {
    places = chosen.numbering.combination(numbering.strength, own)
    combination_is_in_order(chosen.numbering, own)
    prove every i, place in places { chosen.choices_of(own)[i] == chosen.choice_at[place] }
    prove flag == camera.has_forbidden_pair(chosen.choices_of(own))
    order_is_ignored(
      camera,
      [],
      numbering.combination(numbering.strength, number),
      chosen.choices_of(own),
    )
  }

  selection.counts_agree(chosen, camera, numbering, by_own, by_number)
  selection.counts_agree(chosen, camera, numbering, by_own.map(_ => true), by_number.map(_ => true))
  recording.counts_all_flags(by_own, by_own.size)
}
