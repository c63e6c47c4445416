// Some of a camera's choices, put in an order that suits a question and numbered afresh.
//
// A choice's *place* is its index in that order, and the selection's numbering is of places.

part proofs/selection

import ../basics/numbering { Choice, Numbering, combination_is_in_order, has_number }
import ../basics/runs { Span }
import ../reading/camera { Camera }

pub type Selection {
  pub readonly numbering: Numbering,
  pub readonly choice_at: List<Choice>,  // for each place
  pub readonly place_of: List<Choice?>,  // for each of the camera's choices
}
  claim @choice_at.size == @numbering.setting_of.size and are_inverses(@choice_at, @place_of)

spec fn are_inverses(choice_at: [Choice], place_of: [Choice?]) -> Bool {
  (every place, choice in choice_at { choice < place_of.size and place_of[choice] == place })
    and every choice, found in place_of {
      if found is some(place) { place < choice_at.size and choice_at[place] == choice }
    }
}

// Two places are of the same setting exactly if their choices are.
pub spec fn Selection.is_of(self, camera: Camera) -> Bool {
  @place_of.size == camera.setting_of.size
    and are_grouped_alike(@choice_at, @numbering.setting_of, camera.setting_of)
}

spec fn are_grouped_alike(choice_at: [Choice], by_place: [Size], by_choice: [Size]) -> Bool {
  by_place.size == choice_at.size
    and (every choice in choice_at { choice < by_choice.size })
    and every p, a in choice_at {
      every q, b in choice_at {
        (by_place[p] == by_place[q]) == (by_choice[a] == by_choice[b])
      }
    }
}

pub spec fn Selection.has_every_choice(self) -> Bool {
  every place in @place_of { place is not none }
}

// The choices `first..end` have consecutive places.
pub spec fn are_together(place_of: [Choice?], first: Choice, end: Choice) -> Bool {
  first < end <= place_of.size and place_of[first] is some(start) and every choice in first..end {
    place_of[choice] is some(place) and place == start + choice - first
  }
}

// The places are just those of the span's choices.
pub spec fn Selection.are_places_of(self, places: Span, span: Span) -> Bool {
  every place, choice in @choice_at {
    (places.first <= place < places.end) == (span.first <= choice < span.end)
  }
}

// The camera's choices that are at these places.
pub spec fn Selection.choices_at(self, places: [Choice]) -> [Choice] {
  places.map(place => @choice_at.get(place) else 0)
}

// The camera's choices that make the combination with this number, in the order of their places.
pub spec fn Selection.choices_of(self, number: Int) -> [Choice] {
  @choices_at(@numbering.combination(@numbering.strength, number))
}

// Whether the choices at two places are a forbidden pair.
pub spec fn Selection.forbids(self, camera: Camera, a: Int, b: Int) -> Bool {
  0 <= a < @choice_at.size
    and 0 <= b < @choice_at.size
    and camera.forbids(@choice_at[a], @choice_at[b])
}

pub spec fn Selection.has_forbidden_pair(self, camera: Camera, places: [Choice]) -> Bool {
  any a in places {
    any b in places { @forbids(camera, a, b) }
  }
}

pub spec fn is_in_any(spans: [Span], choice: Int) -> Bool {
  any span in spans { span.first <= choice < span.end }
}

// Whether this numbers the camera's own choices, as users see them, at the selection's strength.
pub spec fn Selection.matches(self, camera: Camera, numbering: Numbering) -> Bool {
  @is_of(camera)
    and numbering.setting_of == camera.setting_of
    and numbering.strength == @numbering.strength
}

pub spec fn are_same(a: [Choice], b: [Choice]) -> Bool {
  (every choice in a { b.has(choice) }) and every choice in b { a.has(choice) }
}

pub spec fn Selection.has_all(self, choices: [Choice]) -> Bool {
  every choice in choices { choice < @place_of.size and @place_of[choice] is not none }
}

// These two say that a selection has just those of the camera's combinations whose choices it has,
// and each of them once.
pub proof fn has_no_other_combination(
  selection: Selection,
  camera: Camera,
  numbering: Numbering,
  own: Int,
) {
  require selection.matches(camera, numbering), 0 <= own < selection.numbering.total()

  spec number = selection.number_as_written(numbering, own)
  spec choices = numbering.combination(numbering.strength, number)
  claim number < numbering.total() and are_same(choices, selection.choices_of(own))
  claim selection.has_all(choices) and selection.own_number(choices) == own

  places = selection.numbering.combination(numbering.strength, own)
  found = selection.choices_of(own)
  combination_is_in_order(selection.numbering, own)
  prove every i, place in places {
    found[i] == selection.choice_at[place] and selection.place_of[found[i]] == place
  }

  sorting_orders(numbering, found)
  has_number(numbering, sorted(found))
  prove selection.places_at(found) == places
  prove choices == sorted(found) and are_same(choices, found)
  renaming_keeps_same(selection, choices, found)
  sorting_restores(selection.places_at(choices), places)
}

pub proof fn has_each_combination(
  selection: Selection,
  camera: Camera,
  numbering: Numbering,
  number: Int,
) {
  require selection.matches(camera, numbering), 0 <= number < numbering.total()

  spec choices = numbering.combination(numbering.strength, number)

  require selection.has_all(choices)

  spec own = selection.own_number(choices)
  claim own < selection.numbering.total() and selection.number_as_written(numbering, own) == number

  places = selection.places_at(choices)
  combination_is_in_order(numbering, number)

  sorting_orders(selection.numbering, places)
  has_number(selection.numbering, sorted(places))
  renaming_keeps_same(selection, sorted(places), places)
  sorting_restores(selection.choices_of(own), choices)
}

spec fn are_consecutive(spans: [Span]) -> Bool {
  every index, span in spans {
    span.first == if index == 0 { 0 } else { spans[index - 1].end }
  }
}

pub spec fn are_in_place(choice_at: [Choice]) -> Bool {
  every place, choice in choice_at { choice == place }
}

// Whether each span is within a setting, and no two are in the same one.
fn are_apart(camera: Camera, spans: [Span]) -> Bool {
  claim if result { every_span_is_apart(camera, spans) }

  var is_taken = List.filled(camera.settings.size, false)
  for index, span in spans {
    invariant every earlier in spans[..index] { is_taken[camera.setting_of[earlier.first]] }

    setting = camera.setting_of[span.first]
    if is_taken[setting] or span.end > camera.settings[setting].end { return false }
    is_taken[setting] = true
  }

  true
}

spec fn every_span_is_apart(camera: Camera, spans: [Span]) -> Bool {
  (every span in spans {
    span.end <= camera.setting_of.size and every choice in span.first..span.end {
      camera.setting_of[choice] == camera.setting_of[span.first]
    }
  })
    and every j in 0..spans.size {
      every i in 0..j {
        camera.setting_of[spans[i].first] != camera.setting_of[spans[j].first]
      }
    }
}

// The choices of these spans, which are of different settings, and may be in any order.
pub fn Selection.new(camera: Camera, spans: [Span], strength: Size) -> Selection {
  require are_apart(camera, spans)

  claim if succeeds {
    result.is_of(camera) and result.numbering.strength == strength
  }

  claim if succeeds {
    every choice, place in result.place_of { (place is not none) == is_in_any(spans, choice) }
  }

  claim if succeeds {
    every span in spans { are_together(result.place_of, span.first, span.end) }
  }

  claim if succeeds and are_consecutive(spans) {
    are_in_place(result.choice_at) and every place, own in result.numbering.setting_of {
      own < spans.size and spans[own].first <= place < spans[own].end
    }
  }

  var choice_at = List<Choice>(), setting_of = List<Size>()
  var place_of = List<Choice?>.filled(camera.setting_of.size, none)
  for setting, span in spans {
    invariant place_of.size == camera.setting_of.size and are_inverses(choice_at, place_of)
    invariant setting_of.size == choice_at.size and every place, own in setting_of {
      own < setting and spans[own].first <= choice_at[place] < spans[own].end
    }

    invariant every earlier in spans[..setting] {
      are_together(place_of, earlier.first, earlier.end)
    }

    invariant if are_consecutive(spans) {
      are_in_place(choice_at)
        and choice_at.size == if setting == 0 { 0 } else { spans[setting - 1].end }
    }

    for choice in span.first..span.end {
      invariant place_of.size == camera.setting_of.size and are_inverses(choice_at, place_of)
      invariant setting_of.size == choice_at.size and every place, own in setting_of {
        own <= setting
          and spans[own].first <= choice_at[place] < spans[own].end
          and (own < setting or choice_at[place] < choice)
      }

      invariant every earlier in spans[..setting] {
        are_together(place_of, earlier.first, earlier.end)
      }

      invariant choice - span.first <= choice_at.size and every other in span.first..choice {
        place_of[other] is some(place) and place == choice_at.size - (choice - other)
      }

      invariant if are_consecutive(spans) { are_in_place(choice_at) and choice_at.size == choice }

      prove place_of[choice] is none
      place_of[choice] = choice_at.size
      choice_at.push(choice)
      setting_of.push(setting)
    }
  }

  Selection { numbering: Numbering.new(setting_of, strength), choice_at, place_of }
}

// Every choice in its own place, which gives the numbers that users see.
pub fn Selection.as_written(camera: Camera, strength: Size) -> Selection {
  claim if succeeds {
    result.is_whole(camera) and result.numbering.strength == strength
  }

  claim if succeeds {
    are_in_place(result.choice_at) and result.numbering.setting_of == camera.setting_of
  }

  selection = Selection.new(camera, settings_as_written(camera), strength)
  prove selection.choice_at.size == camera.setting_of.size

  selection
}

// Every choice, in the order of `fewest_values_first`.
pub fn Selection.quickest(camera: Camera, strength: Size) -> Selection {
  claim if succeeds {
    result.is_whole(camera) and result.numbering.strength == strength
  }

  Selection.new(camera, fewest_values_first(camera), strength)
}

// They're the spans of all the settings, in any order.
pub spec fn are_whole_settings(camera: Camera, spans: [Span]) -> Bool {
  (every setting in camera.settings {
    any span in spans { span.first == setting.first and span.end == setting.end }
  }) and every choice in 0..camera.setting_of.size { is_in_any(spans, choice) }
}

pub spec fn Selection.is_whole(self, camera: Camera) -> Bool {
  @is_of(camera)
    and @has_every_choice()
    and every setting in camera.settings { are_together(@place_of, setting.first, setting.end) }
}

fn settings_as_written(camera: Camera) -> List<Span> {
  claim are_whole_settings(camera, result)

  spans = camera.settings.map(setting => setting.span())
  prove every index, setting in camera.settings {
    spans[index].first == setting.first and spans[index].end == setting.end
  }

  prove every choice, own in camera.setting_of { spans[own].first <= choice < spans[own].end }
  spans
}

// The quickest order to record in. A value is rare if its setting has many, and with those last, a
// block is reached by few tests, and its pairs are common enough for those to fill it soon.
pub fn fewest_values_first(camera: Camera) -> List<Span> {
  claim are_whole_settings(camera, result)

  settings_as_written(camera).sorted_by(span => span.size())
}

pub inline fn Selection.place(self, choice: Choice) -> Choice {
  @place_of[choice] else panic("the choice wasn't selected")
}

pub fn Selection.places_of(self, span: Span) -> Span {
  claim if are_together(@place_of, span.first, span.end) { @are_places_of(result, span) }

  prove if are_together(@place_of, span.first, span.end) {
    every place in @place(span.first)..@place(span.first) + span.size() {
      @place_of[span.first + place - @place(span.first)] == place
    }
  }

  Span { first: @place(span.first), end: @place(span.end - 1) + 1 }
}
