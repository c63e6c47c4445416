// Some of a camera's choices, put in an order that suits a question and numbered afresh.
//
// A choice's *place* is its index in that order, and the selection's numbering is of places.
import ./camera { Camera }
import ./numbering { Choice, Numbering }
import ./runs { Span }

pub type Selection {
  pub readonly numbering: Numbering,
  pub readonly choice_at: List<Choice>,  // for each place
  pub readonly place_of: List<Choice?>,  // for each of the camera's choices
}

// The choices of these spans, which are of different settings, and may be in any order.
pub fn Selection.new(camera: Camera, spans: [Span], strength: Size) -> Selection {
  var choice_at = List<Choice>(), setting_of = List<Size>()
  var place_of = List<Choice?>.filled(camera.setting_of.size, none)
  for setting, span in spans {
    for choice in span.first..span.end {
      place_of[choice] = choice_at.size
      choice_at.push(choice)
      setting_of.push(setting)
    }
  }

  Selection { numbering: Numbering.new(setting_of, strength), choice_at, place_of }
}

// Every choice in its own place, which gives the numbers that users see.
pub fn Selection.as_written(camera: Camera, strength: Size) -> Selection {
  Selection.new(camera, camera.settings.map(setting => setting.span()), strength)
}

// The quickest order to record in. A value is rare if its setting has many, and with those last, a
// block is reached by few tests, and its pairs are common enough for those to fill it soon.
pub fn fewest_values_first(camera: Camera) -> List<Span> {
  camera.settings.map(setting => setting.span()).sorted_by(span => span.size())
}

pub inline fn Selection.place(self, choice: Choice) -> Choice {
  @place_of[choice] else panic("the choice wasn't selected")
}

pub fn Selection.places_of(self, span: Span) -> Span {
  Span { first: @place(span.first), end: @place(span.end - 1) + 1 }
}
