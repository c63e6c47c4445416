part of coverage

proof fn batches_add_up(earlier: [Bundle], later: [Bundle], choices: [Choice]) {
  claim log.is_tried(earlier + later, choices)
    == (log.is_tried(earlier, choices) or log.is_tried(later, choices))
}

// What the recorder goes by, for places and a group, is true of the camera's choices and the log.
proof fn verdict_is_true(
  camera: Camera,
  tests: [Bundle],
  selection: Selection,
  group: Group,
  number: Int,
) {
  require group.is_of(tests, selection),
    selection.numbering.strength >= 1,
    0 <= number < selection.numbering.total()

  spec choices = selection.choices_of(number)
  claim recording.verdict_on(camera, selection, group, number)
    == if camera.has_forbidden_pair(choices) {
      :forbidden
    } else if log.is_tried(tests, choices) {
      :tried
    } else {
      :untried
    }

  numbering = selection.numbering
  places = numbering.combination(numbering.strength, number)
  combination_is_below(numbering, numbering.strength, numbering.choice_count(), number)
  prove every i, place in places { choices[i] == selection.choice_at[place] }
  prove selection.has_forbidden_pair(camera, places) == camera.has_forbidden_pair(choices)
  prove group.has_tried(places) == log.is_tried(tests, choices)
}
