part of coverage

// What the recorder goes by, for places and a matrix, is true of the camera's choices and the log.
proof fn verdict_is_true(
  camera: Camera,
  tests: [Bundle],
  selection: Selection,
  matrix: Matrix,
  number: Int,
) {
  require matrix.is_of(tests, selection),
    selection.numbering.strength >= 1,
    0 <= number < selection.numbering.total()

  spec choices = selection.choices_of(number)
  claim recording.verdict_on(camera, selection, matrix, number)
    == if camera.has_forbidden_pair(choices) {
      :forbidden
    } else if log.is_tried(tests, choices) {
      :tried
    } else {
      :untried
    }

  numbering = selection.numbering
  combination_is_below(numbering, numbering.strength, numbering.choice_count(), number)
}
