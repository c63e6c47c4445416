// Finds the gap that `list` would show first, in a coverage whose settings may be in another order.
import ../basics/numbering { Choice, Numbering }
import ../counting/questions
import ../reading/camera { Camera }
import ../recording/coverage { Coverage }

// What it knows stays true, since gaps are only ever closed.
pub type Cursor {
  pub readonly numbering: Numbering,  // the one that users see
  number: Size = 0,                   // There's no gap before this.
  may_end_gap: List<Bool>,            // for each choice: false if it's known to be no gap's last
  searched_in_vain: Size = 0,         // how many numbers, since that was worked out
}

pub fn Cursor.new(camera: Camera, strength: Size) -> Cursor {
  numbering = Numbering.new(camera.setting_of, strength)
  Cursor { numbering, may_end_gap: List.filled(camera.setting_of.size, true) }
}

pub fn Cursor.find_gap(edit self, camera: Camera, coverage: Coverage) -> List<Choice>? {
  @number = try if coverage.selection.choice_at.is_sorted() {
    coverage.closed.find_clear(@number, coverage.closed.size)
  } else {
    @search_by_last_choice(camera, coverage)
  }

  @numbering.decode(@number)
}

fn Cursor.search_by_last_choice(edit self, camera: Camera, coverage: Coverage) -> Size? {
  for last in @first_unsearched(@numbering.strength, 0)..@numbering.choice_count() {
    if not @may_end_gap[last] { continue }
    start = @numbering.below[@numbering.strength][last]
    var later: List<Choice> = [coverage.selection.place(last)]
    found = @search(coverage, edit later, @numbering.first_of[last], start)
    if found is not none { return found }

    // Counting is far quicker than this search, but it reads the whole vector.
    @searched_in_vain += @numbering.below[@numbering.strength][last + 1] - start
    if @searched_in_vain > @numbering.total() / 16 {
      counts = questions.running_counts(camera, coverage, workers: 1)
      @may_end_gap = List.filled_by(counts.size - 1, choice => counts[choice] < counts[choice + 1])
      @searched_in_vain = 0
    }
  }

  none
}

// Of the choices that could be the last of `size` more, the first whose numbers reach the cursor.
fn Cursor.first_unsearched(self, size: Size, base: Size) -> Choice {
  @numbering.below[size][1..].partition_point(end => end <= max(@number - base, 0))
}

// The later choices add up to `base`, and are given as their places in the coverage, in order.
fn Cursor.search(
  self,
  coverage: Coverage,
  edit later: List<Choice>,
  limit: Choice,
  base: Size,
) -> Size? {
  size = @numbering.strength - later.size
  first = @first_unsearched(size, base)
  if size == 1 { return base + try search_row(coverage, later, first, limit) }

  for choice in first..limit {
    place = coverage.selection.place(choice)
    position = later.partition_point(other => other < place)
    later.insert(position, place)
    start = base + @numbering.below[size][choice]
    found = @search(coverage, edit later, @numbering.first_of[choice], start)
    _ = later.remove(position)
    if found is not none { return found }
  }

  none
}

// Finds the first choice in `first..end` that makes a gap with those at the other places.
fn search_row(coverage: Coverage, others: [Choice], first: Choice, end: Choice) -> Choice? {
  below = coverage.selection.numbering.below

  // What the others add to the number, for each position that the choice could take among them.
  bases = List.filled_by(others.size + 1, position => {
    var base = 0
    for index, other in others { base += below[index + 1 + Int(index >= position)][other] }
    base
  })

  for choice in first..end {
    place = coverage.selection.place(choice)
    position = others.count(other => other < place)
    if not coverage.closed.has(bases[position] + below[position + 1][place]) { return choice }
  }

  none
}
