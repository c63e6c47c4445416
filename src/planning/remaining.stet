// The gaps that a plan has yet to close. Its callers see only the camera's own choices.
import ../basics/numbering { Choice, Numbering }
import ../counting/tally { Tally, max_workers }
import ../reading/camera { Camera }
import ../reading/log { Bundle }
import ../recording/coverage { Coverage }
import ../recording/selection { Selection }
import ./choice_set { max_choices }
import ./exclusions { Exclusions }
import ./first_gap { Cursor }
import ./links { Links }

// The ways to count gains, which give the same answers for choices that a complete test can have.
pub type Method = one_by_one | by_links(Exclusions) | by_blocks(workers: Size)

type Counter = one_by_one(chosen: List<Choice>) | by_links(Links) | by_blocks(Tally)

pub type Remaining { coverage: Coverage, counter: Counter, cursor: Cursor }

pub fn quickest_method(
  camera: Camera,
  strength: Size,
  excluded: Exclusions,
  core_count: Size,
) -> Method {
  if strength <= 2 { return :one_by_one }
  if strength == 3 and camera.setting_of.size <= max_choices { return :by_links(excluded) }

  // In a small vector, a step is over before other cores could start on it.
  is_small = strength == 3 or Numbering.new(camera.setting_of, strength).total() < 1 << 25
  :by_blocks(if is_small { 1 } else { min(core_count, max_workers) })
}

pub fn Remaining.new(camera: Camera, tests: [Bundle], strength: Size, method: Method) -> Remaining {
  require (method is :one_by_one) == (strength <= 2)
  require method is not :by_links(_) or (strength == 3 and camera.setting_of.size <= max_choices)

  order = match method {
    :one_by_one | :by_links(_) => Selection.as_written(camera, strength)
    :by_blocks(_) => Selection.quickest(camera, strength)
  }

  coverage = Coverage.new(camera, tests, order)
  counter: Counter = match method {
    :one_by_one => :one_by_one([])
    :by_links(excluded) => :by_links(Links.new(coverage, excluded))
    :by_blocks(workers) => :by_blocks(Tally.new(coverage, workers))
  }

  Remaining { coverage, counter, cursor: Cursor.new(camera, strength) }
}

// Adds a choice to the test that's being planned, or drops it if it's there already.
pub fn Remaining.toggle(edit self, choice: Choice) {
  match edit @counter {
    :one_by_one(chosen) => if chosen.find(choice) is some(at) {
      _ = chosen.swap_remove(at)
    } else {
      chosen.push(choice)
    }
    :by_links(linked) => linked.toggle(choice)
    :by_blocks(tally) => tally.toggle(@coverage.selection.place(choice))
  }
}

// For each candidate, how many gaps it makes with the test's choices of other settings.
pub fn Remaining.gains(edit self, candidates: [Choice]) -> List<Size> {
  match edit @counter {
    :one_by_one(chosen) => candidates.map(choice => {
      var gain: Size = 0
      each_number(@cursor.numbering, chosen, choice, number => {
        gain += Int(not @coverage.closed.has(number))
      })

      gain
    })
    :by_links(linked) => candidates.map(choice => linked.gain(choice))
    :by_blocks(tally) =>
      tally.gains(@coverage, candidates.map(choice => @coverage.selection.place(choice)))
  }
}

// Records the test, and starts an empty one. Returns how many gaps it closed.
pub fn Remaining.finish_test(edit self) -> Size {
  match edit @counter {
    :one_by_one(chosen) => {
      var count = 0
      while chosen.pop() is some(choice) {
        each_number(@cursor.numbering, chosen, choice, number => {
          count += @coverage.close(number, 1)
        })
      }

      count
    }
    :by_links(linked) => linked.close_chosen(edit @coverage)
    :by_blocks(tally) => tally.close_chosen(edit @coverage)
  }
}

// At strength 1 or 2, visits the combinations that a choice makes with the chosen ones.
inline fn each_number(numbering: Numbering, chosen: [Choice], choice: Choice, visit: fn(Size)) {
  if numbering.strength == 1 { return visit(choice) }
  starts = numbering.below[2]
  for other in chosen {
    if numbering.first_of[other] != numbering.first_of[choice] {
      visit(starts[max(choice, other)] + min(choice, other))
    }
  }
}

// Between tests, closes every gap that has all of these choices, and returns how many there were.
// No complete test may have them all, since the links go on counting those gaps in their gains.
pub fn Remaining.rule_out(edit self, choices: [Choice]) -> Size {
  places = choices.map(choice => @coverage.selection.place(choice)).sorted()
  @coverage.rule_out(places)
}

pub fn Remaining.count(self) -> Size { @coverage.closed.count_clear() }

// The gap that `list` would show first.
pub fn Remaining.find_first(edit self, camera: Camera) -> List<Choice>? {
  @cursor.find_gap(camera, @coverage)
}
