// A plain planner, which counts each gain from the flags, and searches afresh for each value. The
// tuned one has to give the very same plans. Both use the program's search for an allowed test, so
// a fault in that is left for searching/completion.tests to find.
import random
import ../basics/numbering { Choice }
import ../planning/planner { Step }
import ../searching/completion
import ../searching/open_values { Constraints }
import ./plain { Flags }

pub type PlainPlanner {
  constraints: read Constraints,
  flags: Flags,
  draft: List<Choice>,
  rng: random.Rng,
}

pub fn PlainPlanner.new(constraints: Constraints, take flags: Flags) -> PlainPlanner {
  draft = constraints.camera.settings.map(setting => setting.first)
  PlainPlanner { constraints, flags, draft, rng: random.new(1) }
}

pub fn PlainPlanner.next_step(edit self) -> Step? {
  gap = @flags.numbering.decode(try @flags.is_closed.find(false))
  match take completion.complete(@constraints, @draft, gap) {
    :complete(choices) => @draft = choices
    :impossible(choices) => {
      cause = completion.minimal_cause(@constraints, @draft, choices)
      return :impossible(cause, @flags.rule_out(cause))
    }
  }

  var order = List.filled_by(@draft.size, index => Size(index))
  order.retain(index => not gap.has(@draft[index]))
  @rng.shuffle(edit order)

  var chosen = copy gap
  for index in order {
    @choose_value(index, chosen)
    chosen.push(@draft[index])
  }

  for index in order { @choose_value(index, @draft[..index] + @draft[index + 1..]) }
  :run(@draft, @flags.record(@draft))
}

fn PlainPlanner.choose_value(edit self, index: Size, chosen: [Choice]) {
  setting = @constraints.camera.settings[index].span()
  var candidates = setting.choices()
  gains = candidates.map(choice => @flags.count_gaps([choice], chosen))
  @rng.shuffle(edit candidates)
  candidates.sort_by(choice => -gains[choice - setting.first])
  for choice in candidates {
    if choice == @draft[index] { return }
    if @constraints.camera.rivals[choice].any(rival => chosen.has(rival)) { continue }
    if take completion.complete(@constraints, @draft, chosen + [choice]) is :complete(choices) {
      @draft = choices
      return
    }
  }
}
