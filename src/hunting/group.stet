// A lead's *group* is the lead and its look-alikes, which are its *members*. It's kept as a bit for
// each member under each choice. There may be millions, and this counts a test's 64 at a time.
import ../basics/indexes { Indexes }
import ../basics/numbering { Choice }
import ../reading/camera { Camera }
import ./hunt { Hunt }
import ./leads { Lead }

pub type Group {
  pub readonly size: Size,

  // The choices that any member has, with the commonest first. One failed test has them all.
  pub readonly choices: List<Choice>,
  pub readonly having: List<Indexes>,  // for each of those
}

pub fn Group.new(camera: Camera, hunt: Hunt, lead: Lead) -> Group {
  size = lead.look_alikes + 1
  var by_choice = List.filled(camera.setting_of.size, Indexes()), choices = List<Choice>(), next = 0
  lead.each_in_group(hunt, member => {
    for choice in member {
      if by_choice[choice].is_empty() {
        by_choice[choice] = indexes.empty(size)
        choices.push(choice)
      }

      indexes.add(edit by_choice[choice], next)
    }

    next += 1
  })

  counts = by_choice.map(having => indexes.count(having))
  choices.sort_by(choice => (-counts[choice], choice))
  Group { size, choices, having: choices.map(choice => replace(edit by_choice[choice], [])) }
}

// How many members a test has.
pub fn Group.count_in(self, choices: [Choice]) -> Size {
  var left = indexes.all(@size)
  for index, choice in @choices {
    if not choices.has(choice) { indexes.remove_all(edit left, @having[index]) }
  }

  indexes.count(left)
}
