// Picks a short list of suspects that explain the failed tests between them.
import parallel
import ../basics/indexes { Indexes }
import ../basics/numbering { Choice }
import ../reading/log
import ./hunt { Hunt, Suspect }

pub data Lead {
  number: Size,
  explained: Indexes,  // the failures that have it, and no earlier lead
  look_alikes: Size,
}

pub data Explanation {
  leads: List<Lead>,
  unexplained_lines: List<Size>,  // of the failures that have no suspect
}

// Whether a lead explains each failure.
pub fn Explanation.is_complete(self) -> Bool { @unexplained_lines.is_empty() }

pub fn explain(hunt: Hunt) -> Explanation {
  var unexplained = indexes.all(hunt.failures.size), picked = List<(Size, Indexes)>()

  // Each unexplained failure puts its likeliest suspect forward, and the best of those is the lead.
  var candidates =
    parallel.filled_by(hunt.failures.size, index => hunt.likeliest(index, unexplained))
  while best_of(candidates) is some(best) {
    var explained = hunt.failures_having(best.number, indexes.all(hunt.failures.size))
    hunt.check(Suspect { number: best.number, count: indexes.count(explained) })
    indexes.keep_only(edit explained, unexplained)
    indexes.remove_all(edit unexplained, explained)
    picked.push((best.number, explained))

    // Counts only fall, so a candidate whose own count hasn't is still its failure's likeliest.
    candidates.parallel_each((index, edit candidate) => {
      if not indexes.has(unexplained, index) {
        candidate = none
      } else if candidate is some(suspect)
          and indexes.count(hunt.failures_having(suspect.number, unexplained)) < suspect.count {
        candidate = hunt.likeliest(index, unexplained)
      }
    })
  }

  leads = parallel.map(picked, ((number, explained)) => Lead.new(hunt, number, explained))
  var unexplained_lines = List<Size>()
  for index, failure in hunt.failures {
    if indexes.has(unexplained, index) { unexplained_lines.push(failure.line) }
  }

  Explanation { leads, unexplained_lines }
}

fn best_of(candidates: [Suspect?]) -> Suspect? {
  suspects = candidates.filter_map(candidate => candidate)
  suspects.min_by(suspect => (-suspect.count, suspect.number))
}

fn Lead.new(hunt: Hunt, number: Size, explained: [u64]) -> Lead {
  var lead = Lead { number, explained, look_alikes: 0 }, group_size = 0
  lead.each_in_group(hunt, _ => { group_size += 1 })
  lead.look_alikes = group_size - 1
  lead
}

pub fn Lead.first_explained(self) -> Size {
  indexes.first(@explained) else panic("a lead explains nothing")
}

// Visits the lead and its look-alikes. Those are the suspects that are in all of the failures that
// it explains, since one that was in another unexplained failure too would have been the lead.
pub fn Lead.each_in_group(self, hunt: Hunt, visit: fn([Choice])) {
  count = indexes.count(@explained)
  hunt.each_suspect(@first_explained(), @explained, count, member => visit(member.choices))
}

// A lead that may have an innocent setting, and what's left of it without that one.
pub data Hint { lead: Size, shorter: List<Choice> }

// A lead only gets a hint once it has no look-alikes, since until then the hunt goes on anyway.
pub fn Explanation.hints(self, hunt: Hunt) -> List<Hint> {
  claim every hint in result { not log.is_tried(hunt.passed, hint.shorter) }

  parallel.map(@leads, lead => lead.hint(hunt)).filter_map(hint => hint)
}

fn Lead.hint(self, hunt: Hunt) -> Hint? {
  claim if result is some(hint) { not log.is_tried(hunt.passed, hint.shorter) }

  if @look_alikes > 0 { return none }
  Hint { lead: @number, shorter: try @unpassed_part(hunt) }
}

// Of the combinations that leave out one of the lead's settings, finds the one with the lowest
// number that no passed test has. That alone would explain the lead's failures.
fn Lead.unpassed_part(self, hunt: Hunt) -> List<Choice>? {
  claim if result is some(shorter) { not log.is_tried(hunt.passed, shorter) }

  choices = hunt.numbering.decode(@number)
  if choices.size == 1 { return none }

  // The later the choice that's left out, the lower the number.
  for left_out in reverse 0..choices.size {
    shorter = choices[..left_out] + choices[left_out + 1..]
    if not log.any_test_has(hunt.passed, shorter) { return shorter }
  }

  none
}
