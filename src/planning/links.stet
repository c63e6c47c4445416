// Counts gains at strength 3, from a copy of the gaps that's arranged by each of their choices.
//
// A long log leaves few gaps of three, and then this looks at little else. It's only for cameras
// whose choices fit in a ChoiceSet.
import ../basics/bits { each_bit, low_bits }
import ../basics/indexes
import ../basics/numbering { Choice }
import ../recording/coverage { Coverage }
import ./choice_set { ChoiceSet, each_in_both, word_count }
import ./exclusions { Exclusions }

pub type Links {
  // Row `a * count + b` has each choice before b that makes a gap with a and b.
  rows: List<ChoiceSet>,
  partners: List<ChoiceSet>,  // for each a, every b whose row isn't empty
  chosen: ChoiceSet,
}

// It leaves out the gaps that have an excluded pair. No complete test has those, and after a long
// log they may be most of the gaps.
pub fn Links.new(coverage: Coverage, excluded: Exclusions) -> Links {
  numbering = coverage.selection.numbering
  count = numbering.choice_count()
  var links = Links {
    rows: List.filled(count * count, choice_set.empty),
    partners: List.filled(count, choice_set.empty),
    chosen: choice_set.empty,
  }

  var allowed = List<ChoiceSet>.filled(count, choice_set.full)
  for choice, others in excluded {
    for other in others { indexes.remove(edit allowed[choice], other) }
  }

  for last in 0..count {
    // These rows are far apart, so they're collected here first.
    var by_first = List<ChoiceSet>.filled(last, choice_set.empty)
    for middle in 0..numbering.first_of[last] {
      if not indexes.has(allowed[last], middle) { continue }
      start = numbering.below[3][last] + numbering.below[2][middle]
      for first in 0..numbering.first_of[middle] by 64 {
        gaps = ~coverage.closed.window(start + first)
          & low_bits(numbering.first_of[middle] - first)
          & allowed[last][first / 64]
          & allowed[middle][first / 64]
        if gaps == 0 { continue }
        links.add(last, middle, first / 64, gaps)
        links.add(middle, last, first / 64, gaps)
        each_bit(gaps, bit => indexes.add(edit by_first[first + bit], middle))
      }
    }

    for first, middles in by_first {
      for word, choices in middles {
        if choices != 0 { links.add(first, last, word, choices) }
      }
    }
  }

  links
}

inline fn Links.add(edit self, a: Choice, b: Choice, word: Size, choices: u64) {
  @rows[a * @partners.size + b][word] |= choices
  indexes.add(edit @partners[a], b)
}

// Chooses a choice, or drops it if it's chosen already.
pub fn Links.toggle(edit self, choice: Choice) { indexes.toggle(edit @chosen, choice) }

// How many gaps a choice makes with chosen choices of other settings.
pub simd fn Links.gain(self, choice: Choice) -> Size {
  rows = @rows[choice * @partners.size..]
  var count = 0
  each_in_both(@partners[choice], @chosen, partner => {
    var in_row = 0
    for k in 0..word_count { in_row += (rows[partner][k] & @chosen[k]).count_ones() }
    count += in_row
  })

  count
}

// Closes the gaps that have only chosen choices, and drops those. Returns how many gaps there were.
pub simd fn Links.close_chosen(edit self, edit coverage: Coverage) -> Size {
  chosen = replace(edit @chosen, choice_set.empty)
  var count = 0
  each_in_both(chosen, chosen, a => {
    each_in_both(copy @partners[a], chosen, b => {
      edit row = @rows[a * @partners.size + b]
      words = choice_set.shared_words(row, chosen)
      if words == 0 { return }

      // Each gap is in three rows, and it's counted in the one that has its choices in order.
      if a > b {
        start = coverage.selection.numbering.below[3][a] + coverage.selection.numbering.below[2][b]
        each_bit(words, word => {
          count += coverage.close(start + word * 64, row[word] & chosen[word])
        })
      }

      row = choice_set.without(row, chosen)
      if row == choice_set.empty { indexes.remove(edit @partners[a], b) }
    })
  })

  count
}
