// Counts gains at strength 3, from a copy of the gaps that's arranged by each of their choices.
//
// A long log leaves few gaps of three, and then this looks at little else. It's only for cameras
// whose choices fit in one vector register.
import ../basics/bits { each_bit, low_bits }
import ../basics/numbering { Choice }
import ../recording/coverage { Coverage }
import ./exclusions { Exclusions }

pub const max_choices = 512

type ChoiceSet = [u64; 8]

pub type Links {
  // Row `a * count + b` has each choice before b that makes a gap with a and b.
  rows: List<ChoiceSet>,
  partners: List<ChoiceSet>,  // for each a, every b whose row isn't empty
  chosen: ChoiceSet,
}

// It leaves out the gaps that have an excluded pair. No complete test has those, and after a long
// log they may be most of the gaps.
pub fn Links.new(coverage: Coverage, excluded: Exclusions) -> Links {
  numbering = coverage.selection.numbering
  count = numbering.choice_count()
  var links = Links {
    rows: List.filled(count * count, [0; 8]),
    partners: List.filled(count, [0; 8]),
    chosen: [0; 8],
  }

  var allowed = List<ChoiceSet>.filled(count, [u64.max_value(); 8])
  for choice, others in excluded {
    for other in others { allowed[choice][other / 64] &= ~(u64(1) << (other % 64)) }
  }

  for last in 0..count {
    // These rows are far apart, so they're collected here first.
    var by_first = List<ChoiceSet>.filled(last, [0; 8])
    for middle in 0..numbering.first_of[last] {
      if (allowed[last][middle / 64] >> (middle % 64)) & 1 == 0 { continue }
      start = numbering.below[3][last] + numbering.below[2][middle]
      for first in 0..numbering.first_of[middle] by 64 {
        gaps = ~coverage.closed.window(start + first)
          & low_bits(numbering.first_of[middle] - first)
          & allowed[last][first / 64]
          & allowed[middle][first / 64]
        if gaps == 0 { continue }
        links.add(last, middle, first / 64, gaps)
        links.add(middle, last, first / 64, gaps)
        each_bit(gaps, bit => {
          by_first[first + bit][middle / 64] |= u64(1) << (middle % 64)
        })
      }
    }

    for first, middles in by_first {
      for word, choices in middles {
        if choices != 0 { links.add(first, last, word, choices) }
      }
    }
  }

  links
}

inline fn Links.add(edit self, a: Choice, b: Choice, word: Size, choices: u64) {
  @rows[a * @partners.size + b][word] |= choices
  @partners[a][b / 64] |= u64(1) << (b % 64)
}

// Visits the choices that are in both sets.
inline fn each_in_both(one: ChoiceSet, other: ChoiceSet, visit: fn(Choice)) {
  var words: u8 = 0
  for k in 0..8 {
    words |= if one[k] & other[k] != 0 { u8(1) << k } else { 0 }
  }

  each_bit(words, word => each_bit(one[word] & other[word], bit => visit(word * 64 + bit)))
}

// Chooses a choice, or drops it if it's chosen already.
pub fn Links.toggle(edit self, choice: Choice) { @chosen[choice / 64] ^= u64(1) << (choice % 64) }

// How many gaps a choice makes with chosen choices of other settings.
pub simd fn Links.gain(self, choice: Choice) -> Size {
  rows = @rows[choice * @partners.size..]
  var count = 0
  each_in_both(@partners[choice], @chosen, partner => {
    var in_row = 0
    for k in 0..8 { in_row += (rows[partner][k] & @chosen[k]).count_ones() }
    count += in_row
  })

  count
}

// Closes the gaps that have only chosen choices, and drops those. Returns how many gaps there were.
pub simd fn Links.close_chosen(edit self, edit coverage: Coverage) -> Size {
  chosen = replace(edit @chosen, [0; 8])
  var count = 0
  each_in_both(chosen, chosen, a => {
    each_in_both(copy @partners[a], chosen, b => {
      edit row = @rows[a * @partners.size + b]
      var words: u8 = 0
      for k in 0..8 {
        words |= if row[k] & chosen[k] != 0 { u8(1) << k } else { 0 }
      }

      if words == 0 { return }

      // Each gap is in three rows, and it's counted in the one that has its choices in order.
      if a > b {
        start = coverage.selection.numbering.below[3][a] + coverage.selection.numbering.below[2][b]
        each_bit(words, word => {
          count += coverage.close(start + word * 64, row[word] & chosen[word])
        })
      }

      for k in 0..8 { row[k] &= ~chosen[k] }
      if row == [0; 8] { @partners[a][b / 64] ^= u64(1) << (b % 64) }
    })
  })

  count
}
