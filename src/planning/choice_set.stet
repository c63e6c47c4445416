// A set of a small camera's choices, which fits in one vector register. It's a set of indexes with
// a fixed size, so the functions of basics/indexes.stet test and change its single choices.
import ../basics/bits { each_bit }
import ../basics/numbering { Choice }

pub const word_count = 8
pub const max_choices = 64 * word_count

pub type ChoiceSet = [u64; word_count]

pub const empty: ChoiceSet = [0; word_count]
pub const full: ChoiceSet = [u64.max_value(); word_count]

// A bit for each word where the sets share a choice.
pub inline fn shared_words(one: ChoiceSet, other: ChoiceSet) -> u8 {
  var words: u8 = 0
  for k in 0..word_count {
    words |= if one[k] & other[k] != 0 { u8(1) << k } else { 0 }
  }

  words
}

// Visits the choices that are in both sets, in order.
pub inline fn each_in_both(one: ChoiceSet, other: ChoiceSet, visit: fn(Choice)) {
  each_bit(shared_words(one, other), word => {
    each_bit(one[word] & other[word], bit => visit(word * 64 + bit))
  })
}

// The choices that are in the first set, but not in the second.
pub inline fn without(set: ChoiceSet, removed: ChoiceSet) -> ChoiceSet {
  var left = set
  for k in 0..word_count { left[k] &= ~removed[k] }
  left
}
