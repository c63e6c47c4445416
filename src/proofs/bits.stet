part of bits

pub proof fn counts_join(words: [u64], start: Int, middle: Int, end: Int) {
  require start <= middle <= end
  claim clear_in(words, start, end) == clear_in(words, start, middle) + clear_in(words, middle, end)
  decreases end - middle

  if middle < end { counts_join(words, start, middle, end - 1) }
}

proof fn one_more_bit(word: u64, k: Shift) {
  claim (~word & low_bits(k + 1)).count_ones()
    == (~word & low_bits(k)).count_ones() + Int(not has_bit(word, k)) by bits
}

// A population count gives the same answer as counting one by one.
proof fn word_is_counted(words: [u64], start: Int, word: u64, count: Size) {
  require count <= 64, every k in 0..64 { has_bit(word, k) == is_set(words, start + k) }
  claim (~word & low_bits(count)).count_ones() == clear_in(words, start, start + count)
  decreases count

  if count > 0 {
    word_is_counted(words, start, word, count - 1)
    one_more_bit(word, count - 1)
  }
}

// So it does for any part of a word.
proof fn part_is_counted(words: [u64], index: Size, from: Size, to: Size) {
  require index < words.size, from <= to <= 64
  claim (low_bits(to) & ~low_bits(from) & ~words[index]).count_ones()
    == clear_in(words, index * 64 + from, index * 64 + to)
  decreases to

  word = words[index] | low_bits(from)
  prove every k in 0..65 {
    low_bits(k) & ~low_bits(from) & ~words[index] == ~word & low_bits(k)
  }

  if from < to {
    part_is_counted(words, index, from, to - 1)
    one_more_bit(word, to - 1)
  }
}
