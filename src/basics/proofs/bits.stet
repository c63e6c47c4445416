part of bits

pub proof fn counts_join(words: [u64], start: Int, middle: Int, end: Int) {
  require start <= middle <= end
  claim clear_in(words, start, end) == clear_in(words, start, middle) + clear_in(words, middle, end)
  decreases end - middle

  if middle < end { counts_join(words, start, middle, end - 1) }
}

pub proof fn one_more_bit(word: u64, k: Shift) {
  claim (~word & low_bits(k + 1)).count_ones()
    == (~word & low_bits(k)).count_ones() + Int(not has_bit(word, k)) by bits
}

// A population count gives the same answer as counting one by one.
proof fn word_is_counted(words: [u64], start: Int, word: u64, count: Size) {
  require count <= 64, every k in 0..64 { has_bit(word, k) == is_set(words, start + k) }
  claim (~word & low_bits(count)).count_ones() == clear_in(words, start, start + count)
  decreases count

  if count > 0 {
    word_is_counted(words, start, word, count - 1)
    one_more_bit(word, count - 1)
  }
}

// So it does for any part of a word.
proof fn part_is_counted(words: [u64], index: Size, from: Size, to: Size) {
  require index < words.size, from <= to <= 64
  claim (low_bits(to) & ~low_bits(from) & ~words[index]).count_ones()
    == clear_in(words, index * 64 + from, index * 64 + to)
  decreases to

  word = words[index] | low_bits(from)
  prove every k in 0..65 {
    low_bits(k) & ~low_bits(from) & ~words[index] == ~word & low_bits(k)
  }

  if from < to {
    part_is_counted(words, index, from, to - 1)
    one_more_bit(word, to - 1)
  }
}

proof fn new_bits_are_counted(before: [u64], after: [u64], index: Size, pattern: u64, count: Size) {
  require count <= 64,
    index < before.size,
    after == before.with_item_at(index, before[index] | pattern)

  spec start = index * 64
  claim (pattern & ~before[index] & low_bits(count)).count_ones()
    == clear_in(before, start, start + count) - clear_in(after, start, start + count)

  decreases count

  word = ~pattern | before[index]
  prove every k in 0..65 {
    pattern & ~before[index] & low_bits(k) == ~word & low_bits(k)
  }

  if count > 0 {
    new_bits_are_counted(before, after, index, pattern, count - 1)
    one_more_bit(word, count - 1)
  }
}

proof fn same_bits_count_alike(before: [u64], after: [u64], start: Int, end: Int) {
  require every at in start..end { is_set(before, at) == is_set(after, at) }
  claim clear_in(before, start, end) == clear_in(after, start, end)
  decreases end - start

  if start < end { same_bits_count_alike(before, after, start, end - 1) }
}

// Adding a pattern to a word closes as many bits as it has where the word was clear.
pub proof fn word_is_closed(before: [u64], index: Size, pattern: u64) {
  require index < before.size
  claim has_closed(
    before,
    before.with_item_at(index, before[index] | pattern),
    (pattern & ~before[index]).count_ones(),
  )

  after = before.with_item_at(index, before[index] | pattern)
  (start, end) = (index * 64, before.size * 64)
  new_bits_are_counted(before, after, index, pattern, 64)
  same_bits_count_alike(before, after, 0, start)
  same_bits_count_alike(before, after, start + 64, end)
  counts_join(before, 0, start, start + 64)
  counts_join(before, 0, start + 64, end)
  counts_join(after, 0, start, start + 64)
  counts_join(after, 0, start + 64, end)
}
