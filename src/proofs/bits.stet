part of bits

proof fn counts_join(bits: Bits, start: Int, middle: Int, end: Int) {
  require start <= middle <= end
  claim bits.clear_in(start, end) == bits.clear_in(start, middle) + bits.clear_in(middle, end)
  decreases end - middle

  if middle < end { counts_join(bits, start, middle, end - 1) }
}

proof fn one_more_bit(word: u64, k: Shift) {
  claim (~word & low_bits(k + 1)).count_ones()
    == (~word & low_bits(k)).count_ones() + Int(not has_bit(word, k)) by bits
}

// A population count gives the same answer as counting one by one.
proof fn word_is_counted(bits: Bits, start: Int, word: u64, count: Size) {
  require count <= 64, every k in 0..64 { has_bit(word, k) == bits.is_set(start + k) }
  claim (~word & low_bits(count)).count_ones() == bits.clear_in(start, start + count)
  decreases count

  if count > 0 {
    word_is_counted(bits, start, word, count - 1)
    one_more_bit(word, count - 1)
  }
}
