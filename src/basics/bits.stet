// A bit vector, and running counts that count or find its clear bits without a scan.

part proofs/bits

import masks
import parallel

const words_per_block = 1024    // The bits before a block's last word can be counted in a u16.
const words_per_part = 1 << 16  // that one core counts at a time

pub type Shift = Int where 0 <= it < 64

// There's a spare line at the end, so that a window can start at any bit, and the words fill whole
// cache lines.
pub type Bits { pub readonly size: Size, pub readonly words: List<u64> }
  where words.size == (size / 64 + 9).round_up(8)

pub spec fn is_set(words: [u64], at: Int) -> Bool {
  0 <= at < 64 * words.size and has_bit(words[at / 64], at % 64)
}

pub spec fn Bits.is_set(self, at: Int) -> Bool { is_set(@words, at) }

// The clear bits in `start..end`, counted one by one.
pub spec fn clear_in(words: [u64], start: Int, end: Int) -> Int {
  claim 0 <= result <= max(end - start, 0)
  decreases end - start

  if end <= start {
    0
  } else {
    clear_in(words, start, end - 1) + Int(not is_set(words, end - 1))
  }
}

pub spec fn Bits.clear_in(self, start: Int, end: Int) -> Int { clear_in(@words, start, end) }

// No bit has been cleared, and this many have been set.
pub spec fn has_closed(before: [u64], after: [u64], count: Int) -> Bool {
  after.size == before.size
    and (every at in 0..64 * after.size { is_set(after, at) or not is_set(before, at) })
    and clear_in(after, 0, 64 * after.size) == clear_in(before, 0, 64 * after.size) - count
}

pub fn Bits.new(size: Size) -> Bits {
  claim result.size == size and every at in 0..size { not result.is_set(at) }

  Bits { size, words: List.filled((size / 64 + 9).round_up(8), u64(0)) }
}

// Returns a word with its lowest `count` bits set, or all of them if that's 64 or more.
pub fn low_bits(count: Size) -> u64 {
  claim every k in 0..64 { has_bit(result, k) == (k < count) }

  if count >= 64 { u64.max_value() } else { (u64(1) << count) - 1 }
}

// Visits the position of each bit that's set, from the lowest up.
pub inline fn each_bit(word: u64, visit: fn(Size)) {
  var left = word
  while left != 0 {
    visit(masks.first_set_bit(left))
    left = masks.clear_first_set_bit(left)
  }
}

pub fn Bits.has(self, at: Size) -> Bool {
  claim result == @is_set(at)

  (@words[at / 64] >> (at % 64)) & 1 == 1
}

// Returns the 64 bits that start at `at`, with that one lowest.
pub fn Bits.window(self, at: Size) -> u64 {
  claim every k in 0..64 { has_bit(result, k) == @is_set(at + k) }

  straddle(@words[at / 64], @words[at / 64 + 1], at % 64)
}

// Like `window` and `low_bits`, for a *line* of 512 bits.
pub inline fn line_at(words: [u64], at: Size) -> [u64; 8] {
  from = words[at / 64..][..9]
  var line = [u64(0); 8]
  for k in 0..8 { line[k] = straddle(from[k], from[k + 1], at % 64) }
  line
}

pub inline fn low_line(count: Size) -> [u64; 8] {
  tail = (u64(1) << (count % 64)) - 1
  var line = [u64(0); 8]
  for k in 0..8 {
    line[k] = if k < count / 64 { u64.max_value() } else if k == count / 64 { tail } else { 0 }
  }

  line
}

// Returns the 64 bits that start `shift` bits into two words.
inline fn straddle(low: u64, high: u64, shift: Shift) -> u64 {
  claim every k in 0..64 {
    has_bit(result, k) == (has_bit(low, k + shift) or has_bit(high, k + shift - 64))
  } by bits

  // Shifting twice avoids a shift by 64, and a branch.
  (low >> shift) | ((high <<% 1) <<% (63 - shift))
}

pub inline fn Bits.edit_words(edit self) -> edit [u64] { @words[..] }

// Sets bit `at + k` for each bit k of the pattern. The words may be one part of a vector, so any
// bits that fall outside them are left to the other parts.
pub inline fn set_window(edit words: [u64], at: Int, pattern: u64) {
  // No other bit changes, and setting a bit again leaves it set.
  claim every i in 0..64 * words.size {
    is_set(words, i) == (is_set(old words, i) or has_bit(pattern, i - at))
  }

  index = at >> 6
  (low, high) = spread(pattern, at & 63)
  if 0 <= index < words.size - 1 {
    words[index] |= low
    words[index + 1] |= high
  } else {
    if 0 <= index < words.size { words[index] |= low }
    if 0 <= index + 1 < words.size { words[index + 1] |= high }
  }
}

// Does the same within a whole vector, and returns how many of those bits were clear.
pub inline fn close_window(edit words: [u64], at: Size, pattern: u64) -> Size {
  claim has_closed(old words, words, result)
  claim every i in 0..64 * words.size {
    is_set(words, i) == (is_set(old words, i) or has_bit(pattern, i - at))
  }

  (low, high) = spread(pattern, at % 64)
  count = close_word(edit words, at / 64, low)
  count + close_word(edit words, at / 64 + 1, high)
}

inline fn close_word(edit words: [u64], index: Size, pattern: u64) -> Size {
  claim has_closed(old words, words, result)

  count = (pattern & ~words[index]).count_ones()
  proof word_is_closed(words, index, pattern)
  words[index] |= pattern
  count
}

// Adds a pattern to the line that starts at a word, and returns the line as it was.
pub inline fn close_line(edit words: [u64], first: Size, pattern: [u64; 8]) -> [u64; 8] {
  claim has_closed(old words, words, count_new(pattern, result, 8))
  claim every index, word in words {
    word == (old words)[index] | if first <= index < first + 8 { pattern[index - first] } else { 0 }
  }

  var line = [u64(0); 8]
  for k in 0..8 { line[k] = words[first + k] }
  for k in 0..8 {
    proof word_is_closed(words, first + k, pattern[k])
    words[first + k] = line[k] | pattern[k]
  }

  line
}

// How many of a pattern's bits are clear in a line, among its first words.
pub spec fn count_new(pattern: [u64; 8], line: [u64; 8], words: Int) -> Int {
  if 0 < words <= 8 {
    count_new(pattern, line, words - 1) + (pattern[words - 1] & ~line[words - 1]).count_ones()
  } else {
    0
  }
}

// Shifts a pattern up, into two words.
pub inline fn spread(pattern: u64, shift: Shift) -> (u64, u64) {
  claim every k in 0..64 { has_bit(result.0, k) == has_bit(pattern, k - shift) } by bits
  claim every k in 0..64 { has_bit(result.1, k) == has_bit(pattern, k + 64 - shift) } by bits

  (pattern <<% shift, pattern.rotate_left(shift) ^ (pattern <<% shift))
}

// Sets the bits in `start..end`, and returns how many of them were clear.
pub fn set_range(edit words: [u64], start: Size, end: Size) -> Size {
  require start <= end <= 64 * words.size

  claim every i in 0..64 * words.size {
    is_set(words, i) == (is_set(old words, i) or start <= i < end)
  }

  claim result == clear_in(old words, start, end)

  var changed = 0
  for index in start / 64..end.ceil_div(64) {
    // The range is set, and counted, as far as this word.
    invariant every i in 0..64 * words.size {
      is_set(words, i) == (is_set(old words, i) or start <= i < min(end, index * 64))
    }

    invariant changed == clear_in(old words, start, min(end, index * 64))

    mask = low_bits(end - index * 64) & ~low_bits(max(start - index * 64, 0))
    spec from = max(start, index * 64)
    spec to = min(end, index * 64 + 64)
    proof counts_join(old words, start, from, to)
    proof part_is_counted(old words, index, from - index * 64, to - index * 64)
    changed += (mask & ~words[index]).count_ones()
    words[index] |= mask
  }

  changed
}

// Finds the first clear bit in `start..end`.
pub fn Bits.find_clear(self, start: Size, end: Size) -> Size? {
  require start <= end <= @size

  claim if result is some(at) { start <= at < end and not @is_set(at) }
  claim every at in start..(result else end) { @is_set(at) }

  for at in start..end by 64 {
    invariant every earlier in start..at { @is_set(earlier) }

    clear = ~@window(at) & low_bits(end - at)
    if clear != 0 { return at + clear.trailing_zeros() }
  }

  none
}

// Counts all the clear bits, on every core.
pub fn Bits.count_clear(self) -> Size {
  claim result == @clear_in(0, @size)

  whole = @size / 64
  parts = parallel.filled_by(whole.ceil_div(words_per_part), index => {
    count_in_words(@words, index * words_per_part, min((index + 1) * words_per_part, whole))
  })

  var count = 0
  for index, in_part in parts {
    invariant count == @clear_in(0, min(index * words_per_part, whole) * 64)

    count += in_part
  }

  proof counts_join(@words, 0, whole * 64, @size)
  proof word_is_counted(@words, whole * 64, @words[whole], @size % 64)
  count + (~@words[whole] & low_bits(@size % 64)).count_ones()
}

simd fn count_in_words(words: [u64], first: Size, end: Size) -> Size {
  claim result == clear_in(words, first * 64, end * 64)

  var count = 0
  for index, word in words[first..end] {
    // This lets the compiler drop the overflow guard, and count several words at once.
    invariant 0 <= count <= 64 * index

    proof counts_join(words, first * 64, (first + index) * 64, (first + index + 1) * 64)
    proof word_is_counted(words, (first + index) * 64, word, 64)
    count += (~word).count_ones()
  }

  count
}

// Bits that no longer change, with the number of clear bits before each word. That's kept in two
// parts, so that it adds only a quarter to the memory.
pub type CountedBits {
  pub readonly bits: Bits,
  before_block: List<Size>,
  before_word: List<u16>,  // from the start of the word's block
}
  claim are_counts(@bits, @before_block, @before_word) and @before_word.size == @bits.words.size

spec fn are_counts(bits: Bits, before_block: [Size], before_word: [u16]) -> Bool {
  before_block.size == before_word.size.ceil_div(words_per_block)
    and every index, in_block in before_word {
      before_block[index / words_per_block] + in_block == bits.clear_in(0, index * 64)
    }
}

pub fn CountedBits.new(take bits: Bits) -> CountedBits {
  claim result.bits == old bits

  var before_block = List<Size>(), before_word = List<u16>(), total = 0
  before_word.reserve(bits.words.size)
  for index, word in bits.words {
    invariant before_word.size == index and are_counts(bits, before_block, before_word)
    invariant total == bits.clear_in(0, index * 64)

    proof counts_join(bits.words, 0, index * 64, index * 64 + 64)
    proof word_is_counted(bits.words, index * 64, word, 64)
    if index % words_per_block == 0 { before_block.push(total) }
    before_word.push(u16(total - before_block[index / words_per_block]))
    total += (~word).count_ones()
  }

  CountedBits { bits, before_block, before_word }
}

fn CountedBits.clear_before(self, at: Size) -> Size {
  proved require at <= @bits.size
  claim result == @bits.clear_in(0, at)

  index = at / 64
  proof counts_join(@bits.words, 0, index * 64, at)
  proof word_is_counted(@bits.words, index * 64, @bits.words[index], at % 64)
  in_word = (~@bits.words[index] & low_bits(at % 64)).count_ones()
  @before_block[index / words_per_block] + @before_word[index] + in_word
}

// Counts the clear bits in `start..end`, in constant time.
pub inline fn CountedBits.count_clear(self, start: Size, end: Size) -> Size {
  require start <= end <= @bits.size

  claim result == @bits.clear_in(start, end)

  proof counts_join(@bits.words, 0, start, end)
  if end - start < 64 {
    proof word_is_counted(@bits.words, start, @bits.window(start), end - start)
    return (~@bits.window(start) & low_bits(end - start)).count_ones()
  }

  @clear_before(end) - @clear_before(start)
}

// Skips some of the clear bits from `start` on, and finds the next one, which has to exist.
pub fn CountedBits.find_clear(self, start: Size, skip: Size) -> Size {
  require start <= @bits.size, skip < @count_clear(start, @bits.size)

  claim start <= result < @bits.size and not @bits.is_set(result)
  claim @bits.clear_in(start, result) == skip

  proof counts_join(@bits.words, 0, start, @bits.size)

  // A binary search keeps the wanted bit in `low..high`.
  wanted = @clear_before(start) + skip
  var low = start, high = @bits.size
  while high - low > 1 {
    invariant start <= low <= high <= @bits.size
    invariant @bits.clear_in(0, low) <= wanted < @bits.clear_in(0, high)

    middle = (low + high) / 2
    if @clear_before(middle) <= wanted { low = middle } else { high = middle }
  }

  proof counts_join(@bits.words, 0, start, low)
  low
}
