// A bit vector, and running counts that count or find its clear bits without a scan.

const words_per_block = 1024  // The bits before a block's last word can be counted in a u16.

// There's a spare word at the end, so that a window can start at any bit.
pub type Bits { pub readonly size: Size, words: List<u64> } where words.size == size / 64 + 2

// Every bit starts clear.
pub fn Bits.new(size: Size) -> Bits { Bits { size, words: List.filled(size / 64 + 2, u64(0)) } }

// Returns a word with its lowest `count` bits set, or all of them if that's 64 or more.
pub fn low_bits(count: Size) -> u64 {
  if count >= 64 { u64.max_value() } else { (u64(1) << count) - 1 }
}

pub fn Bits.has(self, at: Size) -> Bool { (@words[at / 64] >> (at % 64)) & 1 == 1 }

// Returns the 64 bits that start at `at`, with that one lowest.
pub fn Bits.window(self, at: Size) -> u64 {
  shift = at % 64

  // Shifting twice avoids a shift by 64, and a branch.
  (@words[at / 64] >> shift) | ((@words[at / 64 + 1] <<% 1) <<% (63 - shift))
}

// Sets bit `at + k` for each bit k of the pattern.
pub fn Bits.set_window(edit self, at: Size, pattern: u64) {
  shift = at % 64
  @words[at / 64] |= pattern <<% shift
  @words[at / 64 + 1] |= (pattern >> 1) >> (63 - shift)
}

// Sets the bits in `start..end`, and returns how many of them were clear.
pub fn Bits.set_range(edit self, start: Size, end: Size) -> Size {
  require start <= end <= @size

  var changed = 0
  for index in start / 64..end.ceil_div(64) {
    mask = low_bits(end - index * 64) & ~low_bits(max(start - index * 64, 0))
    changed += (mask & ~@words[index]).count_ones()
    @words[index] |= mask
  }

  changed
}

// Finds the first clear bit in `start..end`.
pub fn Bits.find_clear(self, start: Size, end: Size) -> Size? {
  require start <= end <= @size

  for at in start..end by 64 {
    clear = ~@window(at) & low_bits(end - at)
    if clear != 0 { return at + clear.trailing_zeros() }
  }

  none
}

// Bits that no longer change, with the number of clear bits before each word. That's kept in two
// parts, so that it adds only a quarter to the memory.
pub type CountedBits {
  bits: Bits,
  before_block: List<Size>,
  before_word: List<u16>,  // from the start of the word's block
}

pub fn CountedBits.new(take bits: Bits) -> CountedBits {
  var before_block = List<Size>(), before_word = List<u16>(), total = 0
  before_word.reserve(bits.words.size)
  for index, word in bits.words {
    if index % words_per_block == 0 { before_block.push(total) }
    before_word.push(u16(total - before_block[index / words_per_block]))
    total += (~word).count_ones()
  }

  CountedBits { bits, before_block, before_word }
}

fn CountedBits.clear_before(self, at: Size) -> Size {
  index = at / 64
  in_word = (~@bits.words[index] & low_bits(at % 64)).count_ones()
  @before_block[index / words_per_block] + @before_word[index] + in_word
}

// Counts the clear bits in `start..end`, in constant time.
pub inline fn CountedBits.count_clear(self, start: Size, end: Size) -> Size {
  require start <= end <= @bits.size

  if end - start < 64 {
    return (~@bits.window(start) & low_bits(end - start)).count_ones()
  }

  @clear_before(end) - @clear_before(start)
}

// Skips some of the clear bits from `start` on, and finds the next one, which has to exist.
pub fn CountedBits.find_clear(self, start: Size, skip: Size) -> Size {
  require start <= @bits.size, skip < @count_clear(start, @bits.size)

  // A binary search keeps the wanted bit in `low..high`.
  wanted = @clear_before(start) + skip
  var low = start, high = @bits.size
  while high - low > 1 {
    middle = (low + high) / 2
    if @clear_before(middle) <= wanted { low = middle } else { high = middle }
  }

  low
}
