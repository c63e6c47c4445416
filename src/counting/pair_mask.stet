// The pairs of some chosen choices, as a mask that lines up with the bits of any block.
//
// A large vector is read at the speed of memory, so this lists the cache lines that matter first.
// That skips the others, and lets each be fetched well before it's needed.
import masks
import ../basics/bits { Bits, each_bit, has_closed, low_bits }
import ../basics/numbering { Choice, Numbering }
import ./blocks { Block }

const fetched_ahead = 4  // items of a list of Lines

// A mask has eight words before its first pair, and one for the pairs that don't fill a word. Nine
// follow, since a line is read from nine words, and may start at the last pair.
const padding_words = 8 + 1 + 9

// `used` has a byte for each eight words. 64 lines that start at any word overlap this many.
const used_bytes_read = 64 + 1

pub type PairMask {
  pub readonly chosen: List<Choice>,  // in order
  chosen_bits: List<u64>,
  limit: Choice,  // No block has a pair with a choice from here on.

  // Pair n has bit n + 512, since a block may start anywhere in a line.
  words: List<u64>,
  used: List<u8>,  // a bit for each word that isn't zero
}

// Some of 64 consecutive lines of a vector, as a part of one block.
pub data Lines {
  first: Size,
  wanted: u64,    // Bit i is for the line `first + i`.
  mask_at: Size,  // the bit of the mask that goes with the first line's first
  size: Size,     // how many bits there are from there to the block's end
  tag: Size,
}

pub fn PairMask.new(numbering: Numbering) -> PairMask {
  limit = blocks.pair_limit(numbering)
  size = numbering.below[2][limit] / 64 + padding_words
  PairMask {
    chosen: [],
    chosen_bits: List.filled(limit.ceil_div(64), 0),
    limit,
    words: List.filled(size, 0),
    used: List.filled(size / 8 + used_bytes_read, 0),
  }
}

pub fn PairMask.clear(edit self) {
  @chosen.clear()
  @chosen_bits.fill(0)
  @words.fill(0)
  @used.fill(0)
}

// Chooses a choice, or drops it if it's chosen already.
pub simd fn PairMask.toggle(edit self, numbering: Numbering, choice: Choice) {
  position = @chosen.partition_point(other => other < choice)
  if @chosen.get(position) == choice {
    _ = @chosen.remove(position)
  } else {
    @chosen.insert(position, choice)
  }

  if choice >= @limit { return }

  @chosen_bits[choice / 64] ^= u64(1) << (choice % 64)
  starts = numbering.below[2]
  first = numbering.first_of[choice]
  for word in 0..first.ceil_div(64) {
    at = 512 + starts[choice] + word * 64
    (low, high) = bits.spread(@chosen_bits[word] & low_bits(first - word * 64), at % 64)
    flip(edit @words, edit @used, at / 64, low)
    flip(edit @words, edit @used, at / 64 + 1, high)
  }

  for later in @chosen[position..] {
    if later >= @limit { break }
    if numbering.first_of[later] == first { continue }
    at = 512 + starts[later] + choice
    flip(edit @words, edit @used, at / 64, u64(1) << (at % 64))
  }
}

inline fn flip(edit words: [u64], edit used: [u8], index: Size, pattern: u64) {
  before = words[index]
  words[index] = before ^ pattern
  used[index / 8] ^= u8((before == 0) != (before == pattern)) << (index % 8)
}

// Lists the lines in `start..end` where the blocks have chosen pairs, but for the full ones.
pub simd fn PairMask.list_lines(
  self,
  batch: [Block],
  start: Size,
  end: Size,
  full_lines: Bits,
  edit found: List<Lines>,
) {
  found.clear()
  for block in batch { full_lines.words.prefetch(block.start / 512 / 64) }
  for block in batch {
    (from, to) = (max(block.start / 512, start), min(block.end.ceil_div(512), end))
    for first in from..to by 64 {
      mask_at = first * 512 + 512 - block.start
      wanted = ~full_lines.window(first) & low_bits(to - first) & @used_lines(mask_at)
      if wanted == 0 { continue }
      found.push(Lines { first, wanted, mask_at, size: block.end - first * 512, tag: block.tag })
    }
  }
}

// Which of the 64 lines from this bit on may have a chosen pair. Each overlaps nine words.
inline fn PairMask.used_lines(self, at: Size) -> u64 {
  used = @used[at / 512..][..used_bytes_read]
  (head, tail) = (u8(0xff) <<% (at / 64 % 8), u8(0xff) >> (7 - at / 64 % 8))
  masks.bitmask_x64(k => (used[k] & head) | (used[k + 1] & tail) != 0)
}

// Adds the gaps at chosen pairs to the gain of each tag.
pub simd fn PairMask.count_gaps(self, closed: [u64], found: [Lines], edit gains: [Int]) {
  for lines in found.first_items(fetched_ahead) { fetch(closed, 0, lines) }
  for index, lines in found {
    if found.get(index + fetched_ahead) is some(ahead) { fetch(closed, 0, ahead) }
    gains[lines.tag] += @count_in(closed[lines.first * 8..], lines)
  }
}

// Closes the gaps at chosen pairs, in the part of a vector that begins at the line `start`, and
// returns how many there were.
pub simd fn PairMask.close_gaps(self, edit part: [u64], start: Size, found: [Lines]) -> Size {
  claim has_closed(old part, part, result)

  var count = 0
  for index, lines in found {
    if found.get(index + fetched_ahead) is some(ahead) { fetch(part, start, ahead) }
    count += @close_in(edit part, (lines.first - start) * 8, lines)
  }

  count
}

inline fn fetch(part: [u64], start: Size, lines: Lines) {
  each_bit(lines.wanted, line => part.prefetch((lines.first - start + line) * 8))
}

// Counts the clear bits that are in the block and at chosen pairs. The words begin with its lines.
inline fn PairMask.count_in(self, words: [u64], lines: Lines) -> Size {
  mask = @words[lines.mask_at / 64..]
  tail = bits.low_line(lines.size % 512)
  var counts = [0; 8], left = lines.wanted
  for done in 0..lines.wanted.count_ones() {
    // This lets the compiler drop the overflow guard from the hottest loop of `fill`.
    invariant every count in counts { 0 <= count <= 64 * done }

    index = masks.first_set_bit(left)
    left = masks.clear_first_set_bit(left)
    pairs = pairs_in_line(mask, lines, tail, index)
    var line = [u64(0); 8]
    for k in 0..8 { line[k] = words[index * 8 + k] }
    for k in 0..8 { counts[k] += (pairs[k] & ~line[k]).count_ones() }
  }

  sum_of(counts)
}

// The same, but it sets those bits too. Its lines begin at the word `first`.
inline fn PairMask.close_in(self, edit words: [u64], first: Size, lines: Lines) -> Size {
  claim has_closed(old words, words, result)

  mask = @words[lines.mask_at / 64..]
  tail = bits.low_line(lines.size % 512)
  var counts = [0; 8], left = lines.wanted
  for done in 0..lines.wanted.count_ones() {
    // This drops the overflow guard too.
    invariant every count in counts { 0 <= count <= 64 * done }
    invariant has_closed(old words, words, counts.sum())

    index = masks.first_set_bit(left)
    left = masks.clear_first_set_bit(left)
    pairs = pairs_in_line(mask, lines, tail, index)
    line = bits.close_line(edit words, first + index * 8, pairs)
    spec before = counts
    for k in 0..8 {
      invariant counts.sum() == before.sum() + bits.count_new(pairs, line, k)

      counts[k] += (pairs[k] & ~line[k]).count_ones()
    }
  }

  sum_of(counts)
}

// Which bits of one of the lines are in the block and at chosen pairs. The tail is for its last.
inline fn pairs_in_line(mask: [u64], lines: Lines, tail: [u64; 8], index: Size) -> [u64; 8] {
  var pairs = bits.line_at(mask[index * 8..index * 8 + 9], lines.mask_at % 64)
  is_whole = u64.wrap((index - lines.size / 512) >> 63)
  for k in 0..8 { pairs[k] &= tail[k] | is_whole }
  pairs
}

inline fn sum_of(counts: [Int; 8]) -> Int {
  claim result == counts.sum()

  var sum = 0
  for k in 0..8 { sum += counts[k] }
  sum
}
