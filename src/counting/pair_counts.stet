// For each pair of choices, how many of some blocks have a gap there.
import ../basics/bits { Bits, low_bits }
import ../basics/numbering { Choice, Numbering }
import ./blocks { Block }

const bias = 1 << 15

// Blocks are added up in binary, as many at once as a count with this many digits can hold.
const digit_count = 5
const max_blocks = (1 << digit_count) - 1

// A pass reads 512 bits of each block, so this gives memory three passes to answer.
const bits_fetched_ahead = 3 * 512

// Counts of 16 bits are added several times faster. They're moved to Ints before they could
// overflow, which is seldom, so `settled` is empty until then.
pub type PairCounts {
  limit: Choice,      // No block has a pair with a choice from here on.
  recent: List<u16>,  // each with the bias added
  recent_blocks: Size = 0,
  settled: List<Int> = [],
}

pub type Change = add | take_away

pub fn PairCounts.new(numbering: Numbering) -> PairCounts {
  limit = blocks.pair_limit(numbering)
  PairCounts { limit, recent: List.filled(numbering.below[2][limit].round_up(512), bias) }
}

pub fn PairCounts.clear(edit self) {
  @recent.fill(bias)
  @recent_blocks = 0
  @settled.clear()
}

pub fn PairCounts.apply(edit self, closed: Bits, batch: [Block], change: Change) {
  if @recent_blocks + batch.size >= bias {
    @settled.grow_to(@recent.size, 0)
    for pair in 0..@recent.size {
      @settled[pair] += Int(replace(edit @recent[pair], bias)) - bias
    }

    @recent_blocks = 0
  }

  @recent_blocks += batch.size
  for some_blocks in batch.chunks(max_blocks) {
    apply_blocks(edit @recent, closed.words, some_blocks, change)
  }
}

simd fn apply_blocks(edit counts: [u16], closed: [u64], batch: [Block], change: Change) {
  require batch.size <= max_blocks

  // These are what's left of the blocks.
  var starts = [Size(0); max_blocks], ends = [Size(0); max_blocks], left = batch.size, at = 0
  for index, block in batch {
    (starts[index], ends[index]) = (block.start, block.end)
    closed.prefetch(block.start / 64)
    closed.prefetch(block.start / 64 + 8)
  }

  // Each pass adds up 512 pairs in binary, with a vector for each digit.
  var bytes = [u8(0); digit_count * 64]
  while left > 0 {
    var digits = [[u64(0); 8]; digit_count], kept = 0
    for index in 0..left {
      (start, end) = (starts[index], ends[index])
      closed.prefetch(min(start + bits_fetched_ahead, end) / 64)
      inside = bits.low_line(end - start)
      var carry = bits.line_at(closed, start)
      for k in 0..8 { carry[k] = ~carry[k] & inside[k] }
      for digit in 0..digit_count {
        for k in 0..8 {
          (digits[digit][k], carry[k]) = (digits[digit][k] ^ carry[k], digits[digit][k] & carry[k])
        }
      }

      (starts[kept], ends[kept]) = (start + 512, end)
      kept += Int(start + 512 < end)
    }

    // Where every count is below four, the higher digits can be skipped.
    var large: u8 = 0
    for k in 0..8 {
      var high: u64 = 0
      for digit in 2..digit_count { high |= digits[digit][k] }
      large |= if high != 0 { u8(1) << k } else { 0 }
    }

    for digit in 0..digit_count {
      for k in 0..8 { bytes.store_le64(digit * 64 + k * 8, digits[digit][k]) }
    }

    edit line = counts[at..][..512]
    if large == 0 {
      apply_digits<2>(edit line, bytes, change)
    } else {
      apply_digits<digit_count>(edit line, bytes, change)
    }

    (left, at) = (kept, at + 512)
  }
}

inline fn apply_digits<n>(edit line: [u16], bytes: [u8; digit_count * 64], change: Change) {
  require line.size == 512

  for part in 0..16 {
    var sums = [u16(0); 32]
    for digit in 0..n {
      ones = bytes.load_le32(digit * 64 + part * 4)
      for k in 0..32 {
        sums[k] = if (ones >> k) & 1 == 1 { sums[k] | u16(1 << digit) } else { sums[k] }
      }
    }

    edit lanes = line[part * 32..][..32]
    match change {
      :add => for k in 0..32 { lanes[k] += sums[k] }
      :take_away => for k in 0..32 { lanes[k] -= sums[k] }
    }
  }
}

// Adds up the counts of the pairs that a choice makes with the chosen ones, which are in order.
pub fn PairCounts.sum(self, numbering: Numbering, chosen: [Choice], choice: Choice) -> Int {
  if choice >= @limit { return 0 }
  starts = numbering.below[2]
  earlier = chosen[..chosen.partition_point(other => other < numbering.first_of[choice])]
  paired = chosen[..chosen.partition_point(other => other < @limit)]
  later = paired[paired.partition_point(other => numbering.first_of[other] <= choice)..]
  var sum = earlier.sum(other => Int(@recent[starts[choice] + other]) - bias)
    + later.sum(other => Int(@recent[starts[other] + choice]) - bias)
  if not @settled.is_empty() {
    sum += earlier.sum(other => @settled[starts[choice] + other])
      + later.sum(other => @settled[starts[other] + choice])
  }

  sum
}
