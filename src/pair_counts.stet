// For each pair of choices, how many of some blocks have a gap there.
import ./bits { Bits, low_bits }
import ./blocks { Block }
import ./numbering { Choice, Numbering }

// Narrow counts are added several times faster. They're moved to wide ones before they could
// overflow, which is seldom, so `settled` is empty until then.
pub type PairCounts {
  limit: Choice,  // No block has a pair with a choice from here on.
  recent: List<i16>,
  recent_blocks: Size = 0,
  settled: List<Int> = [],
}

// Whether blocks are added or taken away.
pub type Sign = i16 where -1 <= it <= 1

pub fn PairCounts.new(numbering: Numbering) -> PairCounts {
  limit = blocks.pair_limit(numbering)
  PairCounts { limit, recent: List.filled(numbering.below[2][limit].round_up(512), 0) }
}

pub fn PairCounts.clear(edit self) {
  @recent.fill(0)
  @recent_blocks = 0
  @settled.clear()
}

pub fn PairCounts.add(edit self, closed: Bits, batch: [Block], sign: Sign) {
  if @recent_blocks + batch.size > i16.max_value() {
    @settled.grow_to(@recent.size, 0)
    for pair in 0..@recent.size { @settled[pair] += replace(edit @recent[pair], 0) }
    @recent_blocks = 0
  }

  @recent_blocks += batch.size
  for some_blocks in batch.chunks(31) { add_blocks(edit @recent, closed.words, some_blocks, sign) }
}

// Adds up 512 pairs at a time in binary, with a vector for each of five digits.
simd fn add_blocks(edit counts: [i16], closed: [u64], batch: [Block], sign: Sign) {
  require batch.size < 32

  var longest = 0
  for block in batch {
    longest = max(longest, block.end - block.start)
    closed.prefetch(block.start / 64)
    closed.prefetch(block.start / 64 + 8)
  }

  var bytes = [u8(0); 5 * 64]
  for at in 0..longest by 512 {
    var digits = [[u64(0); 8]; 5]
    for block in batch {
      start = block.start + at
      if start >= block.end { continue }
      if start + 1024 < block.end { closed.prefetch(start / 64 + 16) }
      inside = bits.low_line(block.end - start)
      var carry = bits.line_at(closed, start)
      for k in 0..8 { carry[k] = ~carry[k] & inside[k] }
      for digit in 0..5 {
        for k in 0..8 {
          (digits[digit][k], carry[k]) = (digits[digit][k] ^ carry[k], digits[digit][k] & carry[k])
        }
      }
    }

    for digit in 0..5 {
      for k in 0..8 { bytes.store_le64(digit * 64 + k * 8, digits[digit][k]) }
    }

    edit line = counts[at..][..512]
    for part in 0..16 {
      var sums = [i16(0); 32]
      for digit in 0..5 {
        ones = bytes.load_le32(digit * 64 + part * 4)
        for k in 0..32 {
          sums[k] = if (ones >> k) & 1 == 1 { sums[k] | i16(1 << digit) } else { sums[k] }
        }
      }

      edit lanes = line[part * 32..][..32]
      for k in 0..32 { lanes[k] += (sums[k] & 31) * sign }
    }
  }
}

// Adds up the counts of the pairs that a choice makes with the chosen ones, which are in order.
pub fn PairCounts.sum(self, numbering: Numbering, chosen: [Choice], choice: Choice) -> Int {
  if choice >= @limit { return 0 }
  starts = numbering.below[2]
  earlier = chosen[..chosen.partition_point(other => other < numbering.first_of[choice])]
  paired = chosen[..chosen.partition_point(other => other < @limit)]
  later = paired[paired.partition_point(other => numbering.first_of[other] <= choice)..]
  var sum = earlier.sum(other => Int(@recent[starts[choice] + other]))
    + later.sum(other => Int(@recent[starts[other] + choice]))
  if not @settled.is_empty() {
    sum += earlier.sum(other => @settled[starts[choice] + other])
      + later.sum(other => @settled[starts[other] + choice])
  }

  sum
}
