// For each pair of choices, how many of some blocks have a gap there.
import ./bits { Bits, low_bits }
import ./blocks { Block }
import ./numbering { Choice, Numbering }

// Narrow counts are added several times faster. They're moved to wide ones before they could
// overflow, which is seldom, so `settled` is empty until then.
pub type PairCounts {
  limit: Choice,  // No block has a pair with a choice from here on.
  recent: List<i16>,
  recent_blocks: Size = 0,
  settled: List<Int> = [],
}

// Whether blocks are added or taken away.
pub type Sign = i16 where -1 <= it <= 1

pub fn PairCounts.new(numbering: Numbering) -> PairCounts {
  limit = blocks.pair_limit(numbering)
  PairCounts { limit, recent: List.filled(numbering.below[2][limit].round_up(64), 0) }
}

pub fn PairCounts.clear(edit self) {
  @recent.fill(0)
  @recent_blocks = 0
  @settled.clear()
}

pub fn PairCounts.add(edit self, closed: Bits, batch: [Block], sign: Sign) {
  if @recent_blocks + batch.size > i16.max_value() {
    @settled.grow_to(@recent.size, 0)
    for pair in 0..@recent.size { @settled[pair] += replace(edit @recent[pair], 0) }
    @recent_blocks = 0
  }

  @recent_blocks += batch.size
  add_blocks(edit @recent, closed, batch, sign)
}

simd fn add_blocks(edit counts: [i16], closed: Bits, batch: [Block], sign: Sign) {
  for index, block in batch {
    ahead = batch[min(index + 2, batch.size - 1)].start
    size = block.end - block.start
    for at in 0..size by 64 {
      closed.words.prefetch((ahead + at) / 64)
      gaps = ~closed.window(block.start + at) & low_bits(size - at)
      edit lanes = counts[at..at + 64]
      for half in 0..2 {
        some_gaps = u32.wrap(gaps >> (32 * half))
        for k in 0..32 {
          lanes[32 * half + k] += if (some_gaps >> k) & 1 == 1 { sign } else { 0 }
        }
      }
    }
  }
}

// Adds up the counts of the pairs that a choice makes with the chosen ones, which are in order.
pub fn PairCounts.sum(self, numbering: Numbering, chosen: [Choice], choice: Choice) -> Int {
  if choice >= @limit { return 0 }
  starts = numbering.below[2]
  earlier = chosen[..chosen.partition_point(other => other < numbering.first_of[choice])]
  paired = chosen[..chosen.partition_point(other => other < @limit)]
  later = paired[paired.partition_point(other => numbering.first_of[other] <= choice)..]
  var sum = earlier.sum(other => Int(@recent[starts[choice] + other]))
    + later.sum(other => Int(@recent[starts[other] + choice]))
  if not @settled.is_empty() {
    sum += earlier.sum(other => @settled[starts[choice] + other])
      + later.sum(other => @settled[starts[other] + choice])
  }

  sum
}
