// The pairs of some chosen choices, as a mask that lines up with the bits of any block.
//
// A large vector is read at the speed of memory, so this lists the cache lines that matter first.
// That skips the others, and lets each be fetched well before it's needed.
import masks
import ./bits { Bits, low_bits }
import ./blocks { Block }
import ./numbering { Choice, Numbering }

const lines_fetched_ahead = 24

pub type PairMask {
  pub readonly chosen: List<Choice>,  // in order
  chosen_bits: List<u64>,
  limit: Choice,  // No block has a pair with a choice from here on.

  // Pair n has bit n + 512, since a block may start anywhere in a line.
  words: List<u64>,
  is_used: List<u8>,  // for each word: 1 if it isn't zero
}

// One of a vector's lines of 512 bits, as a part of a block.
pub data Line {
  index: Size,
  mask_at: Size,  // the bit of the mask that goes with the line's first
  left: Size,     // how many bits there are from the line's start to the block's end
  tag: Size,
}

pub fn PairMask.new(numbering: Numbering) -> PairMask {
  limit = blocks.pair_limit(numbering)
  size = numbering.below[2][limit] / 64 + 18
  PairMask {
    chosen: [],
    chosen_bits: List.filled(limit.ceil_div(64), 0),
    limit,
    words: List.filled(size, 0),
    is_used: List.filled(size, 0),
  }
}

pub fn PairMask.clear(edit self) {
  @chosen.clear()
  @chosen_bits.fill(0)
  @words.fill(0)
  @is_used.fill(0)
}

// Chooses a choice, or drops it if it's chosen already.
pub simd fn PairMask.toggle(edit self, numbering: Numbering, choice: Choice) {
  position = @chosen.partition_point(other => other < choice)
  if @chosen.get(position) == choice {
    _ = @chosen.remove(position)
  } else {
    @chosen.insert(position, choice)
  }

  if choice >= @limit { return }

  @chosen_bits[choice / 64] ^= u64(1) << (choice % 64)
  starts = numbering.below[2]
  first = numbering.first_of[choice]
  for word in 0..first.ceil_div(64) {
    at = 512 + starts[choice] + word * 64
    (low, high) = bits.spread(@chosen_bits[word] & low_bits(first - word * 64), at % 64)
    flip(edit @words, edit @is_used, at / 64, low)
    flip(edit @words, edit @is_used, at / 64 + 1, high)
  }

  for later in @chosen[position..] {
    if later >= @limit { break }
    if numbering.first_of[later] == first { continue }
    at = 512 + starts[later] + choice
    flip(edit @words, edit @is_used, at / 64, u64(1) << (at % 64))
  }
}

inline fn flip(edit words: [u64], edit is_used: [u8], index: Size, pattern: u64) {
  words[index] ^= pattern
  is_used[index] = u8(words[index] != 0)
}

// Lists the lines in `first..end` where the blocks have chosen pairs, but for those that are known
// to be full. Returns how many there are, and leaves any items after those.
pub simd fn PairMask.list_lines(
  self,
  batch: [Block],
  first: Size,
  end: Size,
  full_lines: Bits,
  edit lines: List<Line>,
) -> Size {
  var count = 0
  for block in batch {
    (from, to) = (max(block.start / 512, first), min(block.end.ceil_div(512), end))
    for start in from..to by 64 {
      if lines.size < count + 64 {
        lines.grow_by(64, Line { index: 0, mask_at: 0, left: 0, tag: 0 })
      }

      var open = ~full_lines.window(start) & low_bits(to - start)
      while open != 0 {
        index = start + masks.first_set_bit(open)
        open = masks.clear_first_set_bit(open)
        mask_at = index * 512 + 512 - block.start
        lines[count] = Line { index, mask_at, left: block.end - index * 512, tag: block.tag }
        used = @is_used[mask_at / 64..][..9]
        count += Int(used.load_le64(0) | used[8] != 0)
      }
    }
  }

  count
}

// Adds the gaps at chosen pairs to the gain of each line's tag, and notes the lines that are full.
pub simd fn PairMask.count_gaps(
  self,
  closed: [u64],
  lines: [Line],
  edit full_lines: [u64],
  edit gains: [Int],
) {
  for line in lines.first_items(lines_fetched_ahead) { closed.prefetch(line.index * 8) }
  var next = 0
  while next < lines.size {
    tag = lines[next].tag
    var counts = [0; 8]
    while next < lines.size and lines[next].tag == tag {
      if lines.get(next + lines_fetched_ahead) is some(ahead) { closed.prefetch(ahead.index * 8) }
      line = lines[next]
      words = closed[line.index * 8..][..8]
      wanted = @in_line(line)
      var open: u8 = 0
      for k in 0..8 { counts[k] += (wanted[k] & ~words[k]).count_ones() }
      for k in 0..8 {
        open |= if words[k] != u64.max_value() { u8(1) << k } else { 0 }
      }

      full_lines[line.index / 64] |= u64(open == 0) << (line.index % 64)
      next += 1
    }

    gains[tag] += counts.sum()
  }
}

// Closes the gaps at chosen pairs, in the part of a vector that starts at the line `first`, and
// returns how many there were.
pub simd fn PairMask.close_gaps(self, edit part: [u64], first: Size, lines: [Line]) -> Size {
  var counts = [0; 8]
  for next, line in lines {
    if lines.get(next + lines_fetched_ahead) is some(ahead) {
      part.prefetch((ahead.index - first) * 8)
    }

    edit words = part[(line.index - first) * 8..][..8]
    wanted = @in_line(line)
    for k in 0..8 { counts[k] += (wanted[k] & ~words[k]).count_ones() }
    for k in 0..8 { words[k] |= wanted[k] }
  }

  counts.sum()
}

// The bits of a line that are in its block, and at chosen pairs.
inline fn PairMask.in_line(self, line: Line) -> [u64; 8] {
  in_block = bits.low_line(line.left)
  var wanted = bits.line_at(@words, line.mask_at)
  for k in 0..8 { wanted[k] &= in_block[k] }
  wanted
}
