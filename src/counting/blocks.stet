// Finds the blocks whose shared choices are all chosen ones. A block is the combinations that share
// all but their first two choices, and its nth bit is for the pair whose own number is n.
import ../basics/numbering { Choice, Numbering }

// The numbers `start..end`. The tag is the caller's.
pub data Block { start: Size, end: Size, tag: Size }

// One of several roughly equal shares of the blocks.
pub data Share { index: Size, count: Size } where index < count

const everything = Share { index: 0, count: 1 }

const batch_size = 512

// The choices that can be in a block's pairs are those below this.
pub fn pair_limit(numbering: Numbering) -> Choice {
  var limit = numbering.choice_count()
  for _ in 2..numbering.strength { limit = numbering.first_of[limit - 1] }
  limit
}

type Walk {
  numbering: read Numbering,
  chosen: [Choice],  // in order. A setting may have several.
  tag: Size = 0,
  batch: List<Block> = [],
}

// Visits those blocks in order, a batch at a time. It skips most that are outside `start..end`.
pub fn each_batch(
  numbering: Numbering,
  chosen: [Choice],
  start: Size,
  end: Size,
  visit: fn([Block]),
) {
  require numbering.strength >= 3

  starts = numbering.below[numbering.strength]
  var walk = Walk { numbering, chosen }
  for last in chosen {
    if starts[last + 1] <= start or starts[last] >= end { continue }
    walk.descend(numbering.strength - 1, numbering.first_of[last], starts[last], everything, visit)
  }

  visit(walk.batch)
}

// Visits a share of the blocks where one shared choice is an extra one, and the rest are chosen.
// Each is tagged with the extra choice's index.
pub fn each_batch_with(
  numbering: Numbering,
  chosen: [Choice],
  extras: [Choice],
  share: Share,
  visit: fn([Block]),
) {
  require numbering.strength >= 3

  var walk = Walk { numbering, chosen }
  walk.batch.reserve(batch_size)
  for tag, extra in extras {
    walk.tag = tag
    later = chosen.partition_point(choice => numbering.first_of[choice] <= extra)

    // Taking turns keeps one share from always getting the largest block.
    turn = Share { ..share, index: (share.index + extra) % share.count }
    walk.descend_to(extra, later, numbering.strength, numbering.choice_count(), 0, turn, visit)
  }

  visit(walk.batch)
}

// The later choices add up to `base`, and `size` more have to come from below the limit.
fn Walk.descend(
  edit self,
  size: Size,
  limit: Choice,
  base: Size,
  share: Share,
  visit: fn([Block]),
) {
  numbering = @numbering
  starts = numbering.below[size]
  if starts[limit] == 0 { return }
  if size == 2 {
    if share.index == 0 { @add(base, base + starts[limit], visit) }
    return
  }

  for index in size - 3 + share.index..@chosen.size by share.count {
    choice = @chosen[index]
    if choice >= limit { break }
    if size == 3 {
      @add(base + starts[choice], base + starts[choice + 1], visit)
    } else {
      @descend(size - 1, numbering.first_of[choice], base + starts[choice], everything, visit)
    }
  }
}

// The same, but one of them is the extra choice. The chosen ones after its setting start at
// `later`.
fn Walk.descend_to(
  edit self,
  extra: Choice,
  later: Size,
  size: Size,
  limit: Choice,
  base: Size,
  share: Share,
  visit: fn([Block]),
) {
  numbering = @numbering
  starts = numbering.below[size]
  if starts[limit] == 0 { return }
  @descend(size - 1, numbering.first_of[extra], base + starts[extra], share, visit)
  if size == 3 { return }

  (start, end) = (numbering.below[3][extra], numbering.below[3][extra + 1])
  for index in max(later, size - 4) + share.index..@chosen.size by share.count {
    choice = @chosen[index]
    if choice >= limit { break }
    inner = base + starts[choice]
    if size == 4 {
      @add(inner + start, inner + end, visit)
    } else {
      @descend_to(extra, later, size - 1, numbering.first_of[choice], inner, everything, visit)
    }
  }
}

inline fn Walk.add(edit self, start: Size, end: Size, visit: fn([Block])) {
  @batch.push(Block { start, end, tag: @tag })
  if @batch.size == batch_size {
    visit(@batch)
    @batch.clear()
  }
}
