// Keeps a set of chosen choices, and counts the *gain* of any other: the gaps that it makes with
// chosen choices of other settings.
//
// Where it's among a gap's first two choices, the answer is in counts that are kept up to date as
// choices come and go. Where it's a later one, its blocks are read through a mask. Choices here are
// places in the coverage's selection.
import parallel
import ../basics/bits { Bits }
import ../basics/numbering { Choice, Numbering }
import ../recording/coverage { Coverage }
import ./blocks { Share }
import ./pair_counts { PairCounts }
import ./pair_mask { Lines, PairMask }

// Each worker repeats some of the work and the memory, and all of them wait for the same vector.
pub const max_workers = 8

// It has to be given the same coverage each time, which only changes while nothing is chosen.
pub type Tally {
  numbering: Numbering,
  workers: List<Worker>,

  // Some of the vector's lines that have no gaps. They're found again once the workers have read
  // enough for that to pay.
  full_lines: Bits,
  next_survey: Int,

  // The workers catch up on these when they're next asked something.
  is_reset_due: Bool = false,
  toggled: List<Choice> = [],
}

// Each worker has its own copy of all that it changes, so that cores pass little between them.
type Worker {
  share: Share,
  mask: PairMask,
  counts: PairCounts,
  lines: List<Lines> = [],
  lines_read: Int = 0,
  gains: List<Int> = [],          // its part of the latest answer, which may be negative
  _padding: [u64; 16] = [0; 16],  // keeps the next worker out of its cache lines
}

pub fn Tally.new(coverage: Coverage, worker_count: Size) -> Tally {
  require coverage.selection.numbering.strength >= 3, worker_count >= 1

  numbering = coverage.selection.numbering
  workers = parallel.filled_by(worker_count, index => Worker {
    share: Share { index, count: worker_count },
    mask: PairMask.new(numbering),
    counts: PairCounts.new(numbering),
  })

  lines = coverage.closed.words.size / 8
  Tally { numbering, workers, full_lines: Bits.new(lines), next_survey: lines / 2 }
}

// Chooses a choice, or drops it if it's chosen already.
pub fn Tally.toggle(edit self, choice: Choice) { @toggled.push(choice) }

pub fn Tally.gains(edit self, coverage: Coverage, candidates: [Choice]) -> List<Size> {
  toggled = @toggled[..]
  is_reset_due = replace(edit @is_reset_due, false)
  @workers.parallel_each((_, edit worker) => {
    if is_reset_due {
      worker.mask.clear()
      worker.counts.clear()
    }

    for choice in toggled { worker.toggle(coverage, choice) }
    worker.find_gains(coverage, @full_lines, candidates)
  })

  @toggled.clear()
  List.filled_by(candidates.size, index => Size(@workers.sum(worker => worker.gains[index])))
}

// Closes the gaps that have only chosen choices, and drops those. Returns how many gaps there were.
pub fn Tally.close_chosen(edit self, edit coverage: Coverage) -> Size {
  lines_read = @workers.sum(worker => worker.lines_read)
  if lines_read >= @next_survey {
    @next_survey = lines_read + 32 * @full_lines.size
    @full_lines.edit_words().parallel_chunks(256, (first, edit flags) => {
      flag_full_lines(
        coverage.closed.words[min(first * 512, coverage.closed.words.size)..],
        edit flags,
      )
    })
  }

  if @is_reset_due { @workers[0].mask.clear() }
  for choice in @toggled { @workers[0].mask.toggle(@numbering, choice) }
  @toggled.clear()
  @is_reset_due = true

  // Each part of the vector is whole lines, and has one writer.
  worker = @workers[0]
  edit words = coverage.edit_words()
  parts = if @workers.size == 1 { 1 } else { 4 * @workers.size }
  bounds = List.filled_by(parts + 1, index => words.size / 8 * index / parts * 8)
  parallel
    .map_parts(edit words, bounds, (index, edit part) => {
      (first, end) = (bounds[index] / 8, bounds[index + 1] / 8)
      var lines = List<Lines>(), gaps = 0
      blocks.each_batch(@numbering, worker.mask.chosen, first * 512, end * 512, batch => {
        worker.mask.list_lines(batch, first, end, @full_lines, edit lines)
        gaps += worker.mask.close_gaps(edit part, first, lines)
      })

      gaps
    })
    .sum()
}

simd fn flag_full_lines(words: [u64], edit flags: [u64]) {
  for index in 0..min(words.size / 8, flags.size * 64) {
    line = words[index * 8..][..8]
    var common = u64.max_value()
    for k in 0..8 { common &= line[k] }
    flags[index / 64] |= u64(common == u64.max_value()) << (index % 64)
  }
}

fn Worker.toggle(edit self, coverage: Coverage, choice: Choice) {
  numbering = coverage.selection.numbering
  change: pair_counts.Change = if @mask.chosen.has(choice) { :take_away } else { :add }
  blocks.each_batch_with(numbering, @mask.chosen, [choice], @share, batch => {
    @counts.apply(coverage.closed, batch, change)
  })

  @mask.toggle(numbering, choice)
}

fn Worker.find_gains(edit self, coverage: Coverage, full_lines: Bits, candidates: [Choice]) {
  numbering = coverage.selection.numbering
  @gains.clear()
  for choice in candidates { @gains.push(@counts.sum(numbering, @mask.chosen, choice)) }
  blocks.each_batch_with(numbering, @mask.chosen, candidates, @share, batch => {
    @mask.list_lines(batch, 0, full_lines.size, full_lines, edit @lines)
    @mask.count_gaps(coverage.closed.words, @lines, edit @gains)
    @lines_read += @lines.sum(lines => lines.wanted.count_ones())
  })
}
