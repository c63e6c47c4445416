// Counts the gaps that a test would close, without recording it.
import ./bits { low_bits }
import ./coverage { Coverage }
import ./numbering { Choice }
import ./runs { Span }

// A test's choices as a bit mask, which lines up with the bits of combinations that differ only in
// their first choice. So one step counts up to 64 of them.
type Probe { coverage: read Coverage, mask: List<u64> }

fn Probe.new(coverage: Coverage, choices: [Choice]) -> Probe {
  var mask = List.filled(coverage.selection.numbering.choice_count().ceil_div(64), u64(0))
  for choice in choices { mask[choice / 64] |= u64(1) << (choice % 64) }
  Probe { coverage, mask }
}

// How many gaps the test would close. Its choices are in order.
pub fn of_test(coverage: Coverage, choices: [Choice]) -> Size {
  Probe.new(coverage, choices).count(choices, coverage.selection.numbering.strength, 0)
}

// For each value of a setting, how many of the gaps that involve it would be closed by adding it to
// these choices. They're in order, and any that belongs to the same setting is ignored.
pub fn by_value(coverage: Coverage, choices: [Choice], setting: Span) -> List<Size> {
  earlier = choices[..choices.partition_point(choice => choice < setting.first)]
  later = choices[choices.partition_point(choice => choice < setting.end)..]
  var gains = List<Size>.filled(setting.end - setting.first, 0)
  Probe.new(coverage, earlier)
    .add_gains(edit gains, earlier, setting.first, later, coverage.selection.numbering.strength, 0)
  gains
}

// Like `count`, but the next choice down is either a value of the setting that starts at `first`,
// or one of the later choices if there's one to spare.
fn Probe.add_gains(
  self,
  edit gains: [Size],
  earlier: [Choice],
  first: Choice,
  later: [Choice],
  size: Size,
  base: Size,
) {
  if earlier.size + 1 + later.size < size { return }
  starts = @coverage.selection.numbering.below[size]
  if size == 1 {
    for value in 0..gains.size {
      gains[value] += Int(not @coverage.closed.has(base + first + value))
    }

    return
  }

  for value in 0..gains.size {
    gains[value] += @count(earlier, size - 1, base + starts[first + value])
  }

  for i, choice in later {
    @add_gains(edit gains, earlier, first, later[..i], size - 1, base + starts[choice])
  }
}

// Some later choices add up to `base`. This counts the gaps that have those, and `size` of
// `choices`, which are the first few of the test's.
fn Probe.count(self, choices: [Choice], size: Size, base: Size) -> Size {
  require size >= 1

  if choices.size < size { return 0 }
  if size == 1 { return @count_run(base, choices[choices.size - 1] + 1) }

  starts = @coverage.selection.numbering.below[size]
  var count = 0
  for i in size - 1..choices.size {
    count += if size == 2 {
      @count_run(base + starts[choices[i]], choices[i - 1] + 1)
    } else {
      @count(choices[..i], size - 1, base + starts[choices[i]])
    }
  }

  count
}

// Counts the gaps that are one of the test's choices below the limit, added to `base`.
inline fn Probe.count_run(self, base: Size, limit: Choice) -> Size {
  var count = 0
  for word in 0..limit.ceil_div(64) {
    wanted = @mask[word] & low_bits(limit - word * 64)
    count += (wanted & ~@coverage.closed.window(base + word * 64)).count_ones()
  }

  count
}
