// The plain version of the tuned code, with a Bool for each number. It shares only the proved
// numbering with that code, and is quick enough for campaigns that are too large for the model.
import ../basics/numbering { Choice, Numbering }
import ./model { Campaign }

pub data Flags { numbering: Numbering, is_closed: List<Bool>, forbidden: Size }

pub fn Flags.new(campaign: Campaign) -> Flags {
  numbering = Numbering.new(campaign.setting_of, campaign.strength)
  var flags = Flags { numbering, is_closed: List.filled(numbering.total(), false), forbidden: 0 }
  for (a, b) in campaign.pairs {
    count = flags.rule_out([min(a, b), max(a, b)])
    flags.forbidden += count
  }

  for choices in campaign.tests { _ = flags.record(choices) }
  flags
}

// These two return how many gaps they closed.
pub fn Flags.record(edit self, choices: [Choice]) -> Size { @close(@numbers([], choices)) }

pub fn Flags.rule_out(edit self, choices: [Choice]) -> Size {
  @close(@numbers(choices, @all_choices()))
}

fn Flags.close(edit self, numbers: [Size]) -> Size {
  var count = 0
  for number in numbers { count += Int(not replace(edit @is_closed[number], true)) }
  count
}

pub fn Flags.all_choices(self) -> List<Choice> {
  List.filled_by(@numbering.choice_count(), choice => Choice(choice))
}

// Counts the gaps that have all the fixed choices, and any of the others.
pub fn Flags.count_gaps(self, fixed: [Choice], others: [Choice]) -> Size {
  @numbers(fixed, others).count(number => not @is_closed[number])
}

fn Flags.numbers(self, fixed: [Choice], others: [Choice]) -> List<Size> {
  setting_of = @numbering.setting_of
  usable = others.filter(other => fixed.all(choice => setting_of[choice] != setting_of[other]))
  var numbers = List<Size>()
  @add_numbers(edit numbers, fixed, (usable + fixed).sorted(), @numbering.strength, 0)
  numbers
}

// Picks the last of `size` choices from the pool, and never passes over a fixed one.
fn Flags.add_numbers(
  self,
  edit numbers: List<Size>,
  fixed: [Choice],
  pool: [Choice],
  size: Size,
  base: Size,
) {
  if fixed.size > size { return }
  if size == 0 { return numbers.push(base) }

  for index, choice in reverse pool {
    var earlier = index
    while earlier > 0 and pool[earlier - 1] >= @numbering.first_of[choice] { earlier -= 1 }
    is_fixed = fixed.last() == choice
    rest = fixed[..fixed.size - Int(is_fixed)]
    @add_numbers(
      edit numbers,
      rest,
      pool[..earlier],
      size - 1,
      base + @numbering.below[size][choice],
    )
    if is_fixed { break }
  }
}
