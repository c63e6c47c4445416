// A slow and obvious version of the spec, for the tests to compare with. It stores every
// combination, and uses none of the program's code.
import random

// Returns the setting of each choice, given how many values each setting has.
pub fn settings_of_choices(value_counts: [Size]) -> List<Size> {
  var setting_of = List<Size>()
  for setting, count in value_counts { setting_of.grow_by(count, setting) }
  setting_of
}

// Every way to pick choices from `strength` different settings, ordered by the last choice first.
pub fn combinations(setting_of: [Size], strength: Size) -> List<List<Size>> {
  var found: List<List<Size>> = [[]]
  for _ in 0..strength {
    var longer = List<List<Size>>()
    for shorter in found {
      for choice, setting in setting_of {
        if shorter.all(earlier => setting_of[earlier] < setting) { longer.push(shorter + [choice]) }
      }
    }

    found = longer
  }

  found.sorted_by(combination => combination.reversed())
}

// A random campaign. Choices are counted from 0, setting by setting.
pub data Campaign {
  setting_of: List<Size>,
  strength: Size,
  pairs: List<(Size, Size)>,
  tests: List<List<Size>>,
}

// Up to six settings with up to three values, and a random number of pairs and tests.
pub fn small_campaign(seed: u64) -> Campaign {
  var rng = random.new(seed)
  value_counts = List.filled_by(1 + rng.below(6), _ => Size(1 + rng.below(3)))
  strength = 1 + rng.below(min(value_counts.size, 5))
  campaign(edit rng, value_counts, strength, rng.below(12), rng.below(12))
}

// So many forbidden pairs that they rule out other combinations too, and at times every test.
pub fn tangled_campaign(seed: u64) -> Campaign {
  var rng = random.new(seed)
  value_counts = List.filled_by(6, _ => Size(2 + rng.below(2)))
  campaign(edit rng, value_counts, 1 + rng.below(4), 10 + rng.below(35), rng.below(3))
}

// Enough settings and pairs that changing one value sets off a chain of other changes.
pub fn long_tangled_campaign(seed: u64) -> Campaign {
  var rng = random.new(seed)
  value_counts = List.filled_by(14, _ => Size(2 + rng.below(3)))
  campaign(edit rng, value_counts, 2 + rng.below(3), 20 + rng.below(50), rng.below(30))
}

// About as many pairs as still allow a test, so that a search meets the same dead ends again.
pub fn knotted_campaign(seed: u64) -> Campaign {
  var rng = random.new(seed)
  campaign(edit rng, List.filled(30, 3), 2, 120 + rng.below(70), 0)
}

// A long row of settings, where a pair is never more than two apart. Nearly every setting is off at
// its first value, and otherwise needs its neighbor on one side to be on.
pub fn chained_campaign(seed: u64) -> Campaign {
  var rng = random.new(seed)
  value_counts = List.filled_by(80 + rng.below(40), _ => Size(3 + rng.below(4)))
  var made = campaign(edit rng, value_counts, 2, 0, 0)
  var row = List.filled_by(value_counts.size, setting => made.choices_of(setting))
  if rng.below(2) == 0 { row.reverse() }
  for at in 1..row.size {
    if rng.below(200) == 0 { continue }
    for on in row[at - 1][1..] { made.pairs.push((on, row[at][0])) }
  }

  for _ in 0..rng.below(20).pow(2) {
    at = rng.below(row.size - 2)
    (one, other) = (row[at], row[at + 1 + rng.below(2)])
    made.pairs.push((one[1 + rng.below(one.size - 1)], other[1 + rng.below(other.size - 1)]))
  }

  made
}

// Few settings, but enough choices that a test's mask takes several words.
pub fn wide_campaign(seed: u64) -> Campaign {
  var rng = random.new(seed)
  var value_counts: List<Size> = [60 + rng.below(80), 1 + rng.below(3), 1 + rng.below(3), 2]
  rng.shuffle(edit value_counts)
  campaign(edit rng, value_counts, 1 + rng.below(4), rng.below(20), rng.below(60))
}

// Too large for this model's lists: the vector has several parts, and a tile sees many tests.
pub fn large_campaign(seed: u64) -> Campaign {
  var rng = random.new(seed)
  strength = 2 + rng.below(4)
  var value_counts: List<Size> = match strength {
    2 => [70 + rng.below(200), 70, 12, 3, 2, 1]
    3 => [60 + rng.below(20), 30 + rng.below(10), 25, 12, 5, 3, 2, 2, 1]
    4 => [10 + rng.below(30), 12, 9, 5, 4, 3, 2, 2, 1]
    else => [5 + rng.below(10), 7, 5, 5, 4, 3, 2, 2, 1]
  }

  rng.shuffle(edit value_counts)
  campaign(edit rng, value_counts, strength, rng.below(12), rng.below(25).pow(2))
}

// So many settings that a tile's rows and columns each come from many.
pub fn many_settings_campaign(seed: u64) -> Campaign {
  var rng = random.new(seed)
  value_counts = List.filled_by(30 + rng.below(25), _ => Size(1 + rng.below(3)))
  campaign(edit rng, value_counts, 2 + rng.below(2), rng.below(40), rng.below(20))
}

// So many tests for each value that a tile is all but full before they run out.
pub fn long_log_campaign(seed: u64) -> Campaign {
  var rng = random.new(seed)
  var value_counts: List<Size> = [4 + rng.below(30), 5, 4, 3, 3, 2, 2]
  rng.shuffle(edit value_counts)
  campaign(edit rng, value_counts + [1, 2], 3 + rng.below(2), rng.below(6), 700 + rng.below(1500))
}

// From one choice under the number to one over it. The last choice can't meet one of the first two,
// though they aren't a forbidden pair.
pub fn campaign_near(choices: Size, seed: u64) -> Campaign {
  var rng = random.new(seed)
  last = choices - 2 + rng.below(3)
  var value_counts: List<Size> = [last - 8, 2, 2]
  rng.shuffle(edit value_counts)
  var made = campaign(edit rng, [2] + value_counts + [2, 1], 3, rng.below(20), rng.below(100))
  made.pairs.extend([(rng.below(2), last - 2), (last - 1, last)])
  made.tests = made.tests.filter(test_choices => made.allows(test_choices))
  made
}

fn campaign(
  edit rng: random.Rng,
  value_counts: [Size],
  strength: Size,
  pair_tries: Size,
  test_tries: Size,
) -> Campaign {
  setting_of = settings_of_choices(value_counts)
  var made = Campaign { setting_of, strength, pairs: [], tests: [] }
  for _ in 0..pair_tries {
    (a, b) = (rng.below(setting_of.size), rng.below(setting_of.size))
    if setting_of[a] != setting_of[b] { made.pairs.push((a, b)) }
  }

  values = List.filled_by(value_counts.size, setting => made.choices_of(setting))
  for _ in 0..test_tries {
    choices = made.random_test_of(values, edit rng)
    made.tests.push(choices)
  }

  made
}

// An allowed test, which leaves out some settings.
pub fn Campaign.random_test(self, edit rng: random.Rng) -> List<Size> {
  @random_test_of(List.filled_by(@setting_count(), setting => @choices_of(setting)), edit rng)
}

fn Campaign.random_test_of(self, by_setting: [List<Size>], edit rng: random.Rng) -> List<Size> {
  var choices = List<Size>()
  for values in by_setting {
    longer = choices + [values[rng.below(values.size)]]
    if rng.below(8) > 0 and @allows(longer) { choices = longer }
  }

  choices
}

// A default for about two in three settings. Some may be forbidden together.
pub fn Campaign.random_defaults(self, edit rng: random.Rng) -> List<Size> {
  var defaults = List<Size>()
  for setting in 0..@setting_count() {
    values = @choices_of(setting)
    if rng.below(3) > 0 { defaults.push(values[rng.below(values.size)]) }
  }

  defaults
}

// What a test that gives these choices ran with.
pub fn Campaign.in_full(self, given: [Size], defaults: [Size]) -> List<Size> {
  given + defaults.filter(default => given.all(one => @setting_of[one] != @setting_of[default]))
}

pub fn Campaign.setting_count(self) -> Size { Set.of(@setting_of).size }

pub fn Campaign.choices_of(self, setting: Size) -> List<Size> {
  List
    .filled_by(@setting_of.size, choice => Size(choice))
    .filter(choice => @setting_of[choice] == setting)
}

pub fn Campaign.allows(self, choices: [Size]) -> Bool {
  not @pairs.any(((a, b)) => choices.has(a) and choices.has(b))
}

pub fn has_all(choices: [Size], wanted: [Size]) -> Bool { wanted.all(one => choices.has(one)) }

pub fn Campaign.is_gap(self, combination: [Size]) -> Bool {
  @allows(combination) and not @tests.any(choices => has_all(choices, combination))
}

pub fn Campaign.combinations(self) -> List<List<Size>> { combinations(@setting_of, @strength) }

pub fn Campaign.gaps(self) -> List<List<Size>> {
  @combinations().filter(combination => @is_gap(combination))
}

// Every allowed test that has a value for each setting.
pub fn Campaign.complete_tests(self) -> List<List<Size>> {
  combinations(@setting_of, @setting_count()).filter(choices => @allows(choices))
}

// Those of them that aren't in the log.
pub fn Campaign.unlogged_tests(self) -> List<List<Size>> {
  @complete_tests().filter(choices => not @tests.has(choices))
}

// Choice 7 of setting 2 is s2=v7.
pub fn Campaign.describe(self, choices: [Size]) -> Text {
  choices.map(choice => "s{@setting_of[choice]}=v{choice}").join(" ")
}

pub fn Campaign.settings_file(self) -> Text {
  var text = ""
  for setting in 0..@setting_count() {
    values = @choices_of(setting).map(choice => "v{choice}").join(" ")
    text.add("s{setting}: {values}\n")
  }

  for (a, b) in @pairs { text.add("forbid {@describe([a, b])}\n") }
  text
}
