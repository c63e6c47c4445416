// A slow and obvious version of the rules on failed tests. It uses none of the program's code.
import random
import ./model { Campaign, has_all }

// A campaign, and for each line of its log, whether that test failed.
pub data Results { campaign: Campaign, has_failed: List<Bool> }

// A suspect, and the different failed tests that have it.
pub data Suspect { number: Size, choices: List<Size>, failed: List<List<Size>> }

// Adds up to `most` tests to a campaign's, and some repeats. A test fails if it has a part of one
// of the first few, and now and then by chance.
pub fn with_faults(take campaign: Campaign, most: Size, seed: u64) -> Results {
  var rng = random.new(seed ^ 0x5555)
  for _ in 0..rng.below(most + 1) {
    is_repeat = not campaign.tests.is_empty() and rng.below(6) == 0
    choices = if is_repeat {
      copy campaign.tests[rng.below(campaign.tests.size)]
    } else {
      campaign.random_test(edit rng)
    }

    campaign.tests.push(choices)
  }

  campaign.tests.retain(choices => not choices.is_empty())
  faults = campaign.tests.first_items(rng.below(4)).map(one => one.filter(_ => rng.below(2) == 0))
  odds = [2, 8, 1000][rng.below(3)]
  has_failed = campaign.tests.map(choices => {
    faults.any(fault => has_all(choices, fault)) or rng.below(odds) == 0
  })

  Results { campaign, has_failed }
}

// The second often has more than 64 failed tests, and the third's tests have more than 64 settings.
pub fn samples(seed: u64) -> List<Results> {
  var rng = random.new(seed)
  varied = model.settings_of_choices(List.filled_by(6, _ => Size(2 + rng.below(3))))
  long = model.settings_of_choices(List.filled_by(76, setting => Size(1 + Int(setting % 9 == 0))))
  [
    with_faults(model.small_campaign(seed), 8, seed),
    with_faults(Campaign { setting_of: varied, strength: 4, pairs: [], tests: [] }, 200, seed),
    with_faults(Campaign { setting_of: long, strength: 2, pairs: [], tests: [] }, 4, seed),
  ]
}

// Cameras with so few allowed tests that the log or the forbidden pairs often leave none to
// propose.
pub fn crowded_samples(seed: u64) -> List<Results> {
  [
    with_faults(model.small_campaign(seed), 8, seed),
    with_faults(model.small_campaign(~seed), 60, seed),
    with_faults(model.tangled_campaign(seed), 20, seed),
  ]
}

fn Results.tests_that(self, have_failed: Bool) -> List<List<Size>> {
  var tests = List<List<Size>>()
  for index, choices in @campaign.tests {
    if @has_failed[index] == have_failed { _ = tests.push_unique(choices) }
  }

  tests
}

// Each different test that failed, in the order of the log.
pub fn Results.failed(self) -> List<List<Size>> { @tests_that(have_failed: true) }

// In the order of their numbers.
pub fn Results.suspects(self) -> List<Suspect> {
  (failed, passed) = (@failed(), @tests_that(have_failed: false))
  var suspects = List<Suspect>()
  for number, choices in @campaign.combinations() {
    having = failed.filter(one => has_all(one, choices))
    if not having.is_empty() and not passed.any(one => has_all(one, choices)) {
      suspects.push(Suspect { number, choices, failed: having })
    }
  }

  suspects
}

pub fn Results.ranked_suspects(self) -> List<Suspect> {
  @suspects().sorted_by(suspect => (-suspect.failed.size, suspect.number))
}

// Its group is itself and its look-alikes, in the order of their numbers.
pub data Lead { suspect: Suspect, explains: Size, group: List<List<Size>> }

pub fn Results.leads(self) -> List<Lead> {
  suspects = @suspects()

  // Each suspect that's in some unexplained tests, and those tests.
  var left = List.filled_by(suspects.size, index => (index, copy suspects[index].failed))
  var leads = List<Lead>()
  while left.find_min_by(((index, tests)) => (-tests.size, index)) is some(best) {
    (lead, explained) = copy left[best]
    alike = left.filter(((_, tests)) => tests == explained)
    group = alike.map(((index, _)) => suspects[index].choices)
    leads.push(Lead { suspect: suspects[lead], explains: explained.size, group })
    for edit one in left { one.1.retain(choices => not explained.has(choices)) }
    left.retain(((_, tests)) => not tests.is_empty())
  }

  leads
}

// What `leads` and `narrow` say of the leads that may have an innocent setting.
pub fn Results.hints(self) -> List<Text> {
  lower = @campaign.strength - 1
  if lower == 0 { return [] }
  passed = @tests_that(have_failed: false)
  unpassed = model.combinations(@campaign.setting_of, lower)
    .filter(choices => not passed.any(one => has_all(one, choices)))
  @leads().filter(lead => lead.group.size == 1).filter_map(lead => {
    shorter =
      @campaign.describe(try unpassed.first_where(one => has_all(lead.suspect.choices, one)))
    "lead {lead.suspect.number}: no passed test has {shorter}, so try --strength {lower}"
  })
}

// The first failed line of each test that has no suspect.
pub fn Results.lines_without_suspect(self) -> List<Size> {
  var seen = Set.of(@suspects().flat_map(suspect => suspect.failed)), lines = List<Size>()
  for index, choices in @campaign.tests {
    if @has_failed[index] and not seen.has(choices) {
      seen.add(choices)
      lines.push(index + 1)
    }
  }

  lines
}

// Every other line has its settings in reverse.
pub fn Results.log_file(self) -> Text {
  var text = ""
  for index, choices in @campaign.tests {
    line = @campaign.describe(if index % 2 == 0 { choices } else { choices.reversed() })
    text.add(if @has_failed[index] { "failed {line}\n" } else { "{line}\n" })
  }

  text
}
