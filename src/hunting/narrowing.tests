import random
import ../testing/fixtures { camera_of, hunt_of }
import ../testing/hunt_model { Results }
import ../testing/model { Campaign, has_all }

// One of the model's leads, and the test that was proposed for it.
data Case { lead: hunt_model.Lead, proposal: Proposal? }

fn propose_for(results: Results) -> List<Case> {
  (hunt, expected) = (hunt_of(results), results.leads())
  proposals = propose_all(camera_of(results.campaign), hunt, leads.explain(hunt).leads)
  expect proposals.size == expected.size
  List.filled_by(expected.size, index => Case { lead: expected[index], proposal: proposals[index] })
}

// The numbers of the model's leads that a test has.
fn leads_in(choices: [Choice], cases: [Case]) -> List<Size> {
  suspects = cases.map(case => case.lead.suspect)
  suspects.filter(suspect => has_all(choices, suspect.choices)).map(suspect => suspect.number)
}

test "a lead gets a test of the right kind exactly when there is one" (seed: u64) {
  for results in hunt_model.crowded_samples(seed) {
    candidates = results.campaign.unlogged_tests()
    for case in propose_for(results) {
      group = case.lead.group
      wanted = candidates.filter_map(choices => {
        has = group.count(member => has_all(choices, member))
        is_wanted = has > 0 and (has < group.size or group.size == 1)
        if is_wanted { Proposal { choices, has, group_size: group.size } } else { none }
      })

      match case.proposal {
        some(proposal) => expect wanted.has(proposal)
        none => expect wanted.is_empty()
      }
    }
  }
}

test "a lead with no look-alikes is checked with values that its failed tests lack" (seed: u64) {
  // In the second, the first choice of values makes a test that's in the log.
  for results in hunt_model.crowded_samples(seed) + hunt_model.crowded_samples(859045922) {
    (campaign, cases) = (results.campaign, propose_for(results))
    for case in cases.filter(one => one.lead.group.size == 1) {
      suspect = case.lead.suspect
      proposal = case.proposal else continue
      is_new = List.filled_by(campaign.setting_of.size, choice => {
        not suspect.failed.any(failed => failed.has(choice))
      })

      // No old value could simply be swapped for a new one, without bringing in another lead.
      had = leads_in(proposal.choices, cases)
      for choice in proposal.choices {
        if is_new[choice] or suspect.choices.has(choice) { continue }
        others = proposal.choices.filter(other => other != choice)
        expect not campaign.choices_of(campaign.setting_of[choice]).any(value => {
          is_new[value]
            and campaign.allows(others + [value])
            and has_all(had, leads_in(others + [value], cases))
        })
      }
    }
  }
}

// A few switches and pairs, and a log that's long enough to leave several leads no look-alikes.
fn several_faults(seed: u64) -> Results {
  var rng = random.new(seed)
  setting_of = model.settings_of_choices(List.filled_by(6, _ => Size(2 + rng.below(4) / 3)))
  var campaign = Campaign { setting_of, strength: 2 + rng.below(2), pairs: [], tests: [] }
  for _ in 0..rng.below(5) {
    (a, b) = (rng.below(setting_of.size), rng.below(setting_of.size))
    if setting_of[a] != setting_of[b] { campaign.pairs.push((a, b)) }
  }

  var faults = campaign.combinations()
  rng.shuffle(edit faults)
  faults.truncate(2 + rng.below(6))
  odds = 2 + rng.below(3)
  campaign.tests = campaign.complete_tests().filter(_ => rng.below(odds) == 0)
  has_failed = campaign.tests.map(choices => faults.any(fault => has_all(choices, fault)))
  Results { campaign, has_failed }
}

test "on a small camera, a lead's check has no other lead that it could do without" (seed: u64) {
  for results in hunt_model.crowded_samples(seed) + [several_faults(seed)] {
    (candidates, cases) = (results.campaign.unlogged_tests(), propose_for(results))
    for case in cases.filter(one => one.lead.group.size == 1) {
      proposal = case.proposal else continue
      had = leads_in(proposal.choices, cases)
      for choices in candidates.filter(one => has_all(one, case.lead.suspect.choices)) {
        fewer = leads_in(choices, cases)
        expect fewer == had or not has_all(had, fewer)
      }
    }
  }
}

// Starts from a campaign's one test, which failed, and logs each proposed test until the lead has
// no look-alikes. It has to be the fault by then. Returns the proposals.
fn hunt_down(campaign: Campaign, fault: [Choice], most_halvings: Size) -> List<Proposal> {
  camera = camera_of(campaign)
  constraints = Constraints.new(camera)
  var results = Results { campaign, has_failed: [true] }, proposals = List<Proposal>()
  for _ in 0..=most_halvings {
    hunt = hunt_of(results)
    [lead] = leads.explain(hunt).leads else panic("one fault has one lead")
    proposal = propose(constraints, hunt, [lead], 0) else panic("there's no test")
    proposals.push(proposal)
    if proposal.group_size == 1 {
      expect hunt.numbering.decode(lead.number) == fault
      return proposals
    }

    results.campaign.tests.push(proposal.choices)
    results.has_failed.push(has_all(proposal.choices, fault))
  }

  panic("the hunt took over {most_halvings} rounds")
}

test "a thousand look-alikes are narrowed down to the fault in about ten rounds" (seed: u64) {
  var rng = random.new(seed)
  setting_of = model.settings_of_choices(List.filled(20, 4))
  failed = List.filled_by(20, setting => Size(4 * setting + rng.below(4)))
  var campaign = Campaign { setting_of, strength: 3, pairs: [], tests: [failed] }
  for _ in 0..rng.below(20) {
    (a, b) = (rng.below(80), rng.below(80))
    if a / 4 != b / 4 and not has_all(failed, [a, b]) { campaign.pairs.push((a, b)) }
  }

  var shuffled = copy failed
  rng.shuffle(edit shuffled)
  proposals = hunt_down(campaign, shuffled[..3].sorted(), 13)
  expect proposals[0].group_size == 1140 and 500 < proposals[0].has < 640
}

// One or two settings have presets, which each fix some of 24 other settings, and a manual value
// that leaves them free. Manual may need a switch to be on. All of those are in any order. The one
// test in the log has a preset of each.
fn camera_with_presets(edit rng: random.Rng) -> Campaign {
  dials = 1 + rng.below(2)
  var sizes =
    List.filled(24, Size(3)) + [Size(2)] + List.filled_by(dials, _ => Size(4 + rng.below(14)))
  rng.shuffle(edit sizes)
  setting_of = model.settings_of_choices(sizes)
  var campaign = Campaign { setting_of, strength: 3, pairs: [], tests: [] }
  var settings = List.filled_by(sizes.size, setting => campaign.choices_of(setting))
  rng.shuffle(edit settings)
  for edit values in settings { rng.shuffle(edit values) }
  settings.sort_by(values => values.size)

  // Now the switch is first, and the dials are last. Each one's first value is the one that's
  // logged.
  for dial in 0..dials {
    values = settings[25 + dial]
    if rng.below(2) == 0 { campaign.pairs.push((values[1], settings[0][0])) }
    for fixed in settings[1 + dial * 12..][..24 / dials - rng.below(4)] {
      for preset in [values[0]] + values[2..] {
        kept = if preset == values[0] { fixed[0] } else { fixed[rng.below(3)] }
        for other in fixed.filter(value => value != kept) { campaign.pairs.push((preset, other)) }
      }
    }
  }

  campaign.tests.push(settings.map(values => values[0]).sorted())
  campaign
}

test "however presets are listed, a hunt among them takes at most 15 rounds" (seed: u64) {
  var rng = random.new(seed)
  campaign = camera_with_presets(edit rng)
  var free =
    campaign.tests[0].filter(one => campaign.choices_of(campaign.setting_of[one]).size == 3)
  rng.shuffle(edit free)
  _ = hunt_down(campaign, free[..3].sorted(), 15)
}

test "a test for one lead doesn't bring in an earlier one, which would hide its result" {
  // Changing the second test's first two settings would halve its group, and give the first lead.
  setting_of = model.settings_of_choices(List.filled(8, 2))
  (zeros, ones) = (List.filled_by(8, s => Size(2 * s)), List.filled_by(8, s => Size(2 * s + 1)))
  campaign = Campaign { setting_of, strength: 2, pairs: [], tests: [zeros, ones] }
  hunt = hunt_of(Results { campaign, has_failed: [true, true] })
  [first, second] = leads.explain(hunt).leads else panic("each test has its own lead")
  proposal = propose(Constraints.new(camera_of(campaign)), hunt, [first, second], 1)
    else panic("there's no test")
  expect hunt.numbering.decode(first.number) == [0, 2]
  expect not has_all(proposal.choices, [0, 2]) and proposal.has == 15 and proposal.group_size == 28
}
