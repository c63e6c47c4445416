// Proposes a test whose result says more about a lead. It picks one of two jobs, checking a lone
// lead or halving a group, and then audits the test that comes back.
import parallel
import ../basics/numbering { Choice }
import ../reading/camera { Camera }
import ../searching/open_values { Constraints }
import ./group as members { Group }
import ./halving
import ./hunt { Hunt }
import ./lead_check
import ./leads { Lead }
import ./new_tests { NewTests }

// A test, and how many of a lead's group it has.
pub data Proposal { choices: List<Choice>, has: Size, group_size: Size }

// Proposes a test for each lead, or none if there's no such test.
pub fn propose_all(camera: Camera, hunt: Hunt, found: [Lead]) -> List<Proposal?> {
  constraints = Constraints.new(camera)
  parallel.filled_by(found.size, index => propose(constraints, hunt, found, index))
}

fn propose(constraints: Constraints, hunt: Hunt, found: [Lead], index: Size) -> Proposal? {
  claim if result is some(proposal) {
    constraints.camera.has_each_setting(proposal.choices)
      and not constraints.camera.has_forbidden_pair(proposal.choices)
  }

  (camera, lead) = (constraints.camera, found[index])
  (tests, group) = (NewTests.new(constraints, hunt, lead), Group.new(camera, hunt, lead))
  draft = first_draft(camera, hunt, lead)
  earlier = combinations_of(hunt, found[..index])
  choices = try if group.size == 1 {
    others = earlier + combinations_of(hunt, found[index + 1..])
    lead_check.find_test(tests, draft, group.choices, others)
  } else {
    halving.find_test(tests, draft, group, earlier)
  }

  audit(camera, hunt, lead, choices)
}

// The first failed test that the lead explains, with the first value of any setting that it lacks.
fn first_draft(camera: Camera, hunt: Hunt, lead: Lead) -> List<Choice> {
  var draft = camera.settings.map(setting => setting.first)
  for choice in hunt.failures[lead.first_explained()].choices {
    draft[camera.setting_of[choice]] = choice
  }

  draft
}

fn combinations_of(hunt: Hunt, found: [Lead]) -> List<List<Choice>> {
  found.map(lead => hunt.numbering.decode(lead.number))
}

// Stops the program unless the test is complete, allowed and worth running.
fn audit(camera: Camera, hunt: Hunt, lead: Lead, choices: [Choice]) -> Proposal {
  claim camera.has_each_setting(result.choices) and not camera.has_forbidden_pair(result.choices)

  if not camera.is_complete_test(choices) { panic("a proposed test isn't complete and allowed") }
  proposal = count_members(camera, hunt, lead, choices)
  is_of_use = 0 < proposal.has < max(proposal.group_size, 2)
  has_failed = hunt.failures.any(failure => failure.choices == choices)
  if not is_of_use or has_failed { panic("a proposed test would tell nothing") }
  proposal
}

// Counts them one by one, so that what's printed doesn't rest on the search's own counts.
fn count_members(camera: Camera, hunt: Hunt, lead: Lead, choices: [Choice]) -> Proposal {
  var has = 0, group_size = 0
  lead.each_in_group(hunt, member => {
    has += Int(member.all(choice => choices[camera.setting_of[choice]] == choice))
    group_size += 1
  })

  Proposal { choices, has, group_size }
}
