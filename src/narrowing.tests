import ./fixtures { camera_of, hunt_of }
import ./hunt_model
import ./model { has_all }

test "a lead gets a test of the right kind exactly when there is one" (seed: u64) {
  for results in hunt_model.crowded_samples(seed) {
    (campaign, hunt) = (results.campaign, hunt_of(results))
    new_tests = campaign.complete_tests().filter(choices => not campaign.tests.has(choices))
    expected = results.leads()
    for index, lead in leads.explain(hunt).leads {
      group = expected[index].group
      wanted = new_tests.filter_map(choices => {
        has = group.count(member => has_all(choices, member))
        is_wanted = has > 0 and (has < group.size or group.size == 1)
        if is_wanted { Proposal { choices, has, group_size: group.size } } else { none }
      })

      match propose(camera_of(campaign), hunt, lead) {
        some(proposal) => expect wanted.has(proposal)
        none => expect wanted.is_empty()
      }
    }
  }
}

test "a lead with no look-alikes is checked with values that its failed tests lack" (seed: u64) {
  // In the second, the first choice of values makes a test that's in the log.
  for results in hunt_model.crowded_samples(seed) + hunt_model.crowded_samples(859045922) {
    (campaign, hunt) = (results.campaign, hunt_of(results))
    expected = results.leads()
    for index, lead in leads.explain(hunt).leads {
      suspect = expected[index].suspect
      if expected[index].group.size > 1 { continue }
      proposal = propose(camera_of(campaign), hunt, lead) else continue
      is_new = List.filled_by(campaign.setting_of.size, choice => {
        not suspect.failed.any(failed => failed.has(choice))
      })

      // No old value could simply be swapped for a new one.
      for choice in proposal.choices {
        if is_new[choice] or suspect.choices.has(choice) { continue }
        others = proposal.choices.filter(other => other != choice)
        expect not campaign.choices_of(campaign.setting_of[choice])
          .any(value => { is_new[value] and campaign.allows(others + [value]) })
      }
    }
  }
}
