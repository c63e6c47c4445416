import ./fixtures { camera_of, hunt_of }
import ./hunt_model
import ./model { has_all }

test "a lead gets a test of the right kind exactly when there is one" (seed: u64) {
  for results in hunt_model.crowded_samples(seed) {
    (campaign, hunt) = (results.campaign, hunt_of(results))
    new_tests = campaign.complete_tests().filter(choices => not campaign.tests.has(choices))
    expected = results.leads()
    for index, lead in leads.explain(hunt).leads {
      group = expected[index].group
      wanted = new_tests.filter_map(choices => {
        has = group.count(member => has_all(choices, member))
        is_wanted = has > 0 and (has < group.size or group.size == 1)
        if is_wanted { Proposal { choices, has, group_size: group.size } } else { none }
      })

      match propose(camera_of(campaign), hunt, lead) {
        some(proposal) => expect wanted.has(proposal)
        none => expect wanted.is_empty()
      }
    }
  }
}
