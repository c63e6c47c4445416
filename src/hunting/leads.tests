import ../testing/fixtures { hunt_of }
import ../testing/hunt_model

test "the leads and their groups are the model's" (seed: u64) {
  for results in hunt_model.samples(seed) {
    hunt = hunt_of(results)
    (found, expected) = (explain(hunt), results.leads())
    expect found.leads.map(lead => (lead.number, indexes.count(lead.explained)))
      == expected.map(lead => (lead.suspect.number, lead.explains))
    expect found.unexplained_lines == results.lines_without_suspect()

    for index, lead in found.leads {
      var group = List<List<Choice>>()
      lead.each_in_group(hunt, choices => group.push(copy choices))
      expect group == expected[index].group and lead.look_alikes == group.size - 1
    }
  }
}
