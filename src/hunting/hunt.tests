import random
import ../testing/fixtures { hunt_of }
import ../testing/hunt_model
import ../testing/model { has_all }

test "a failure's suspects are its combinations that no passed test has" (seed: u64) {
  var rng = random.new(~seed)
  for results in hunt_model.samples(seed) {
    (hunt, failed, suspects) = (hunt_of(results), results.failed(), results.suspects())
    expect hunt.failures.map(failure => failure.choices) == failed

    var among = indexes.empty(failed.size), counted = List<List<Choice>>()
    for index, choices in failed {
      if rng.below(4) == 0 { continue }
      indexes.add(edit among, index)
      counted.push(choices)
    }

    for index, choices in failed.first_items(10) {
      at_least = rng.below(3)
      var found = List<(Suspect, List<Choice>)>()
      hunt.each_suspect(index, among, at_least, sighting => {
        found.push((sighting.suspect, copy sighting.choices))
      })

      own = suspects.filter(suspect => has_all(choices, suspect.choices)).map(suspect => {
        count = counted.count(other => has_all(other, suspect.choices))
        (Suspect { number: suspect.number, count }, suspect.choices)
      })

      expect found == own.filter(((suspect, _)) => suspect.count >= at_least)
    }
  }
}
