import random
import ../testing/fixtures { camera_of, has_every_span, hunt_of, random_spans }
import ../testing/hunt_model

test "a page has the model's suspects, however many buckets there are" (seed: u64) {
  var rng = random.new(~seed)
  for results in hunt_model.samples(seed) {
    camera = camera_of(results.campaign)
    spans = random_spans(camera, camera.settings.size + 1, edit rng, may_be_empty: true)
    expected = results.ranked_suspects()
      .filter(one => has_every_span(one.choices, spans))
      .map(one => Suspect { number: one.number, count: one.failed.size })
    hunt = hunt_of(results)
    for about in [0, 20, 1000] {
      from = rng.below(2) * rng.below(expected.size + 1)
      size = 1 + rng.below(2 * expected.size + 1)
      expect find_page(hunt, spans, from, from + size, about)
        == Page { suspects: expected[from..].first_items(size), total: expected.size }
    }
  }
}
