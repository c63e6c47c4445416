import random
import ../testing/fixtures { camera_of, hunt_of }
import ../testing/hunt_model

test "a page has the model's suspects, however many buckets there are" (seed: u64) {
  var rng = random.new(~seed)
  for results in hunt_model.samples(seed) {
    settings = camera_of(results.campaign).settings
    spans = settings.filter(_ => rng.below(settings.size + 1) == 0).map(setting => {
      value = Span.only(setting.first + rng.below(setting.span().size()))
      if rng.below(2) == 0 { setting.span() } else { value }
    })

    expected = results.ranked_suspects()
      .filter(one => spans.all(span => span.choices().any(choice => one.choices.has(choice))))
      .map(one => Suspect { number: one.number, count: one.failed.size })
    hunt = hunt_of(results)
    for about in [0, 20, 1000] {
      from = rng.below(2) * rng.below(expected.size + 1)
      size = 1 + rng.below(2 * expected.size + 1)
      expect find_page(hunt, spans, from, from + size, about)
        == Page { suspects: expected[from..].first_items(size), total: expected.size }
    }
  }
}
