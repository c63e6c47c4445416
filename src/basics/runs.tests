import ../testing/model

// Which of a setting's values a span has, if there's one for that setting.
type Filter = no_span | every_value | first_value | last_value
type ValueCount = Size where 1 <= it <= 3
type Settings = List<(ValueCount, Filter)> where it.size <= 6

test "the runs have just the combinations that involve the spans" (settings: Settings) {
  setting_of = model.settings_of_choices(settings.map(setting => Size(setting.0)))
  var spans = List<Span>(), first = 0
  for (count, filter) in settings {
    match filter {
      :no_span => {}
      :every_value => spans.push(Span { first, end: first + count })
      :first_value => spans.push(Span.only(first))
      :last_value => spans.push(Span.only(first + count - 1))
    }

    first += count
  }

  for strength in 1..=4 {
    var expected = List<Int>(), found = List<Int>()
    for number, combination in model.combinations(setting_of, strength) {
      if spans.all(span => combination.any(choice => span.first <= choice < span.end)) {
        expected.push(number)
      }
    }

    each_involving(Numbering.new(setting_of, strength), spans, (start, end) => {
      for number in start..end { found.push(number) }
    })

    expect found == expected
  }
}
