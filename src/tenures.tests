import ./samples { minute }

type Few = Int where 0 <= it <= 8

test "the index finds just the tenures that a plain search does" (spans: List<(Few, Few?)>) {
  given = spans.map(((from, length)) => Tenure {
    release: Release(0),
    from: minute(from),
    until: length.map(minutes => minute(from + minutes)),
  })

  tenures = Tenures.of(given)
  for minutes in -1..=17 {
    at = minute(minutes)
    expected =
      given.filter(each => each.from <= at and not (each.until is some(until) and until < at))
    expect tenures.around(at) == expected.sorted_by(each => each.from)
  }
}
