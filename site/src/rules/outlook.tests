import ./samples { Sort, day_of, random_flight }

test "every delay is in just one period, whose kind is what that delay is recommended" {
  sort = each(Sort.all)
  var most_periods = 0
  for seed in 0..150 {
    (sheet, rules) = random_flight(seed, sort: sort)
    periods = outlook(sheet, rules)
    for delay in 0..=12 * 60 {
      day = day_of(Sheet { ..sheet, delay }, rules: rules)
      kinds = periods.filter(period => period.from <= delay <= period.to).map(it => it.kind)
      expect (seed, delay, kinds) == (seed, delay, [search.recommend(day)?.kind(day)])
    }

    for index in 1..periods.size { expect periods[index - 1].kind != periods[index].kind }
    most_periods = max(most_periods, periods.size)
  }

  expect most_periods >= 5
}
