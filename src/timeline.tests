import ./samples { day }

fn until(date: Str, rule: Int) -> Period<Int> { Period { until: day(date), rule } }

test "a rule applies through its last day, however the periods are listed" {
  limit = Timeline(3, [until("2020-01-02", 2), until("2020-01-01", 1)])
  days = ["0000-01-01", "2020-01-01", "2020-01-02", "2020-01-03", "9999-12-31"]
  expect days.map(date => limit.on(day(date))) == [1, 1, 2, 3, 3]
}

test "two periods can't end on one day, even if they agree" {
  periods = [until("2020-01-01", 1), until("2021-01-01", 2), until("2020-01-01", 1)]
  expect Timeline(3, periods) fails repeated and repeated.until == day("2020-01-01")
}
