import ./samples { day }

fn until(date: Str, rule: Int) -> Period<Int> { Period { until: day(date), rule } }

test "a rule applies through its last day, however the periods are listed" {
  limit = Timeline(3, [until("2020-01-02", 2), until("2020-01-01", 1)])
  days = ["0000-01-01", "2020-01-01", "2020-01-02", "2020-01-03", "9999-12-31"]
  expect days.map(date => limit.on(day(date))) == [1, 1, 2, 3, 3]
}

test "two periods can't end on one day, even if they agree" {
  periods = [until("2020-01-01", 1), until("2021-01-01", 2), until("2020-01-01", 1)]
  expect Timeline(3, periods) fails repeated and repeated.until == day("2020-01-01")
}

test "the next change is on the day after a period's last" {
  limit = Timeline(3, [until("2020-12-31", 1), until("9999-12-31", 2)])
  expect limit.next_change(day(each("2020-01-01", "2020-12-31"))) == day("2021-01-01")
  expect limit.next_change(day("2021-01-01")) is none
  expect Timeline(3).next_change(day("2021-01-01")) is none
}

test "the least rule of some days counts the first and the last of them, and no others" {
  limit = Timeline(1, [until("2020-01-01", 2), until("2020-12-31", 3)])
  expect limit.least(day("2020-01-02"), day("2020-12-31")) == 3
  expect limit.least(day("2020-01-01"), day("2020-12-31")) == 2
  expect limit.least(day("2020-01-02"), each(day("2021-01-01"), last_day)) == 1
}
