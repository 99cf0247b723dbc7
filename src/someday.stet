// Compares times that may never come, such as a pass, a change of rule or the end of a spell. Each
// is an optional day or instant, where none means never. No real date stands in for that.

pub fn is_before<T: Plain + Ordered>(time: T, someday: T?) -> Bool {
  if someday is some(then) { time < then } else { true }
}

pub fn sooner<T: Plain + Ordered>(one: T?, other: T?) -> T? {
  if one is some(time) and is_before(time, other) { one } else { other }
}

pub fn is_no_later<T: Plain + Ordered>(one: T?, other: T?) -> Bool {
  if other is some(time) { not is_before(time, one) } else { true }
}

test "never is after every time" {
  never_comes: Int? = none
  expect is_before(Int.max_value(), never_comes)
    and is_before(1, some(2))
    and not is_before(2, some(2))
  expect sooner(some(2), some(1)) == 1
    and sooner(never_comes, some(1)) == 1
    and sooner(some(1), never_comes) == 1
  expect is_no_later(never_comes, never_comes) and not is_no_later(never_comes, some(1))
}
