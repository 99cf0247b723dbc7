// A rule that may have changed over the years, such as the limit on openings or one standard.
import time { Date }
import ./someday { is_before }

pub const first_day = Date { year: 0, month: 1, day: 1 }
pub const last_day = Date { year: 9999, month: 12, day: 31 }

// What a rule used to be. `until` is the last day that it applied.
pub data Period<T> { until: Date, rule: T }

// Of periods that are in order, the one that applies on that day. It's none once all have ended.
pub fn period_on<T>(periods: [Period<T>], day: Date) -> read Period<T>? {
  periods.get(periods.partition_point(period => period.until < day))
}

pub fn first_repeated_until<T>(periods: [Period<T>]) -> Date? {
  proved require periods.sorted((a, b) => a.until < b.until)

  claim (result is none) == periods.strictly_sorted((a, b) => a.until < b.until)

  for at in 1..periods.size {
    if periods[at - 1].until == periods[at].until { return periods[at].until }
  }

  none
}

pub type Timeline<T: Copy + Owned> {
  pub readonly latest: T,
  // Every block of a standard has a copy of its timeline, so they share the list.
  pub readonly earlier: Frozen<List<Period<T>>>,
}
  claim @earlier.value.strictly_sorted((a, b) => a.until < b.until)

pub data RepeatedUntil { until: Date }

RepeatedUntil is Shown {
  fn text(self) -> Text { "two periods end on {@until}" }
}

// Says that `rule` is that of the period which ends soonest on or after the day, or else the
// latest.
pub spec fn is_in_force<T: Copy + Owned>(
  rule: T,
  day: Date,
  latest: T,
  earlier: [Period<T>],
) -> Bool {
  (identical(rule, latest) and every period in earlier { period.until < day })
    or any period in earlier {
      identical(rule, period.rule)
        and day <= period.until
        and every other in earlier { other.until < day or period.until <= other.until }
    }
}

// Says that on every day, the timeline gives the rule that these put in force.
pub spec fn Timeline.follows<T: Copy + Owned>(self, latest: T, earlier: [Period<T>]) -> Bool {
  every day: Date { is_in_force(@on(day), day, latest, earlier) }
}

// The earlier periods may be in any order.
pub fn Timeline.new<T: Copy + Owned>(latest: T, earlier: [Period<T>] = []) -> Timeline<T>
    fails RepeatedUntil {
  claim succeeds == earlier.all_distinct(period => period.until)
  claim if succeeds { result.follows(latest, earlier) }

  periods = earlier.sorted_by(period => period.until)
  if first_repeated_until(periods) is some(until) { fail RepeatedUntil { until } }
  Timeline { latest, earlier: Frozen.of(periods) }
}

pub fn Timeline.on<T: Copy + Owned>(self, day: Date) -> T {
  claim is_in_force(result, day, @latest, @earlier.value)

  period_on(@earlier.value, day)?.rule else @latest
}

// The first day of the next rule, if there's one.
pub fn Timeline.next_change<T: Copy + Owned>(self, day: Date) -> Date? {
  claim is_before(day, result)
  claim every later: Date {
    if day <= later and is_before(later, result) { identical(@on(later), @on(day)) }
  }

  period_on(@earlier.value, day)?.until.plus_days(1)
}

// The least rule that applies on any day from `from` to `to`.
pub fn Timeline.least<T: Copy + Owned + Ordered>(self, from: Date, to: Date) -> T {
  var day = from, least = @on(from)
  while @next_change(day) is some(next) and next <= to {
    day = next
    least = min(least, @on(day))
  }

  least
}
