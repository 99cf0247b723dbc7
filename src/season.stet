// The months in which a plan places no harvest.
import time { Date, Month }
import ./timeline { last_day }

// They're closed in every year, and can be in any order.
pub type ClosedMonths = List<Month> where it.size < 12 and Set.of(it).size == it.size

// The first day of the next month, or else the calendar's last day.
pub fn new_month_after(day: Date) -> Date {
  Date.of(day.year, day.month + 1, 1) else Date.of(day.year + 1, 1, 1) else last_day
}
