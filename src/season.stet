// The months in which a plan places no harvest.
import time { Date, Month }

// They're closed in every year, and can be in any order.
pub type ClosedMonths = List<Month>
  where it.size < 12 and every at, month in it { not it[..at].has(month) }

// The first day of the next month, if the calendar has one.
pub fn new_month_after(day: Date) -> Date? {
  Date.of(day.year, day.month + 1, 1) else Date.of(day.year + 1, 1, 1)
}

pub type BadMonths = empty | not_a_month(Text) | repeated(Month) | all_twelve

BadMonths is Shown {
  fn text(self) -> Text {
    match self {
      :empty => "no month is given"
      :not_a_month(word) => "\"{word}\" isn't a month's number, from 1 to 12"
      :repeated(month) => "month {month} is given twice"
      :all_twelve => "at least one month has to stay open"
    }
  }
}

// Reads a list such as "6,7,8".
pub fn parse(list: Str) -> ClosedMonths fails BadMonths {
  // It closes just the months that are listed.
  spec words = list.split(',').remaining()
  claim if succeeds {
    result.size == words.size and every at, month in result { words[at].parse_digits(10) == month }
  }

  if list.is_empty() { fail :empty }

  var months = List<Month>()
  for word in list.split(',') {
    month = parse_month(word) else fail :not_a_month(word)
    if months.has(month) { fail :repeated(month) }
    months.push(month)
  }

  if months.size >= 12 { fail :all_twelve }
  months
}

fn parse_month(word: Str) -> Month? { Month.of(try word.parse_digits(10)) }
