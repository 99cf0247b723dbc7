// What the forester should know of the file, besides a command's answer. report.stet words it.
import time { Date }
import ./estate { Event }
import ./records { Records }

pub type Warning =
  | left_out(events: Int, today: Date)
  | unforeseeable(event: Event, today: Date)
  | seedlings(block: Text, planted: Date)

// `up_front` is given even if the command then fails.
pub data Warnings { up_front: List<Warning> = [], on_success: List<Warning> }

// For an answer that leaves out the events after its day, as a report does.
pub fn up_to_day(given: Records, today: Date) -> Warnings {
  later = given.history.count(event => event.date > today)
  Warnings {
    up_front: if later > 0 { [:left_out(later, today)] } else { [] },
    on_success: seedlings(given, today),
  }
}

// For an answer that takes later events as they're written, as a check or a plan does.
pub fn of_whole_history(given: Records, today: Date) -> Warnings {
  doubts: List<Warning> = match first_unforeseeable(given.history, today) {
    some(event) => [:unforeseeable(event, today)]
    none => []
  }

  Warnings { on_success: doubts + seedlings(given, today) }
}

// The earliest fire, loss or survey after the day. A harvest or a planting can be planned, but
// these can't be known ahead of time, so their dates may be slips.
fn first_unforeseeable(history: [Event], day: Date) -> Event? {
  spec suspects =
    history.filter(event => event.date > day and event.action is :fire | :loss | :survey(_))
  claim (result is none) == suspects.is_empty()
  claim if result is some(first) {
    suspects.has(first) and every other in suspects { first.date <= other.date }
  }

  history
    .filter(event => event.date > day and event.action is :fire | :loss | :survey(_))
    .min_by(event => event.date)
}

// Names each block that counts as standing only because it has no event yet, though its original
// trees aren't expected to have regrown. They come in the file's order.
fn seedlings(given: Records, today: Date) -> List<Warning> {
  var young = List<(Str, Date)>()
  for origin in given.origins {
    planted = origin.planted else continue
    growth = given.growth.get(origin.standard) else continue
    is_grown = planted.plus_months(growth.regrowth_months) is some(grown) and grown <= today
    if not is_grown { young.push((origin.block, planted)) }
  }

  if young.is_empty() { return [] }  // Most files have none, and a history can be long.

  var has_event = Set<Str>()
  for event in given.history {
    if event.date <= today { _ = has_event.add(event.block) }
  }

  young.retain(((block, _)) => not has_event.has(block))
  young.map(((block, planted)) => Warning.seedlings(block, planted))
}
