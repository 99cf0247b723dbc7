import ./land { Listing }
import ./regrowth { Standard }
import ./samples { block, day, on, passing, radiata, radiata_growth }
import ./standard_choice { Editions, StandardChoice }
import ./timeline { Period }

// Three blocks in a row, of which any two fit in 50 ha.
fn row_under(
  limit: Timeline<Area>,
  standard: Editions,
  history: [Event],
  today: Str = "2027-01-07",
  yearly_ha: Area? = none,
  closed_months: ClosedMonths = [],
) -> Schedule {
  listings = [block("A", 20, "B"), block("B", 20, "C"), block("C", 20)].map(one => Listing {
    ..one,
    standard: StandardChoice(standard),
  })

  crops = listings.map(_ => Crop { growth: radiata_growth })
  Schedule(Land(listings), limit, history, crops, day(today), yearly_ha, closed_months)
}

fn schedule_of(
  history: [Event],
  today: Str = "2027-01-07",
  yearly_ha: Area? = none,
  closed_months: ClosedMonths = [],
) -> Schedule {
  row_under(Timeline(50), Timeline(radiata), history, today, yearly_ha, closed_months)
}

fn Schedule.outcome(edit self, name: Str) -> Text {
  placed = @place(@land.find(name) else panic("the test names a block")) else return "no day"
  if placed.waits_for is some(wait) { "{placed.date} {wait.name}" } else { "{placed.date}" }
}

test "a block waits until the day that its neighbors are expected to pass" {
  var schedule = schedule_of([])
  expect schedule.outcome("A") == "2027-01-07" and schedule.outcome("C") == "2027-01-07"
  expect schedule.place(1)
    == Placed { date: day("2030-07-07"), waits_for: :room, passes_on: day("2034-01-07") }
}

test "a block waits for its base day, and an open one for its new trees" {
  var schedule = schedule_of([on("2026-12-01", "A", :fire), on("2031-01-01", "C", passing)])
  expect schedule.outcome("A") == "2049-06-01 trees" and schedule.outcome("C") == "2031-01-01 trees"
}

test "a block goes ahead of placed harvests only if it stands again by their day" {
  (date, expected) = each(("2030-07-07", "2027-01-07"), ("2030-07-06", "2034-01-06 room"))
  var schedule = schedule_of([on(date, "A", passing), on(date, "C", passing)])
  expect schedule.outcome("A") == "{date} trees" and schedule.outcome("C") == "{date} trees"
  expect schedule.outcome("B") == expected
}

test "a shorter deadline can let a later harvest stand again in time" {
  former = Period { until: day("2027-01-31"), rule: radiata }
  standard = Timeline(Standard { ..radiata, replant_within_months: 1 }, [former])
  history = [on("2030-04-01", "A", passing), on("2030-04-01", "C", passing)]
  var schedule = row_under(Timeline(50), standard, history)
  expect schedule.outcome("A") == "2030-04-01 trees" and schedule.outcome("C") == "2030-04-01 trees"
  expect schedule.outcome("B") == "2027-02-01 room"
}

test "so can the shorter deadline of a block's next standard" {
  former = Period { until: day("2027-01-31"), rule: Timeline(radiata) }
  hasty = Timeline(Standard { ..radiata, replant_within_months: 1 })
  middle = Listing { ..block("B", 20, "A C"), standard: StandardChoice(hasty, [former]) }
  map = Land([block("A", 20), middle, block("C", 20)])
  history = [on("2030-04-01", "A", passing), on("2030-04-01", "C", passing)]
  crops = List.filled(3, Crop { growth: radiata_growth })
  var schedule = Schedule(map, Timeline(50), history, crops, day("2027-01-07"), none)
  expect schedule.outcome("A") == "2030-04-01 trees" and schedule.outcome("C") == "2030-04-01 trees"
  expect schedule.outcome("B") == "2027-02-01 room"
}

test "a harvest in the history doesn't count on expected regrowth, but does on a survey" {
  history: List<Event> = [on("2020-01-01", "A", :fire), on("2060-01-01", "C", :harvest)]
  var hoping = schedule_of(history)
  expect hoping.outcome("B") == "2060-01-01 room"

  var surveyed = schedule_of(history + [on("2059-12-31", "A", passing)])
  expect surveyed.outcome("B") == "2027-01-07"
}

test "a block that's over the limit waits for a larger one, or has no day" {
  former = Period<Area> { until: day("2029-12-31"), rule: 10 }
  var raised = row_under(Timeline<Area>(20, [former]), Timeline(radiata), [])
  expect raised.outcome("A") == "2030-01-01 room"

  var lowered = row_under(Timeline(19), Timeline(radiata), [])
  expect lowered.outcome("A") == "no day"
}

test "the calendar ends before a pass, and then before a deadline" {
  var late = schedule_of([], today: "9997-12-31")
  expect late.place(0) == Placed { date: day("9997-12-31"), waits_for: none, passes_on: none }
  expect late.outcome("B") == "9997-12-31" and late.outcome("C") == "no day"

  var later = schedule_of([], today: each("9998-01-01", "9999-12-31"))
  expect later.outcome("A") == "no day"
}

test "a refused event stops the schedule, however late it is" {
  salvage = on("9999-12-31", "A", :salvage)
  expect schedule_of([salvage]) fails RefusedEvent(refused) and refused.event == salvage
}

test "the yearly cut counts the history's harvests, before and after today, but not its fires" {
  for date in ["2027-01-01", "2027-12-31"] {
    var full = schedule_of([on(date, "C", :harvest)], yearly_ha: each(19, 39.9999))
    expect full.outcome("A") == if full.cut.most == 19 { "no day" } else { "2028-01-01 yearly_cut" }

    var exact = schedule_of([on(date, "C", :harvest)], yearly_ha: 40)
    expect exact.outcome("A") == "2027-01-07"

    var burned = schedule_of([on(date, "C", :fire)], yearly_ha: 20)
    expect burned.outcome("A") == "2027-01-07"
  }
}

test "room is given as the reason when the yearly cut fails too" {
  var schedule = schedule_of([], today: "2027-07-01", yearly_ha: 20)
  expect schedule.outcome("A") == "2027-07-01" and schedule.outcome("C") == "2028-01-01 yearly_cut"

  former = Period<Area> { until: day("2027-12-31"), rule: 30 }
  var both = row_under(Timeline<Area>(50, [former]), Timeline(radiata), [], yearly_ha: 20)
  expect both.outcome("A") == "2027-01-07" and both.outcome("B") == "2028-01-01 room"
}

test "a year's harvests may be too large to add up" {
  huge: Area = 900_000_000_000_000
  history = [
    on("2027-01-01", "A", :harvest),
    on("2027-01-02", "A", passing),
    on("2027-01-03", "A", :harvest),
  ]

  crops = List.filled(2, Crop { growth: radiata_growth })
  map = Land([block("A", huge), block("B", 1)])
  var schedule = Schedule(map, Timeline(huge), history, crops, day("2027-01-07"), huge)
  expect schedule.outcome("B") == "2028-01-01 yearly_cut"
}

test "a harvest in a closed month moves to the first day of the next open one" {
  (today, expected) = each(
    ("2027-05-31", "2027-05-31"),
    ("2027-06-01", "2027-09-01 season"),
    ("2027-08-31", "2027-09-01 season"),
    ("2027-09-01", "2027-09-01"),
    ("2027-12-31", "2028-02-01 season"),
  )
  var schedule = schedule_of([], today, closed_months: [8, 6, 7, 12, 1])
  expect schedule.outcome("A") == expected
}

test "the blocks placed after a moved harvest wait for its later regrowth" {
  var schedule = schedule_of([], closed_months: [1, 2])
  expect schedule.place(0)
    == Placed { date: day("2027-03-01"), waits_for: :season, passes_on: day("2030-09-01") }
  expect schedule.outcome("B") == "2027-03-01 season" and schedule.outcome("C") == "2030-09-01 room"
}

test "a harvest waits on if its room is gone when the season opens" {
  history: List<Event> = [on("2027-02-01", "A", :fire), on("2027-02-01", "C", :fire)]
  var any_month = schedule_of(history), burned = schedule_of(history, closed_months: [1, 2])
  expect any_month.outcome("B") == "2027-01-07" and burned.outcome("B") == "2030-08-01 room"

  former = Period<Area> { until: day("2027-01-31"), rule: 50 }
  var lowered = row_under(Timeline<Area>(19, [former]), Timeline(radiata), [], closed_months: [1])
  expect lowered.outcome("A") == "no day"
}

test "a harvest waits on if its later regrowth would spoil one that was placed first" {
  history = [on("2030-07-07", "A", passing), on("2030-07-07", "C", passing)]
  var schedule = schedule_of(history, closed_months: [1])
  expect schedule.outcome("A") == "2030-07-07 trees" and schedule.outcome("C") == "2030-07-07 trees"
  expect schedule.outcome("B") == "2034-02-01 season"
}

test "a harvest that's moved into a new year needs that year's cut" {
  history: List<Event> = [on("2028-05-01", "C", :harvest)]
  var schedule = schedule_of(history, "2027-12-10", yearly_ha: 20, closed_months: [12, 1])
  expect schedule.outcome("A") == "2029-02-01 season"
}

test "the season is the reason only when the day before lacked nothing else" {
  var young = schedule_of([on("2028-01-01", "A", passing)], closed_months: [12])
  expect young.outcome("A") == "2028-01-01 trees"

  former = Period<Area> { until: day("2027-12-31"), rule: 10 }
  var raised = row_under(Timeline<Area>(20, [former]), Timeline(radiata), [], closed_months: [12])
  expect raised.outcome("A") == "2028-01-01 room"

  var full = schedule_of([on("2027-01-01", "C", :harvest)], yearly_ha: 20, closed_months: [12])
  expect full.outcome("A") == "2028-01-01 yearly_cut"
}

test "a block has no day if the calendar ends before the season opens" {
  quick = Timeline(Standard { ..radiata, replant_within_months: 1 })
  var schedule = row_under(Timeline(50), quick, [], "9999-11-01", closed_months: [11, 12])
  expect schedule.outcome("A") == "no day"
}
