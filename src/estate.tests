import ./samples { block, day, on, passing, too_short, too_sparse }
import ./timeline { Period }

// Four blocks in a row. A, B and C make 50 ha.
fn row() -> Land {
  Land([block("A", 20, "B"), block("B", 10, "C"), block("C", 20, "D"), block("D", 0.0001)])
}

fn row_after(history: [Event]) -> Estate { replay(row(), Timeline(50), history, day("2025-01-01")) }

fn trial(limit: Area, history: [Event], blocks: [Text]) -> Estate {
  after_felling(row(), Timeline(limit), history, blocks, day("2020-01-01"))
}

test "an opening may reach the limit, but not pass it by a square meter" {
  var estate = row_after(["A", "C", "B"].map(name => on("2020-01-01", name, :harvest)))
  expect estate.record(on("2020-02-01", "D", :harvest)) fails :over_limit(50.0001, 50, ["C"])
  expect estate.covers.map(cover => cover.is_open()) == [true, true, true, false]
}

test "a harvest that bridges two openings counts both" {
  var estate = row_after(["A", "C", "D"].map(name => on("2020-01-01", name, :harvest)))
  expect estate.record(on("2020-02-01", "B", :harvest)) fails :over_limit(50.0001, 50, ["A", "C"])
}

test "an opening that a block touches twice counts once" {
  var estate =
    Estate(Land([block("A", 20, "B C"), block("B", 20, "C"), block("C", 10)]), Timeline(50))
  for name in ["A", "B", "C"] { estate.record(on("2020-01-01", name, :harvest)) }
  expect estate.covers.all(cover => cover.is_open())
}

test "a block that's larger than the limit can't be felled" {
  var estate = Estate(row(), Timeline(19))
  expect estate.record(on("2020-01-01", "A", :harvest)) fails :over_limit(20, 19, [])
}

test "a fire is recorded however large it is" {
  estate = row_after(["A", "B", "C", "D"].map(name => on("2020-01-01", name, :fire)))
  expect estate.covers.all(cover => cover.is_open())
}

test "neither time, a planting nor a failed survey frees a neighbor, but a passing survey does" {
  var estate = row_after(["A", "B", "C"].map(name => on("2020-01-01", name, :fire)))
  estate.record(on("2021-01-01", "B", each(Action.planting, too_short, too_sparse)))
  expect estate.record(on("2090-01-01", "D", :harvest)) fails :over_limit(_, _, _)
  estate.record(on("2090-01-01", "B", passing))
  estate.record(on("2090-01-01", "D", :harvest))
  expect estate.covers.map(cover => cover.is_open()) == [true, false, true, true]
}

test "an event needs a known block, a date in order and an action that suits the block" {
  var estate = row_after([on("2020-01-02", "A", :harvest)])
  expect estate.record(on("2020-01-02", "Z", :fire)) fails :unknown_block
  expect estate.record(on("2020-01-01", "B", :fire)) fails :out_of_order
  expect estate.record(on("2020-01-02", "A", :harvest)) fails :by_block(:already_open)
}

test "a history is replayed by date, and only up to the day that's asked for" {
  history = [on("2023-05-01", "A", passing), on("2020-01-01", "A", :harvest)]
  expect replay(row(), Timeline(50), history, day("2023-04-30")).covers[0].is_open()
  expect replay(row(), Timeline(50), history, day("2023-05-01")).covers[0]
    == :standing(day("2023-05-01"))
}

test "one day's events are taken as they're listed, and a refused one stops the replay" {
  harvest = on("2020-01-01", "A", :harvest)
  fire = on("2020-01-01", "B", :fire)
  today = day("2020-01-01")
  expect replay(row(), Timeline(25), [harvest, fire], today).covers[0].is_open()
  expect replay(row(), Timeline(25), [fire, harvest], today) fails RefusedEvent {
    reason: :over_limit(30, 25, ["B"]),
    ..,
  }
}

test "an event after the day isn't checked, and of two refused ones the earlier is named" {
  history = [on("2021-01-01", "Z", :fire), on("2020-01-01", "A", :planting)]
  expect replay(row(), Timeline(50), history, day("2019-12-31")).last_event_on is none
  expect replay(row(), Timeline(50), history, day("2021-01-01")) fails refused
    and "{refused}"
      == "the planting of A on 2020-01-01 is refused: the block isn't open, so a "
        + "harvest, a fire or a loss may be missing before this"
}

test "a harvest can't be recorded before the estate's last event, but it can be tried" {
  history = [on("2020-01-02", "A", :fire)]
  var estate = row_after(history)
  event = on("2020-01-01", "D", :harvest)
  expect estate.record(event) fails reason
    and "{RefusedEvent { event, reason }}"
      == "the harvest of D on 2020-01-01 is refused: a later event is already recorded"
  expect trial(50, history, ["D"]).covers.map(cover => cover.is_open())
    == [false, false, false, true]
}

test "a fire over the limit holds back its neighbors, but no block that's apart from it" {
  history = [on("2020-01-01", "A", :fire)]
  expect trial(15, history, ["D"]) succeeds
  expect trial(15, history, each(["D", "B"], ["B", "D"])) fails RefusedEvent {
    reason: :over_limit(30, 15, ["A"]),
    ..,
  }
}

test "a trial is refused if the block's own harvest is planned for later" {
  planned = on("2020-01-02", "A", :harvest)
  expect trial(50, [planned], ["A"]) fails RefusedEvent(refused)
    and refused == RefusedEvent { event: planned, reason: :by_block(:already_open) }
}

test "a trial holds a planned harvest to the limit of its own day" {
  planned = on("2020-01-02", "B", :harvest)
  limit = Timeline<Area>(29, [Period { until: day("2020-01-01"), rule: 50 }])
  expect after_felling(row(), limit, [planned], ["A"], day("2020-01-01")) fails refused
    and refused == RefusedEvent { event: planned, reason: :over_limit(30, 29, ["A"]) }
}
