import ./samples { day, no_stems, passing, radiata, too_short, too_sparse }

// The cover of a block that was felled on 2020-03-10, after these later actions.
fn felled_then(actions: [(Str, Action)]) -> Cover {
  var cover = Cover.standing(none).after(:harvest, day("2020-03-10"), radiata)
  for (date, action) in actions { cover = cover.after(action, day(date), radiata) }
  cover
}

fn Cover.owes(self) -> Text {
  :open(duty) = self else return "nothing"
  work = duty.next_work()
  "{work.job.name} by {work.due}"
}

test "a harvest, a fire or a loss starts a duty to replant" {
  cover = Cover.standing(none)
    .after(each(Action.harvest, Action.fire, Action.loss), day("2020-02-29"), radiata)
  expect cover.owes() == "replant by 2022-02-28"
}

test "a planted block stays open, and owes a survey" {
  expect felled_then([("2020-07-01", :planting)]).owes() == "survey by 2021-07-01"
}

test "filling gaps doesn't put off the survey" {
  cover = felled_then([("2020-07-01", :planting), ("2021-06-01", :planting)])
  expect cover.owes() == "survey by 2021-07-01"
}

test "a survey that just meets the standard closes the block, planted or not" {
  closed = Cover.standing(day("2023-05-01"))
  expect felled_then([("2020-07-01", :planting), ("2023-05-01", passing)]) == closed
  expect felled_then([("2023-05-01", passing)]) == closed
}

test "enough trees that are still short need another survey, and no planting" {
  cover = felled_then([("2020-07-01", :planting), ("2021-05-01", too_short)])
  expect cover.owes() == "survey by 2022-05-01"
}

test "plantings that die or burn leave the first deadline, even once it has passed" {
  cover = felled_then([
    ("2020-07-01", :planting),
    ("2021-05-01", each(too_sparse, Action.fire)),
    ("2021-07-01", :planting),
    ("2023-05-01", each(too_sparse, Action.fire)),
  ])
  expect cover.owes() == "replant by 2022-03-10"
}

test "a block that has regrown gets a new deadline when it's next cleared" {
  cover = felled_then([("2023-05-01", passing), ("2024-01-15", each(Action.harvest, Action.fire))])
  expect cover.owes() == "replant by 2026-01-15"
}

test "an open block can't be harvested" {
  expect felled_then([("2021-01-01", :harvest)]) fails :already_open
}

test "a survey can't close a block on the day that it was cleared" {
  expect felled_then([("2020-03-10", passing)]) fails :too_soon
  expect felled_then([
    ("2023-02-03", each(Action.fire, Action.loss)),
    ("2023-02-03", passing),
  ]) fails :too_soon
}

test "a standing block takes a survey of tall trees, but no other, and no planting or salvage" {
  cover = Cover.standing(day("2019-01-01"))
  one_stem = Action.survey(Survey { stems_per_ha: 1, height_m: 1.5 })
  expect cover.after(each(passing, too_sparse, one_stem), day("2020-01-01"), radiata) == cover
  action = each(Action.planting, Action.salvage, too_short, no_stems)
  expect cover.after(action, day("2020-01-01"), radiata) fails :not_open
}

test "the refusals that speak of clearings name every action that opens a block" (action: Action) {
  cover = Cover.standing(none).after(action, day("2020-03-10"), radiata) catch _ { return }
  if not cover.is_open() { return }

  kind = "{action}".trim_prefix(":")
  expect each(Refusal.not_open, Refusal.too_soon).message.contains("a {kind}")
}

test "salvage isn't a clearing, so a survey may pass on its day" {
  expect felled_then([("2023-05-01", :salvage), ("2023-05-01", passing)])
    == :standing(day("2023-05-01"))
}

test "a deadline past the end of the calendar is refused" {
  expect Cover.standing(none).after(:fire, day("9998-01-01"), radiata) fails :past_the_calendar
  expect felled_then([("9999-01-01", :planting)]) fails :past_the_calendar
  endless = Standard { ..radiata, replant_within_months: Int.max_value() }
  expect Cover.standing(none).after(:fire, day("2020-01-01"), endless) fails :past_the_calendar
}

test "work is overdue from the day after it's due" {
  work = Work { job: :replant, due: day("2022-03-10") }
  expect not work.is_overdue(day("2022-03-10")) and work.is_overdue(day("2022-03-11"))
}
