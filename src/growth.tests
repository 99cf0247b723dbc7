import ./samples { day, passing, radiata, radiata_growth, too_short, too_sparse }

// A block that was planted in 1990, as it's seen on 2027-01-07.
fn stand_after(actions: [(Str, Action)], growth: Growth = radiata_growth) -> Stand {
  var stand = Stand(Crop { growth, planted: day("1990-07-01") }, day("2027-01-07"))
  for (date, action) in actions { stand = stand.after(action, day(date), radiata) }
  stand
}

test "the original trees keep their date, and wait only for the base day" {
  stand = stand_after([("2030-05-01", too_sparse)])
  expect stand.of_age_on() == day("2012-07-01") and stand.passes_on() is none
  expect stand.ready_on() == day("2030-05-01")
}

test "undated trees have reached any felling age" {
  growth = Growth { ..radiata_growth, felling_age_months: Int.max_value() }
  expect Stand(Crop { growth }, day("2027-01-07")).ready_on() == day("2027-01-07")
  expect stand_after([], growth).ready_on() is none
}

test "later trees date from the first sign of them since the block was last bare" {
  stand = stand_after([
    ("2020-03-10", :harvest),
    ("2020-07-01", :planting),
    ("2021-05-01", each(too_sparse, Action.fire, Action.loss)),
    ("2021-06-01", :salvage),
    ("2021-07-01", each(Action.planting, too_short, passing)),
    ("2024-07-01", passing),
  ])
  expect stand.trees_date() == day("2021-07-01") and stand.ready_on() == day("2043-07-01")
}

test "a bare block's trees are expected after its latest clearing, and by its deadline" {
  expect stand_after([("2026-08-31", :fire)]).trees_date() == day("2027-02-28")
  expect stand_after([("2026-08-31", :fire)]).passes_on() == day("2030-02-28")
  expect stand_after([("2026-01-31", :fire), ("2026-12-01", :fire)]).trees_date()
    == day("2027-06-01")
  expect stand_after([("2025-03-01", :fire), ("2026-12-01", :fire)]).trees_date()
    == day("2027-03-01")

  slow = Growth { ..radiata_growth, planting_after_months: Int.max_value() }
  expect stand_after([("2026-08-31", :fire)], slow).trees_date() == day("2028-08-31")
}

test "a bare block's trees aren't expected before its base day" {
  expect stand_after([("2020-01-01", :fire)]).passes_on() == day("2030-01-07")
  expect stand_after([("2020-01-01", :fire), ("2028-02-29", :salvage)]).passes_on()
    == day("2031-02-28")
}

test "a growing block passes no sooner than its next survey, and after its base day" {
  expect stand_after([("2020-01-01", :fire), ("2026-07-15", :planting)]).passes_on()
    == day("2029-07-15")

  planted: List<(Str, Action)> = [("2020-01-01", :fire), ("2020-07-01", :planting)]
  expect stand_after(planted + [("2026-11-30", too_short)]).passes_on() == day("2027-11-30")
  expect stand_after(planted).passes_on() == day("2027-01-08")
}

test "trees of felling age wait for their block to pass, which may be never" {
  quick = Growth { ..radiata_growth, felling_age_months: 1 }
  expect stand_after([("2020-01-01", :fire)], quick).ready_on() == day("2030-01-07")

  late = stand_after([("9997-01-01", :fire)], quick)
  expect late.passes_on() is none and late.ready_on() is none
}
