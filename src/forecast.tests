import ./samples { block, day }

// Four blocks of 10 ha in a row.
fn row() -> Land {
  Land([block("A", 10, "B"), block("B", 10, "C"), block("C", 10, "D"), block("D", 10)])
}

fn year(number: Int) -> Instant { end_of(day("{number}-01-01")) }

fn with_spells(spells: [(BlockId, Spell)]) -> Forecast {
  var forecast = Forecast(row())
  for (id, spell) in spells { forecast.add(id, spell) }
  forecast
}

test "a block is crowded until some of the open ground that it would join stands again" {
  forecast = with_spells([
    (1, Spell { from: year(2020), until: year(2025) }),
    (2, Spell { from: year(2021), until: year(2023) }),
  ])
  expect forecast.crowded_until(row(), 0, year(2020), 20) is none
  expect forecast.crowded_until(row(), 0, year(2021), 20) == year(2023)
  expect forecast.crowded_until(row(), 0, year(2023), 20) is none
  expect forecast.crowded_until(row(), 0, year(2023), 19) == year(2025)
  expect forecast.crowded_until(row(), 0, year(2030), 9) == for_ever
}

test "a block spoils the harvests that it would join while it's open" {
  forecast = with_spells([
    (0, Spell { from: year(2022), until: year(2023), must_fit: true }),
    (2, Spell { from: year(2020) }),
    (3, Spell { from: year(2024), must_fit: true }),
  ])
  for (from, until, limit, expected) in [
    (2021, 2030, 20, some(year(2024))),
    (2021, 2024, 20, some(year(2022))),
    (2022, 2024, 20, none),
    (2021, 2030, 30, none),
  ] {
    extra = Spell { from: year(from), until: year(until) }
    expect forecast.last_spoiled(row(), Timeline<Area>(Hectares.units(10_000 * limit)), 1, extra)
      == expected
  }
}

test "a fire only counts against the harvests that follow it, even within a day" {
  harvest = Instant { day: day("2024-01-01"), turn: 5 }
  (fire_turn, is_spoiled) = each((4, true), (6, false))
  forecast = with_spells([
    (1, Spell { from: harvest, must_fit: true }),
    (2, Spell { from: Instant { ..harvest, turn: fire_turn } }),
  ])
  spoiled = forecast.last_spoiled(row(), Timeline(20), 0, Spell { from: year(2020) })
  expect (spoiled is not none) == is_spoiled
}
