import random
import ./samples { block, day }
import ./timeline { Period }

// Four blocks of 10 ha in a row.
fn row() -> Land {
  Land([block("A", 10, "B"), block("B", 10, "C"), block("C", 10, "D"), block("D", 10)])
}

fn year(number: Int) -> Instant { end_of(day("{number}-01-01")) }

fn with_spells(spells: [(BlockId, Spell)]) -> Forecast {
  var forecast = Forecast(row())
  for (id, spell) in spells { forecast.add(id, spell) }
  forecast
}

test "a block is crowded until some of the open ground that it would join stands again" {
  forecast = with_spells([
    (1, Spell { from: year(2020), until: year(2025) }),
    (2, Spell { from: year(2021), until: year(2023) }),
  ])
  expect forecast.crowded_until(row(), 0, year(2020), 20) is none
  expect forecast.crowded_until(row(), 0, year(2021), 20) == year(2023)
  expect forecast.crowded_until(row(), 0, year(2023), 20) is none
  expect forecast.crowded_until(row(), 0, year(2023), 19) == year(2025)
  expect forecast.crowded_until(row(), 0, year(2030), 9) == for_ever
}

test "a block spoils the harvests that it would join while it's open" {
  forecast = with_spells([
    (0, Spell { from: year(2022), until: year(2023), must_fit: true }),
    (2, Spell { from: year(2020) }),
    (3, Spell { from: year(2024), must_fit: true }),
  ])
  for (from, until, limit, expected) in [
    (2021, 2030, 20, some(year(2024))),
    (2021, 2024, 20, some(year(2022))),
    (2022, 2024, 20, none),
    (2021, 2030, 30, none),
  ] {
    extra = Spell { from: year(from), until: year(until) }
    expect forecast.last_spoiled(row(), Timeline<Area>(Hectares.units(10_000 * limit)), 1, extra)
      == expected
  }
}

test "a fire only counts against the harvests that follow it, even within a day" {
  harvest = Instant { day: day("2024-01-01"), turn: 5 }
  (fire_turn, is_spoiled) = each((4, true), (6, false))
  forecast = with_spells([
    (1, Spell { from: harvest, must_fit: true }),
    (2, Spell { from: Instant { ..harvest, turn: fire_turn } }),
  ])
  spoiled = forecast.last_spoiled(row(), Timeline(20), 0, Spell { from: year(2020) })
  expect (spoiled is not none) == is_spoiled
}

// In each case block 1's opening is at first far over the limit, and later holds a harvest.
test "a large burn doesn't hide a harvest that comes once it breaks up, or the limit rises" {
  map = Land(List.filled_by(7, id => block("{id}", 10, if id < 6 { "{id + 1}" } else { "" })))
  extra = Spell { from: year(2021) }
  var regrown = Forecast(map), raised = Forecast(map)
  for id in 1..=5 {
    regrown.add(id, Spell { from: year(2020), until: if id == 1 { for_ever } else { year(2022) } })
    raised.add(id, Spell { from: year(2020) })
  }

  regrown.add(2, Spell { from: year(2022), must_fit: true })
  expect regrown.last_spoiled(map, Timeline(20), 0, extra) == year(2022)

  raised.add(6, Spell { from: year(2022), must_fit: true })
  limit = Timeline<Area>(60, [Period { until: day("2021-12-31"), rule: 20 }])
  expect raised.last_spoiled(map, limit, 0, extra) == year(2022)
}

// Sixty blocks of 1 ha, each of which borders one or two of the few before it.
fn random_land(edit rng: random.Rng) -> Land {
  Land(List.filled_by(60, id => {
    others = List.filled_by(1 + rng.below(2), _ => id - 1 - rng.below(6)).filter(one => one >= 0)
    block("{id}", 1, others.map(one => "{one}").join(" "))
  }))
}

fn random_instant(edit rng: random.Rng) -> Instant {
  Instant { day: day("{2020 + rng.below(12)}-01-01"), turn: rng.below(3) - 1 }
}

fn random_spell(edit rng: random.Rng) -> Spell {
  (one, other) = (random_instant(edit rng), random_instant(edit rng))
  until = if one == other or rng.below(2) == 0 { for_ever } else { max(one, other) }
  Spell { from: min(one, other), until }
}

// Tries every harvest of the forecast, and walks the whole of its opening.
fn Forecast.last_over_limit(self, land: Land, limit: Timeline<Area>) -> Instant? {
  var over = List<Instant>()
  for id, own in @spells {
    for at in own.filter(spell => spell.must_fit).map(spell => spell.from) {
      var opening: List<BlockId> = [id], done = 0
      while opening.get(done) is some(member) {
        for other in land.neighbors[member] {
          if @spells[other].any(spell => spell.from <= at < spell.until) {
            opening.push_unique(other)
          }
        }

        done += 1
      }

      if Hectares.units(10_000 * opening.size) > limit.on(at.day) { over.push(at) }
    }
  }

  over.max()
}

// Spells are added for as long as they spoil nothing. Those that needn't fit grow into openings far
// over the limit, and a block may be open several times.
test "the last spoiled harvest is the one that trying them all gives" (seed: u64) {
  var rng = random.new(seed)
  map = random_land(edit rng)
  limits: List<Area> = List.filled_by(3, _ => Hectares.units(10_000 * (2 + rng.below(6))))
  limit = Timeline(limits[0], [
    Period { until: day("2023-12-31"), rule: limits[1] },
    Period { until: day("2028-01-01"), rule: limits[2] },
  ])

  // Half of the estates start out burned nearly all over, and regrow block by block.
  var forecast = Forecast(map)
  for id in 0..60 * rng.below(2) {
    until = if rng.below(4) == 0 { for_ever } else { random_instant(edit rng) }
    forecast.add(id, Spell { from: year(2019), until })
  }

  for _ in 0..120 {
    (id, spell) = (rng.below(60), random_spell(edit rng))
    var trial = copy forecast
    trial.add(id, spell)
    spoiled = trial.last_over_limit(map, limit)
    expected = if spoiled == spell.from { none } else { spoiled }
    expect forecast.last_spoiled(map, limit, id, spell) == expected

    if spoiled is none and rng.below(3) == 0 {
      trial = copy forecast
      trial.add(id, Spell { ..spell, must_fit: true })
    }

    if trial.last_over_limit(map, limit) is none { forecast = trial }
  }
}
