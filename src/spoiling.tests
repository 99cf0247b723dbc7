import random
import ./land { Hectares }
import ./sample_forecasts { row, with_spells, year }
import ./samples { block, day }
import ./timeline { Period }

test "a block spoils the harvests that it would join while it's open" {
  forecast = with_spells([
    (0, Spell { from: year(2022), until: year(2023), must_fit: true }),
    (2, Spell { from: year(2020) }),
    (3, Spell { from: year(2024), must_fit: true }),
  ])
  for (from, until, limit, expected) in [
    (2021, 2030, 20, some(year(2024))),
    (2021, 2024, 20, some(year(2022))),
    (2022, 2024, 20, none),
    (2021, 2030, 30, none),
  ] {
    spell = Spell { from: year(from), until: year(until) }
    expect last_spoiled(forecast, row(), Timeline<Area>(Hectares.units(10_000 * limit)), 1, spell)
      == expected
  }
}

test "a fire only counts against the harvests that follow it, even within a day" {
  harvest = Instant { day: day("2024-01-01"), turn: 5 }
  (fire_turn, is_spoiled) = each((4, true), (6, false))
  forecast = with_spells([
    (1, Spell { from: harvest, must_fit: true }),
    (2, Spell { from: Instant { ..harvest, turn: fire_turn } }),
  ])
  spoiled = last_spoiled(forecast, row(), Timeline(20), 0, Spell { from: year(2020) })
  expect (spoiled is not none) == is_spoiled
}

// In each case block 1's opening is at first far over the limit, and later holds a harvest.
test "a large burn doesn't hide a harvest that comes once it breaks up, or the limit rises" {
  map = Land(List.filled_by(7, id => block("{id}", 10, if id < 6 { "{id + 1}" } else { "" })))
  spell = Spell { from: year(2021) }
  var regrown = Forecast(map), raised = Forecast(map)
  for id in 1..=5 {
    regrown.add(id, Spell { from: year(2020), until: if id == 1 { none } else { year(2022) } })
    raised.add(id, Spell { from: year(2020) })
  }

  regrown.add(2, Spell { from: year(2022), must_fit: true })
  expect last_spoiled(regrown, map, Timeline(20), 0, spell) == year(2022)

  raised.add(6, Spell { from: year(2022), must_fit: true })
  limit = Timeline<Area>(60, [Period { until: day("2021-12-31"), rule: 20 }])
  expect last_spoiled(raised, map, limit, 0, spell) == year(2022)
}

// Sixty blocks of 1 ha, each of which borders one or two of the few before it.
fn random_land(edit rng: random.Rng) -> Land {
  Land(List.filled_by(60, id => {
    others = List.filled_by(1 + rng.below(2), _ => id - 1 - rng.below(6)).filter(one => one >= 0)
    block("{id}", 1, others.map(one => "{one}").join(" "))
  }))
}

fn random_instant(edit rng: random.Rng) -> Instant {
  Instant { day: day("{2020 + rng.below(12)}-01-01"), turn: rng.below(3) - 1 }
}

fn random_spell(edit rng: random.Rng) -> Spell {
  (one, other) = (random_instant(edit rng), random_instant(edit rng))
  until: Instant? = if one == other or rng.below(2) == 0 { none } else { max(one, other) }
  Spell { from: min(one, other), until }
}

fn includes(spell: Spell, at: Instant) -> Bool {
  spell.from <= at and not (spell.until is some(until) and until <= at)
}

// Tries every harvest of the forecast, and walks the whole of its opening.
fn last_over_limit(forecast: Forecast, land: Land, limit: Timeline<Area>) -> Instant? {
  var over = List<Instant>()
  for id, own in forecast.spells {
    for at in own.filter(spell => spell.must_fit).map(spell => spell.from) {
      var opening: List<BlockId> = [id], done = 0
      while opening.get(done) is some(member) {
        for other in land.neighbors[member] {
          if forecast.spells[other].any(spell => includes(spell, at)) { opening.push_unique(other) }
        }

        done += 1
      }

      if Hectares.units(10_000 * opening.size) > limit.on(at.day) { over.push(at) }
    }
  }

  over.max()
}

// Spells are added for as long as they spoil nothing. Those that needn't fit grow into openings far
// over the limit, and a block may be open several times.
test "the last spoiled harvest is the one that trying them all gives" (seed: u64) {
  var rng = random.new(seed)
  map = random_land(edit rng)
  limits: List<Area> = List.filled_by(3, _ => Hectares.units(10_000 * (2 + rng.below(6))))
  limit = Timeline(limits[0], [
    Period { until: day("2023-12-31"), rule: limits[1] },
    Period { until: day("2028-01-01"), rule: limits[2] },
  ])

  // Half of the estates start out burned nearly all over, and regrow block by block.
  var forecast = Forecast(map)
  for id in 0..60 * rng.below(2) {
    until: Instant? = if rng.below(4) == 0 { none } else { random_instant(edit rng) }
    forecast.add(id, Spell { from: year(2019), until })
  }

  for _ in 0..120 {
    (id, spell) = (rng.below(60), random_spell(edit rng))
    var trial = copy forecast
    trial.add(id, spell)
    spoiled = last_over_limit(trial, map, limit)
    expected = if spoiled == spell.from { none } else { spoiled }
    expect last_spoiled(forecast, map, limit, id, spell) == expected

    if spoiled is none and rng.below(3) == 0 {
      trial = copy forecast
      trial.add(id, Spell { ..spell, must_fit: true })
    }

    if last_over_limit(trial, map, limit) is none { forecast = trial }
  }
}
