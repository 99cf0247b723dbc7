// Small forecasts for the tests of crowding and spoiling.
import ./forecast { Forecast, Instant, Spell, end_of }
import ./land { BlockId, Land }
import ./samples { block, day }

// Four blocks of 10 ha in a row.
pub fn row() -> Land {
  Land([block("A", 10, "B"), block("B", 10, "C"), block("C", 10, "D"), block("D", 10)])
}

pub fn year(number: Int) -> Instant { end_of(day("{number}-01-01")) }

pub fn with_spells(spells: [(BlockId, Spell)]) -> Forecast {
  var forecast = Forecast(row())
  for (id, spell) in spells { forecast.add(id, spell) }
  forecast
}
