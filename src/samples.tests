// Values that the tests of several modules share.
import time { Date }
import ./estate { Event }
import ./growth { Growth }
import ./land { Area, Listing }
import ./regrowth { Action, Meters, Standard, StemsPerHectare, Survey }
import ./standard_choice { StandardChoice }
import ./timeline { Timeline }

pub const radiata = Standard {
  replant_within_months: 24,
  survey_within_months: 12,
  min_stems_per_ha: 900,
  min_height_m: 1.5,
}

pub const eucalyptus = Standard {
  replant_within_months: 12,
  survey_within_months: 6,
  min_stems_per_ha: 600,
  min_height_m: 1.5,
}

pub const radiata_growth = Growth {
  planting_after_months: 6,
  regrowth_months: 36,
  felling_age_months: 264,
}

pub fn survey_of(stems_per_ha: StemsPerHectare, height_m: Meters) -> Action {
  :survey(Survey { stems_per_ha, height_m })
}

// One survey just meets `radiata`, and the others just miss it.
pub const passing = survey_of(900, 1.5)
pub const too_short = survey_of(900, 1.49)
pub const too_sparse = survey_of(899, 1.5)

pub const no_stems = survey_of(0, 12)

pub fn day(text: Str) -> Date { Date.parse(text) else panic("a test's date is valid") }

// The neighbors' names have spaces between them.
pub fn block(name: Str, area: Area, neighbors: Str = "") -> Listing {
  Listing {
    name,
    area,
    standard: StandardChoice(Timeline(radiata)),
    neighbors: neighbors.words().map(word => "{word}"),
  }
}

pub fn on(date: Str, name: Str, action: Action) -> Event {
  Event { date: day(date), block: name, action }
}
