// Values that the tests of several modules share.
import time { Date }
import ./estate { Event }
import ./growth { Growth }
import ./land { Area, Listing }
import ./regrowth { Action, Standard, Survey }
import ./timeline { Timeline }

pub const radiata = Standard {
  replant_within_months: 24,
  survey_within_months: 12,
  min_stems_per_ha: 900,
  min_height_m: 1.5,
}

pub const radiata_growth = Growth {
  planting_after_months: 6,
  regrowth_months: 36,
  felling_age_months: 264,
}

// One survey just meets `radiata`, and the others just miss it.
pub const passing: Action = :survey(Survey { stems_per_ha: 900, height_m: 1.5 })
pub const too_short: Action = :survey(Survey { stems_per_ha: 900, height_m: 1.49 })
pub const too_sparse: Action = :survey(Survey { stems_per_ha: 899, height_m: 1.5 })

pub const no_stems: Action = :survey(Survey { stems_per_ha: 0, height_m: 12 })

pub fn day(text: Str) -> Date { Date.parse(text) else panic("a test's date is valid") }

// The neighbors' names have spaces between them.
pub fn block(name: Str, area: Area, neighbors: Str = "") -> Listing {
  Listing {
    name,
    area,
    standard: Timeline(radiata),
    neighbors: neighbors.words().map(word => "{word}"),
  }
}

pub fn on(date: Str, name: Str, action: Action) -> Event {
  Event { date: day(date), block: name, action }
}

const los_robles_bytes: [u8] = embed "../examples/los-robles.json"

pub fn los_robles() -> Text { los_robles_bytes.utf8() else panic("the example is UTF-8") }

pub fn with_earlier_rules(file: Str, entries: [Text]) -> Text {
  file.replace(`"blocks":`, "\"earlier_rules\": [{entries.join(", ")}], \"blocks\":")
}

// The example, with these entries in its `growth`. With none, it has no such field.
pub fn with_growth(entries: Str?) -> Text {
  example = los_robles()
  (before, some(rest)) = example.cut_text(`"growth":`) else panic("the example has growth")
  (_, some(after)) = rest.cut_text(`"blocks":`) else panic("its blocks come next")
  growth = if entries is some(text) { "\"growth\": \{{text}}, " } else { "" }
  "{before}{growth}\"blocks\":{after}"
}

pub fn with_planted(file: Str, name: Str, date: Str) -> Text {
  file.replace("\"name\": \"{name}\"", "\"name\": \"{name}\", \"planted\": \"{date}\"")
}

// An event as the file has it.
pub fn entry(date: Str, block: Str, kind: Str, more_fields: Str = "") -> Text {
  "\{\"date\": \"{date}\", \"block\": \"{block}\", \"event\": \"{kind}\"{more_fields}}"
}

pub fn survey_entry(date: Str, block: Str, stems: Int, height: F64) -> Text {
  entry(date, block, "survey", ", \"stems_per_ha\": {stems}, \"height_m\": {height}")
}

// The example, with these at the end of its history.
pub fn example_with(entries: [Text]) -> Text {
  los_robles().replace("\n  ]\n}", ", {entries.join(", ")}]}")
}

pub const eucalyptus_entry = `"eucalyptus": {"replant_within_months": 12, `
  + `"survey_within_months": 6, "min_stems_per_ha": 600, "min_height_m": 1.5}`

// A file with the example's rules and growth, and also a standard for eucalyptus.
pub fn estate_of(blocks: [Text], history: [Text] = []) -> Text {
  example = los_robles().replace(`"standards": {`, `"standards": {` + eucalyptus_entry + ",")
  (rules, _) = example.cut_text(`"blocks":`)
  "{rules}\"blocks\": [{blocks.join(", ")}], \"history\": [{history.join(", ")}]}"
}

// A block as the file has it. The neighbors' names have spaces between them.
pub fn block_of(name: Str, area: Area, standard: Str, neighbors: Str = "") -> Text {
  "\{\"name\": \"{name}\", \"area_ha\": {area}, \"standard\": \"{standard}\", "
    + "\"neighbors\": [{neighbors.words().map(word => "\"{word}\"").join(", ")}]}"
}

// Each entry is a last day and a standard's name.
pub fn with_earlier_standards(file: Str, name: Str, entries: [(Text, Text)]) -> Text {
  list =
    entries.map(((until, standard)) => "\{\"until\": \"{until}\", \"standard\": \"{standard}\"}")
  named = "\"name\": \"{name}\""
  file.replace(named, "{named}, \"earlier_standards\": [{list.join(", ")}]")
}
