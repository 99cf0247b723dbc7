// The forester's file as a value that a test can edit field by field, and then write out. It has
// its own entries and not the reader's, so that a change to the format fails the tests.
import json { Json }
import time { Date }
import ./estate { Event }
import ./growth { Growth }
import ./land { Area }
import ./regrowth { Meters, Standard }
import ./samples { eucalyptus, radiata, radiata_growth }

pub data EstateFile {
  opening_limit_ha: Area,
  standards: Map<Text, Standard>,
  earlier_rules: List<RulesEntry> = [],
  growth: Map<Text, Growth> = Map(),
  blocks: List<BlockEntry>,
  history: List<EventEntry>,
}

EstateFile is Json

pub data RulesEntry { until: Date, opening_limit_ha: Area, standards: Map<Text, Standard> = Map() }

pub data BlockEntry {
  name: Text,
  area_ha: Area,
  standard: Text = "radiata",
  earlier_standards: List<StandardEntry> = [],
  neighbors: List<Text> = [],
  planted: Date? = none,
}

pub data StandardEntry { until: Date, standard: Text }

pub data EventEntry {
  date: Date,
  block: Text,
  event: Text,
  stems_per_ha: Int? = none,
  height_m: Meters? = none,
}

pub fn event_entry(event: Event) -> EventEntry {
  kind = match event.action {
    :harvest => "harvest"
    :fire => "fire"
    :loss => "loss"
    :salvage => "salvage"
    :planting => "planting"
    :survey(_) => "survey"
  }

  entry = EventEntry { date: event.date, block: event.block, event: kind }
  :survey(found) = event.action else return entry
  EventEntry { ..entry, stems_per_ha: found.stems_per_ha, height_m: found.height_m }
}

pub fn EstateFile.written(self) -> Text { json.encode(self) }

pub fn EstateFile.enter(edit self, events: [Event]) { @history += events.map(event_entry) }

pub fn EstateFile.block(self, name: Str) -> edit BlockEntry {
  @blocks.first_where(block => block.name == name) else panic("the test names a block")
}

pub fn EstateFile.rename_block(edit self, name: Str, new_name: Str) {
  @block(name).name = new_name
  for edit block in @blocks {
    for edit neighbor in block.neighbors {
      if neighbor == name { neighbor = new_name }
    }
  }

  for edit event in @history {
    if event.block == name { event.block = new_name }
  }
}

// A file with the example's rules and growth, and also a standard for eucalyptus.
pub fn estate_of(blocks: [BlockEntry], history: [Event] = []) -> EstateFile {
  EstateFile {
    opening_limit_ha: 50,
    standards: Map.of_pairs([("eucalyptus", eucalyptus), ("radiata", radiata)]),
    growth: Map.of_pairs([("radiata", radiata_growth)]),
    blocks,
    history: history.map(event_entry),
  }
}

const example_bytes: [u8] = embed "../examples/los-robles.json"

pub fn example_text() -> Text { example_bytes.utf8() else panic("the example is UTF-8") }

// The example, with these at the end of its history.
pub fn example(more_events: [Event] = []) -> EstateFile {
  var file = json.decode_strict<EstateFile>(example_bytes) catch e { panic("bad example: {e}") }
  file.enter(more_events)
  file
}

// For a slip that an EstateFile can't hold. The text has to have `right` just once.
pub fn mistyped(text: Str, right: Str, wrong: Str) -> Text {
  require text.count(right) == 1

  text.replace(right, wrong)
}

pub fn example_without(field: Str) -> Text {
  var file = json.parse(example_bytes).tree()
  _ = file.remove(field) else panic("the example has that field")
  file.json()
}
