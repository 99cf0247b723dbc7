// Reads the forester's file, of which examples/los-robles.json is a sample.
import json { Json }
import time { Date }
import ./estate { Event }
import ./land { Area, Land, Listing }
import ./regrowth { Action, Meters, Standard, StemsPerHectare, Survey }
import ./timeline { RepeatedUntil, Timeline }

pub data Records { land: Land, limit: Timeline<Area>, history: List<Event> }

pub data UnknownStandard { block: Text, standard: Text }

UnknownStandard is Shown {
  fn text(self) -> Text { "block {@block} has an unknown standard, {@standard}" }
}

// No field has a default, since a forgotten history or border would hide open ground.
data File {
  opening_limit_ha: Area,
  standards: Map<Text, Standard>,
  blocks: List<BlockEntry>,
  history: List<EventEntry>,
}

File is Json

type Name = Text where not it.is_blank(), "can't be blank"
data BlockEntry { name: Name, area_ha: Area, standard: Text, neighbors: List<Text> }

type EventEntry =
  | harvest(Dated)
  | fire(Dated)
  | loss(Dated)
  | salvage(Dated)
  | planting(Dated)
  | survey(SurveyEntry)

EventEntry is Json { tag = :member("event") }

data Dated { date: Date, block: Text }
data SurveyEntry { date: Date, block: Text, stems_per_ha: StemsPerHectare, height_m: Meters }

spec fn EventEntry.describes(self, event: Event) -> Bool {
  dated = Dated { date: event.date, block: event.block }
  match event.action {
    :harvest => self == :harvest(dated)
    :fire => self == :fire(dated)
    :loss => self == :loss(dated)
    :salvage => self == :salvage(dated)
    :planting => self == :planting(dated)
    :survey(Survey { stems_per_ha, height_m }) =>
      self == :survey(SurveyEntry { date: event.date, block: event.block, stems_per_ha, height_m })
  }
}

spec fn File.describes(self, records: Records) -> Bool {
  (every day: Date { records.limit.on(day) == @opening_limit_ha })
    and records.history.size == @history.size
    and (every at, entry in @history { entry.describes(records.history[at]) })
    and records.land.blocks.size == @blocks.size
    and every id, entry in @blocks {
      block = records.land.blocks[id]
      block.name == entry.name
        and block.area == entry.area_ha
        and (every day: Date { @standards.get(entry.standard) == block.standard.on(day) })
        and every name in entry.neighbors {
          records.land.find(name) is some(other) and records.land.neighbors[id].has(other)
        }
    }
}

pub fn read(source: [u8]) -> Records
    fails json.Error | UnknownStandard | RepeatedUntil | land.Problem {
  // No block, border or event is lost or changed on its way to the library.
  claim if succeeds {
    any json.decode_strict<File>(_, _, _) returned decoded { decoded.describes(result) }
  }

  file = json.decode_strict<File>(source)
  listings = file.blocks.map(block => block.to_listing(file.standards))
  history = file.history.map(entry => entry.to_event())
  Records { land: Land(listings), limit: Timeline(file.opening_limit_ha), history }
}

fn BlockEntry.to_listing(self, standards: Map<Text, Standard>) -> Listing {
  standard = standards.get(@standard)
    else fail UnknownStandard { block: @name, standard: @standard }
  Listing { name: @name, area: @area_ha, standard: Timeline(standard), neighbors: @neighbors }
}

fn EventEntry.to_event(self) -> Event {
  match self {
    :harvest(dated) => dated.to_event(:harvest)
    :fire(dated) => dated.to_event(:fire)
    :loss(dated) => dated.to_event(:loss)
    :salvage(dated) => dated.to_event(:salvage)
    :planting(dated) => dated.to_event(:planting)
    :survey(SurveyEntry { date, block, stems_per_ha, height_m }) => Event {
      date,
      block,
      action: :survey(Survey { stems_per_ha, height_m }),
    }
  }
}

fn Dated.to_event(self, action: Action) -> Event { Event { date: @date, block: @block, action } }
