// Reads the forester's file, of which examples/los-robles.json is a sample.
import json { Json }
import time { Date }
import ./estate { Event }
import ./growth { Crop, Growth }
import ./land { Area, Block, Land, Listing }
import ./regrowth { Action, Meters, Standard, StemsPerHectare, Survey }
import ./standard_choice { Editions, StandardChoice }
import ./timeline { Period, Timeline, is_in_force }

pub data Records {
  land: Land,
  limit: Timeline<Area>,
  history: List<Event>,
  growth: Map<Text, Growth>,  // By standard.
  origins: List<Origin>,      // Each block's, by its id.
}

// What a block's entry says of its trees. `standard` names its own, which gives their growth.
pub data Origin { block: Text, standard: Text, planted: Date? }

pub data MissingGrowth { standard: Text }

MissingGrowth is Shown {
  fn text(self) -> Text {
    "a plan needs the file to give growth for the standard {@standard}"
  }
}

// Each block's crop, by its id. Only a plan asks, so other commands take a file with no growth.
pub fn Records.crops(self) -> List<Crop> fails MissingGrowth {
  claim succeeds == every origin in @origins { @growth.has(origin.standard) }
  claim if succeeds {
    result.size == @origins.size and every id, origin in @origins {
      @growth.get(origin.standard) == result[id].growth and result[id].planted == origin.planted
    }
  }

  @origins.map(origin => Crop {
    growth: @growth.get(origin.standard) else fail MissingGrowth { standard: origin.standard },
    planted: origin.planted,
  })
}

pub type UnknownStandard =
  | of_block(block: Text, standard: Text)
  | of_earlier_rules(until: Date, standard: Text)
  | of_growth(standard: Text)

UnknownStandard is Shown {
  fn text(self) -> Text {
    match self {
      :of_block(block, standard) => "block {block} has an unknown standard, {standard}"
      :of_earlier_rules(until, standard) =>
        "the rules until {until} have a standard that the top of the file lacks, {standard}"
      :of_growth(standard) => "growth is given for an unknown standard, {standard}"
    }
  }
}

pub data RepeatedRules { until: Date }

RepeatedRules is Shown {
  fn text(self) -> Text { "two sets of earlier rules apply until {@until}" }
}

// The history and the borders have no default, since forgetting one would hide open ground.
data File {
  opening_limit_ha: Area,
  standards: Map<Text, Standard>,
  earlier_rules: List<RulesEntry> = [],
  growth: Map<Text, Growth> = Map(),
  blocks: List<BlockEntry>,
  history: List<EventEntry>,
}

File is Json

data RulesEntry { until: Date, opening_limit_ha: Area, standards: Map<Text, Standard> }

type Name = Text where not it.is_blank(), "can't be blank"

data BlockEntry {
  name: Name,
  area_ha: Area,
  standard: Text,
  earlier_standards: List<StandardEntry> = [],
  neighbors: List<Text>,
  planted: Date?,
}

data StandardEntry { until: Date, standard: Text }

type EventEntry =
  | harvest(Dated)
  | fire(Dated)
  | loss(Dated)
  | salvage(Dated)
  | planting(Dated)
  | survey(SurveyEntry)

EventEntry is Json { tag = :member("event") }

data Dated { date: Date, block: Text }
data SurveyEntry { date: Date, block: Text, stems_per_ha: StemsPerHectare, height_m: Meters }

spec fn EventEntry.describes(self, event: Event) -> Bool {
  dated = Dated { date: event.date, block: event.block }
  match event.action {
    :harvest => self == :harvest(dated)
    :fire => self == :fire(dated)
    :loss => self == :loss(dated)
    :salvage => self == :salvage(dated)
    :planting => self == :planting(dated)
    :survey(Survey { stems_per_ha, height_m }) =>
      self == :survey(SurveyEntry { date: event.date, block: event.block, stems_per_ha, height_m })
  }
}

spec fn limit_periods(entries: [RulesEntry]) -> [Period<Area>] {
  entries.map(entry => Period { until: entry.until, rule: entry.opening_limit_ha })
}

// An entry that leaves the standard out ends no period of it, so its days fall to the next rules.
spec fn standard_periods(entries: [RulesEntry], name: Text) -> [Period<Standard>] {
  entries.filter_map(entry => entry.standards.get(name)
    .map(rule => Period { until: entry.until, rule }))
}

spec fn BlockEntry.standard_on(self, day: Date) -> Text {
  unexpired = @earlier_standards.filter(entry => entry.until >= day)
  unexpired.min_by(entry => entry.until)?.standard else @standard
}

// Says that the block has the standard which its entry gives for that day, with that day's figures.
spec fn File.gives_standard(self, entry: BlockEntry, block: Block, day: Date) -> Bool {
  name = entry.standard_on(day)
  @standards.get(name) is some(latest)
    and is_in_force(block.standard_on(day), day, latest, standard_periods(@earlier_rules, name))
}

spec fn File.describes(self, records: Records) -> Bool {
  @earlier_rules.all_distinct(entry => entry.until)
    and records.limit.follows(@opening_limit_ha, limit_periods(@earlier_rules))
    and records.history.size == @history.size
    and (every at, entry in @history { entry.describes(records.history[at]) })
    and identical(records.growth, @growth)
    and (every name, _ in @growth { @standards.has(name) })
    and records.land.blocks.size == @blocks.size
    and records.origins.size == @blocks.size
    and every id, entry in @blocks {
      block = records.land.blocks[id]
      block.name == entry.name
        and block.area == entry.area_ha
        and records.origins[id]
          == Origin { block: entry.name, standard: entry.standard, planted: entry.planted }
        and @standards.has(entry.standard)
        and (every earlier in entry.earlier_standards { @standards.has(earlier.standard) })
        and entry.earlier_standards.all_distinct(earlier => earlier.until)
        and (every day: Date { @gives_standard(entry, block, day) })
        and every name in entry.neighbors {
          records.land.find(name) is some(other) and records.land.neighbors[id].has(other)
        }
    }
}

pub fn read(source: [u8]) -> Records
    fails json.Error | UnknownStandard | RepeatedRules | land.Problem {
  // No rule, block, border or event is lost or changed on its way to the library.
  claim if succeeds {
    any json.decode_strict<File>(_, _, _) returned decoded { decoded.describes(result) }
  }

  file = json.decode_strict<File>(source)
  limit = file.limit_timeline()
  standards = file.editions_by_name()
  listings = file.blocks.map(block => block.to_listing(standards))
  history = file.history.map(entry => entry.to_event())
  origins = file.blocks.map(entry => Origin {
    block: entry.name,
    standard: entry.standard,
    planted: entry.planted,
  })

  for name, _ in file.growth {
    if not file.standards.has(name) { fail UnknownStandard.of_growth(name) }
  }

  // This is the file's last use, so its memory is free before the land is built.
  growth = copy file.growth
  map = Land(listings)

  prove every id, entry in file.blocks {
    every day: Date { file.gives_standard(entry, map.blocks[id], day) }
  }

  Records { land: map, limit, history, growth, origins }
}

fn rules_timeline<T: Copy + Owned>(latest: T, earlier: [Period<T>]) -> Timeline<T>
    fails RepeatedRules {
  Timeline(latest, earlier) catch repeated { fail RepeatedRules { until: repeated.until } }
}

fn File.limit_timeline(self) -> Timeline<Area> {
  claim succeeds == @earlier_rules.all_distinct(entry => entry.until)
  claim if succeeds {
    result.follows(@opening_limit_ha, limit_periods(@earlier_rules))
  }

  earlier = @earlier_rules.map(entry => Period { until: entry.until, rule: entry.opening_limit_ha })
  rules_timeline(@opening_limit_ha, earlier)
}

fn File.editions_by_name(self) -> Map<Text, Editions> {
  claim if succeeds {
    every name, standard in result {
      @standards.get(name) is some(latest)
        and standard.follows(latest, standard_periods(@earlier_rules, name))
    }
  }

  var earlier = Map<Text, List<Period<Standard>>>()
  for at, entry in @earlier_rules {
    invariant every name: Text {
      (earlier.get(name) else []) == standard_periods(@earlier_rules[..at], name)
    }

    for name, rule in entry.standards {
      invariant every other: Text {
        done = if _rest.has(other) { at } else { at + 1 }
        (earlier.get(other) else []) == standard_periods(@earlier_rules[..done], other)
      }

      if not @standards.has(name) { fail UnknownStandard.of_earlier_rules(entry.until, name) }
      earlier.get_or_insert(name, []).push(Period { until: entry.until, rule })
    }
  }

  var editions = Map<Text, Editions>()
  for name, latest in @standards {
    editions[name] = rules_timeline(latest, earlier.get(name) else [])
  }

  editions
}

fn BlockEntry.to_listing(self, standards: Map<Text, Editions>) -> Listing {
  claim if succeeds {
    (result.name, result.area, result.neighbors) == (@name, @area_ha, @neighbors)
      and standards.has(@standard)
      and every earlier in @earlier_standards { standards.has(earlier.standard) }
  }

  claim if succeeds and result.standard.earlier.all_distinct(period => period.until) {
    @earlier_standards.all_distinct(earlier => earlier.until) and every day: Date {
      standards.get(@standard_on(day)) is some(named)
        and identical(named, result.standard.chosen_on(day))
    }
  }

  own = standards.get(@standard) else fail UnknownStandard.of_block(@name, @standard)
  periods = @earlier_standards.map(entry => Period {
    until: entry.until,
    rule: standards.get(entry.standard) else fail UnknownStandard.of_block(@name, entry.standard),
  })

  Listing {
    name: @name,
    area: @area_ha,
    standard: StandardChoice(own, periods),
    neighbors: @neighbors,
  }
}

fn EventEntry.to_event(self) -> Event {
  match self {
    :harvest(dated) => dated.to_event(:harvest)
    :fire(dated) => dated.to_event(:fire)
    :loss(dated) => dated.to_event(:loss)
    :salvage(dated) => dated.to_event(:salvage)
    :planting(dated) => dated.to_event(:planting)
    :survey(SurveyEntry { date, block, stems_per_ha, height_m }) => Event {
      date,
      block,
      action: :survey(Survey { stems_per_ha, height_m }),
    }
  }
}

fn Dated.to_event(self, action: Action) -> Event { Event { date: @date, block: @block, action } }
