// When each block will be open.
import time { Date }
import ./land { BlockId, Land }
import ./someday { is_before }

// A point within a day. An event's turn is its position in the ordered history, since a harvest is
// judged before the events that follow it that day.
pub data Instant { day: Date, turn: Int }

pub Instant is Ordered

pub fn start_of(day: Date) -> Instant { Instant { day, turn: -1 } }
pub fn end_of(day: Date) -> Instant { Instant { day, turn: Int.max_value() } }

// A block is open from `from`, and stands again at `until`, if ever. If `must_fit`, the spell
// starts with a harvest that has to stay within the limit. Only those are called the forecast's
// harvests.
pub data Spell { from: Instant, until: Instant? = none, must_fit: Bool = false }

pub type Forecast {
  pub readonly spells: List<List<Spell>>,  // Each block's, by its id, in the order that they start.
  pub readonly last_harvest: Instant?,
}

// Every block is always standing.
pub fn Forecast.new(land: Land) -> Forecast {
  Forecast { spells: List.filled(land.blocks.size, []), last_harvest: none }
}

pub fn Forecast.is_for(self, land: Land) -> Bool { @spells.size == land.blocks.size }

pub fn Forecast.add(edit self, id: BlockId, spell: Spell) {
  require 0 <= id < @spells.size

  @spells[id].insert(@spells[id].partition_point(other => other.from <= spell.from), spell)
  if spell.must_fit {
    @last_harvest = max(spell.from, @last_harvest else spell.from)
  }
}

pub spec fn Forecast.is_open_at(self, id: BlockId, at: Instant) -> Bool {
  0 <= id < @spells.size
    and any spell in @spells[id] { spell.from <= at and is_before(at, spell.until) }
}

pub spec fn Forecast.has_harvest(self, id: BlockId, at: Instant) -> Bool {
  0 <= id < @spells.size and any spell in @spells[id] { spell.must_fit and spell.from == at }
}
