// When each block will be open, and which harvests more open ground would take over the limit.
import time { Date }
import ./land { Area, BlockId, Hectares, Land }
import ./timeline { Timeline, first_day, last_day }

// A point within a day. An event's turn is its position in the ordered history, since a harvest is
// judged before the events that follow it that day.
pub data Instant { day: Date, turn: Int }

pub Instant is Ordered

pub fn start_of(day: Date) -> Instant { Instant { day, turn: -1 } }
pub fn end_of(day: Date) -> Instant { Instant { day, turn: Int.max_value() } }

pub const for_ever = end_of(last_day)

// A block is open from `from`, and stands again at `until`. If `must_fit`, the spell starts with a
// harvest, which this forecast has to keep within the limit.
pub data Spell { from: Instant, until: Instant = for_ever, must_fit: Bool = false }

pub type Forecast {
  spells: List<List<Spell>>,  // Each block's, by its id.
  last_to_fit: Instant,       // No spell that must fit starts after this.
}

// Every block is always standing.
pub fn Forecast.new(land: Land) -> Forecast {
  Forecast { spells: List.filled(land.blocks.size, []), last_to_fit: start_of(first_day) }
}

pub fn Forecast.is_for(self, land: Land) -> Bool { @spells.size == land.blocks.size }

pub fn Forecast.add(edit self, id: BlockId, spell: Spell) {
  require 0 <= id < @spells.size

  @spells[id].push(spell)
  if spell.must_fit { @last_to_fit = max(@last_to_fit, spell.from) }
}

// If the block is open at that instant, returns the end of its spell.
fn Forecast.open_until(self, id: BlockId, at: Instant) -> Instant? {
  require 0 <= id < @spells.size

  @spells[id].first_where(spell => spell.from <= at < spell.until)?.until
}

// Some connected ground. It can't break up before `until`.
data Patch { members: List<BlockId>, area: Hectares, until: Instant }

// Walks from `start` over open ground, and stops as soon as that's over the limit, so that a large
// burn costs no more than a small one. `open_until` is none for a standing block.
fn walk(land: Land, start: BlockId, limit: Area?, open_until: fn(BlockId) -> Instant?) -> Patch {
  require 0 <= start < land.blocks.size

  var patch = Patch { members: [start], area: land.blocks[start].area, until: for_ever }
  var seen = Set.of([start]), done = 0
  while done < patch.members.size {
    for neighbor in land.neighbors[patch.members[done]] {
      if limit is some(most) and patch.area > most { return patch }
      until = open_until(neighbor) else continue
      if seen.add(neighbor) {
        patch.members.push(neighbor)
        patch.area += land.blocks[neighbor].area
        patch.until = min(patch.until, until)
      }
    }

    done += 1
  }

  patch
}

// If a harvest of the block at that instant would be over the limit, returns a later instant before
// which it still would be.
pub fn Forecast.crowded_until(self, land: Land, id: BlockId, at: Instant, limit: Area) -> Instant? {
  require @is_for(land), 0 <= id < land.blocks.size

  patch = walk(land, id, limit, other => @open_until(other, at))
  if patch.area > limit { patch.until } else { none }
}

// The last harvest that has to fit, and that wouldn't if the block were open for this spell too.
pub fn Forecast.last_spoiled(
  self,
  land: Land,
  limit: Timeline<Area>,
  id: BlockId,
  extra: Spell,
) -> Instant? {
  require @is_for(land), 0 <= id < land.blocks.size

  if @last_to_fit <= extra.from { return none }

  // No opening that the block joins can reach beyond the ground that's open at some time meanwhile.
  to = min(extra.until, @last_to_fit)
  reach = walk(land, id, none, other => {
    @spells[other].first_where(spell => spell.from <= to and extra.from < spell.until)?.until
  })

  var at_risk = List<(Instant, BlockId)>()
  for felled in reach.members {
    for spell in @spells[felled] {
      is_meanwhile = extra.from < spell.from < extra.until
      if spell.must_fit and is_meanwhile and reach.area > limit.on(spell.from.day) {
        at_risk.push((spell.from, felled))
      }
    }
  }

  at_risk.sort()
  for (at, felled) in reverse at_risk {
    if @spoils(land, id, felled, at, limit.on(at.day)) { return at }
  }

  none
}

// Says that with block `id` open too, a harvest of `felled` would be over the limit.
fn Forecast.spoils(
  self,
  land: Land,
  id: BlockId,
  felled: BlockId,
  at: Instant,
  limit: Area,
) -> Bool {
  require @is_for(land), 0 <= felled < land.blocks.size

  patch =
    walk(land, felled, limit, other => if other == id { for_ever } else { @open_until(other, at) })
  patch.area > limit
}
