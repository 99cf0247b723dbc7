// Whether a harvest would be over the limit, by a forecast. Throughout, `candidate` is the block
// that's being placed, which counts as open whatever the forecast says.
import ./forecast { Forecast, Instant, Spell }
import ./land { Area, BlockId, Hectares, Land, areas_add_up, square_meters }
import ./openings { touches }
import ./regrowth { Cover, Duty }
import ./someday { is_before, is_no_later, sooner }
import ./timeline { first_day, last_day }

// Each block's cover at that instant. Only being open matters.
spec fn covers_at(forecast: Forecast, candidate: BlockId, at: Instant) -> [Cover] {
  open = Cover.open(Duty { cleared_on: first_day, replant_by: last_day, stage: :bare })
  range_list(0, forecast.spells.size).map(id => if id == candidate or forecast.is_open_at(id, at) {
    open
  } else {
    Cover.standing(none)
  })
}

// Says that a harvest of `felled` at that instant would be within the limit.
pub spec fn fits(
  forecast: Forecast,
  land: Land,
  candidate: BlockId,
  felled: BlockId,
  at: Instant,
  limit: Area,
) -> Bool {
  openings.fits(land, covers_at(forecast, candidate, at), felled, limit)
}

// Whether a harvest has room at some day or instant. If not, it has none before `until` either,
// though it may still have none then.
pub type Room<T: Plain> = enough | lacking(until: T?)

// The room for a harvest of `felled`, which may be the candidate itself.
pub fn room_at(
  forecast: Forecast,
  land: Land,
  candidate: BlockId,
  felled: BlockId,
  at: Instant,
  limit: Area,
) -> Room<Instant> {
  require forecast.is_for(land), 0 <= felled < land.blocks.size

  claim if result is :lacking(until) {
    is_before(at, until) and every later: Instant {
      if at <= later and is_before(later, until) {
        not fits(forecast, land, candidate, felled, later, limit)
      }
    }
  }

  patch = walk(forecast, land, felled, Ground { from: at, to: at, candidate }, limit)
  if patch.area > limit { :lacking(patch.until) } else { :enough }
}

// The candidate, and the blocks that are open at some instant from `from` to `to`.
pub data Ground { from: Instant, to: Instant, candidate: BlockId }

// Says that all of this ground that's connected to the candidate is within the limit.
pub fn Ground.is_within(self, forecast: Forecast, land: Land, limit: Area) -> Bool {
  require forecast.is_for(land), 0 <= @candidate < land.blocks.size

  walk(forecast, land, @candidate, self, limit).area <= limit
}

// The spell that makes the block part of this ground, if it is.
fn Ground.spell_of(self, forecast: Forecast, id: BlockId) -> Spell? {
  require 0 <= id < forecast.spells.size

  claim if result is some(spell) {
    is_before(@from, spell.until) and @stays_open(forecast, id, spell.until)
  }

  if id == @candidate { return Spell { from: @from } }
  forecast.spells[id].first_where(spell => spell.from <= @to and is_before(@from, spell.until))
}

spec fn Ground.stays_open(self, forecast: Forecast, id: BlockId, until: Instant?) -> Bool {
  id == @candidate
    or (0 <= id < forecast.spells.size and any spell in forecast.spells[id] {
      spell.from <= @to and is_no_later(until, spell.until)
    })
}

// Some connected ground. It can't break up before `until`.
data Patch { members: List<BlockId>, area: Hectares, until: Instant? }

spec fn Patch.spreads_from(self, land: Land, start: BlockId) -> Bool {
  @members.size > 0
    and @members[0] == start
    and @members.all_distinct(id => id)
    and (every id in @members { 0 <= id < land.blocks.size })
    and @area.units == square_meters(land, @members)
    and every at in 1..@members.size {
      any earlier in 0..at { touches(land, @members[earlier], @members[at]) }
    }
}

spec fn Patch.stays_whole(self, forecast: Forecast, ground: Ground) -> Bool {
  is_before(ground.from, @until)
    and every at in 1..@members.size { ground.stays_open(forecast, @members[at], @until) }
}

// Walks from `start` over the ground, and stops as soon as that's over the limit, so that a large
// burn costs no more than a small one.
fn walk(forecast: Forecast, land: Land, start: BlockId, ground: Ground, limit: Area) -> Patch {
  require forecast.is_for(land), 0 <= start < land.blocks.size

  claim result.spreads_from(land, start) and result.stays_whole(forecast, ground)

  var patch = Patch { members: [start], area: land.blocks[start].area, until: none }
  var seen = Set.of([start]), done = 0
  while done < patch.members.size {
    invariant every id: BlockId { seen.has(id) == patch.members.has(id) }
    invariant patch.spreads_from(land, start) and patch.stays_whole(forecast, ground)

    current = patch.members[done]
    for neighbor in land.neighbors[current] {
      invariant done < patch.members.size and patch.members[done] == current
      invariant every id: BlockId { seen.has(id) == patch.members.has(id) }
      invariant patch.spreads_from(land, start) and patch.stays_whole(forecast, ground)

      if patch.area > limit { return patch }
      spell = ground.spell_of(forecast, neighbor) else continue
      if seen.add(neighbor) {
        proof areas_add_up(land, patch.members + [neighbor])
        patch.members.push(neighbor)
        patch.area += land.blocks[neighbor].area
        patch.until = sooner(patch.until, spell.until)
      }
    }

    done += 1
  }

  patch
}
