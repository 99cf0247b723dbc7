// When each block will be open, and which harvests more open ground would take over the limit.
import time { Date }
import ./land { Area, BlockId, Hectares, Land, areas_add_up, square_meters }
import ./openings { fits, is_patch, touches }
import ./regrowth { Cover, Duty }
import ./timeline { Timeline, first_day, last_day }

// A point within a day. An event's turn is its position in the ordered history, since a harvest is
// judged before the events that follow it that day.
pub data Instant { day: Date, turn: Int }

pub Instant is Ordered

pub fn start_of(day: Date) -> Instant { Instant { day, turn: -1 } }
pub fn end_of(day: Date) -> Instant { Instant { day, turn: Int.max_value() } }

pub const for_ever = end_of(last_day)

// A block is open from `from`, and stands again at `until`. If `must_fit`, the spell starts with a
// harvest, which this forecast has to keep within the limit.
pub data Spell { from: Instant, until: Instant = for_ever, must_fit: Bool = false }

pub type Forecast {
  spells: List<List<Spell>>,  // Each block's, by its id, in the order that they start.
  last_to_fit: Instant,       // No spell that must fit starts after this.
}

// Every block is always standing.
pub fn Forecast.new(land: Land) -> Forecast {
  Forecast { spells: List.filled(land.blocks.size, []), last_to_fit: start_of(first_day) }
}

pub fn Forecast.is_for(self, land: Land) -> Bool { @spells.size == land.blocks.size }

pub fn Forecast.add(edit self, id: BlockId, spell: Spell) {
  require 0 <= id < @spells.size

  @spells[id].insert(@spells[id].partition_point(other => other.from <= spell.from), spell)
  if spell.must_fit { @last_to_fit = max(@last_to_fit, spell.from) }
}

spec fn Forecast.is_open_at(self, id: BlockId, at: Instant) -> Bool {
  0 <= id < @spells.size and any spell in @spells[id] { spell.from <= at < spell.until }
}

spec fn Forecast.must_fit(self, id: BlockId, at: Instant) -> Bool {
  0 <= id < @spells.size and any spell in @spells[id] { spell.must_fit and spell.from == at }
}

// Each block's cover at that instant, had `extra` been felled too. Only being open matters.
spec fn Forecast.covers_at(self, at: Instant, extra: BlockId) -> [Cover] {
  open = Cover.open(Duty { cleared_on: first_day, replant_by: last_day, stage: :bare })
  range_list(0, @spells.size)
    .map(id => if id == extra or @is_open_at(id, at) { open } else { Cover.standing(none) })
}

// Says that a harvest of the block at that instant would be within the limit.
pub spec fn Forecast.fits(self, land: Land, id: BlockId, at: Instant, limit: Area) -> Bool {
  fits(land, @covers_at(at, id), id, limit)
}

// Says that a harvest has to fit at that instant, and wouldn't with `extra` open too.
pub spec fn Forecast.is_spoiled(
  self,
  land: Land,
  limit: Timeline<Area>,
  extra: BlockId,
  at: Instant,
) -> Bool {
  any felled in 0..@spells.size {
    @must_fit(felled, at) and not fits(land, @covers_at(at, extra), felled, limit.on(at.day))
  }
}

// The ground that's open at some instant from `from` to `to`, along with the block `extra`.
data Ground { from: Instant, to: Instant, extra: BlockId }

// If the block is part of that ground, returns when it stands again.
fn Forecast.open_until(self, id: BlockId, ground: Ground) -> Instant? {
  require 0 <= id < @spells.size

  claim if result is some(until) {
    (until > ground.from or until == for_ever) and @stays_open(id, ground, until)
  }

  if id == ground.extra { return for_ever }
  @spells[id].first_where(spell => spell.from <= ground.to and ground.from < spell.until)?.until
}

spec fn Forecast.stays_open(self, id: BlockId, ground: Ground, until: Instant) -> Bool {
  id == ground.extra
    or (0 <= id < @spells.size
      and any spell in @spells[id] { spell.from <= ground.to and until <= spell.until })
}

// Some connected ground. It can't break up before `until`.
data Patch { members: List<BlockId>, area: Hectares, until: Instant }

spec fn Patch.spreads_from(self, land: Land, start: BlockId) -> Bool {
  @members.size > 0
    and @members[0] == start
    and @members.all_distinct(id => id)
    and (every id in @members { 0 <= id < land.blocks.size })
    and @area.units == square_meters(land, @members)
    and every at in 1..@members.size {
      any earlier in 0..at { touches(land, @members[earlier], @members[at]) }
    }
}

spec fn Forecast.keeps_open(self, patch: Patch, ground: Ground) -> Bool {
  (patch.until > ground.from or patch.until == for_ever)
    and every at in 1..patch.members.size { @stays_open(patch.members[at], ground, patch.until) }
}

// Walks from `start` over the ground, and stops as soon as that's over the limit, so that a large
// burn costs no more than a small one.
fn Forecast.walk(self, land: Land, start: BlockId, ground: Ground, limit: Area) -> Patch {
  require @is_for(land), 0 <= start < land.blocks.size

  claim result.spreads_from(land, start) and @keeps_open(result, ground)

  var patch = Patch { members: [start], area: land.blocks[start].area, until: for_ever }
  var seen = Set.of([start]), done = 0
  while done < patch.members.size {
    invariant every id: BlockId { seen.has(id) == patch.members.has(id) }
    invariant patch.spreads_from(land, start) and @keeps_open(patch, ground)

    current = patch.members[done]
    for neighbor in land.neighbors[current] {
      invariant done < patch.members.size and patch.members[done] == current
      invariant every id: BlockId { seen.has(id) == patch.members.has(id) }
      invariant patch.spreads_from(land, start) and @keeps_open(patch, ground)

      if patch.area > limit { return patch }
      until = @open_until(neighbor, ground) else continue
      if seen.add(neighbor) {
        proof areas_add_up(land, patch.members + [neighbor])
        patch.members.push(neighbor)
        patch.area += land.blocks[neighbor].area
        patch.until = min(patch.until, until)
      }
    }

    done += 1
  }

  patch
}

// If a harvest of `felled` at that instant would be over the limit, with `extra` open too, returns
// a later instant before which it still would be.
fn Forecast.over_until(
  self,
  land: Land,
  felled: BlockId,
  extra: BlockId,
  at: Instant,
  limit: Area,
) -> Instant? {
  require @is_for(land), 0 <= felled < land.blocks.size

  claim if result is some(until) {
    (until > at or until == for_ever) and every later: Instant {
      if at <= later < until { not fits(land, @covers_at(later, extra), felled, limit) }
    }
  }

  patch = @walk(land, felled, Ground { from: at, to: at, extra }, limit)
  if patch.area > limit { patch.until } else { none }
}

// If a harvest of the block at that instant would be over the limit, returns a later instant before
// which it still would be.
pub fn Forecast.crowded_until(self, land: Land, id: BlockId, at: Instant, limit: Area) -> Instant? {
  require @is_for(land), 0 <= id < land.blocks.size

  claim if result is some(until) {
    (until > at or until == for_ever) and every later: Instant {
      if at <= later < until { not @fits(land, id, later, limit) }
    }
  }

  @over_until(land, id, id, at, limit)
}

// The last harvest that has to fit, and that wouldn't if the block were open for this spell too.
// They all have to fit without it.
pub fn Forecast.last_spoiled(
  self,
  land: Land,
  limit: Timeline<Area>,
  id: BlockId,
  extra: Spell,
) -> Instant? {
  require @is_for(land), 0 <= id < land.blocks.size

  claim if result is some(at) {
    extra.from < at < extra.until and @is_spoiled(land, limit, id, at)
  }

  if @last_to_fit <= extra.from { return none }
  meanwhile = Ground { from: extra.from, to: min(extra.until, @last_to_fit), extra: id }
  if @always_fits(land, limit, meanwhile) { return none }

  // The block can only spoil a harvest whose opening holds one of its neighbors.
  var near = List<Felling>()
  for neighbor in land.neighbors[id] {
    invariant @must_all_fit(near)

    var from = meanwhile.from
    while from <= meanwhile.to and from.day < last_day {
      from = @follow_opening(land, limit, neighbor, from, meanwhile.to, edit near)
    }
  }

  @last_over(land, limit, id, near.filter(one => extra.from < one.at < extra.until).sorted())
}

data Felling { at: Instant, block: BlockId }

Felling is Ordered

spec fn Forecast.must_all_fit(self, harvests: [Felling]) -> Bool {
  every one in harvests { @must_fit(one.block, one.at) }
}

// Says that all of the ground that's connected to its extra block is within every limit of its
// time.
fn Forecast.always_fits(self, land: Land, limit: Timeline<Area>, ground: Ground) -> Bool {
  require @is_for(land), 0 <= ground.extra < land.blocks.size

  least = limit.least(ground.from.day, ground.to.day)
  @walk(land, ground.extra, ground, least).area <= least
}

// A block that would be part of an opening from `from`, and would stand again at `until`.
data Joining { from: Instant, until: Instant, block: BlockId }

fn is_sooner(a: Joining, b: Joining) -> Bool { a.from < b.from }

// The block's next time of being open, from that instant on.
fn Forecast.joining(self, block: BlockId, from: Instant) -> Joining? {
  require 0 <= block < @spells.size

  spell = try @spells[block].first_where(one => from < one.until)
  Joining { from: max(from, spell.from), until: spell.until, block }
}

// Follows the opening of `start` through time, taking blocks in the order that they join it, and
// adds the harvests that may be in it to `found`. Returns the instant to carry on from.
//
// The ground that's open at one time or another can span the estate, so this mustn't walk it all.
// It needn't, since an opening holds no harvest that has to fit for as long as it's over the limit.
fn Forecast.follow_opening(
  self,
  land: Land,
  limit: Timeline<Area>,
  start: BlockId,
  from: Instant,
  to: Instant,
  edit found: List<Felling>,
) -> Instant {
  require @is_for(land), 0 <= start < land.blocks.size

  claim if @must_all_fit(old found) { @must_all_fit(found) }

  var edge = Heap<Joining>(), seen = Set.of([start]), whole_until = for_ever, area: i128 = 0
  edge.push(@joining(start, from) else return for_ever, is_sooner)
  while edge.pop(is_sooner) is some(next) and next.from <= to {
    invariant every one in edge.items() { 0 <= one.block < @spells.size }

    (now, block) = (next.from, next.block)
    for spell in @spells[block] {
      if spell.must_fit and spell.from >= now { found.push(Felling { at: spell.from, block }) }
    }

    // The area includes any blocks that stand again by now, and then the next call starts afresh
    // without them. Going on to twice the limit saves doing that for each block of a full opening.
    area += land.blocks[block].area.units
    whole_until = min(whole_until, next.until)
    if area > 2 * i128(limit.on(now.day).units) {
      over_until = min(whole_until, start_of(limit.next_change(now.day)))
      return max(now, over_until)
    }

    for neighbor in land.neighbors[block] {
      invariant every one in edge.items() { 0 <= one.block < @spells.size }

      if seen.add(neighbor) and @joining(neighbor, now) is some(one) { edge.push(one, is_sooner) }
    }
  }

  for_ever
}

// The last of these harvests, which are in order, that would be over the limit with `extra` open
// too. It halves the list, since one walk can often clear many of them.
fn Forecast.last_over(
  self,
  land: Land,
  limit: Timeline<Area>,
  extra: BlockId,
  harvests: [Felling],
) -> Instant? {
  require @is_for(land), 0 <= extra < land.blocks.size
  proved require @must_all_fit(harvests), every one in harvests { one.at < for_ever }

  claim if result is some(at) {
    @is_spoiled(land, limit, extra, at) and any one in harvests { one.at == at }
  }

  (first, last) = (try harvests.first(), try harvests.last())
  if first == last {
    is_over = @over_until(land, last.block, extra, last.at, limit.on(last.at.day)) is not none
    return if is_over { last.at } else { none }
  }

  if @always_fits(land, limit, Ground { from: first.at, to: last.at, extra }) { return none }
  half = harvests.size / 2
  @last_over(land, limit, extra, harvests[half..])
    else @last_over(land, limit, extra, harvests[..half])
}
