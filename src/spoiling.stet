// Finds the last harvest of a forecast that one more open block, the candidate, would *spoil* by
// taking its opening over the limit.
//
// Trying every harvest is too slow, so there are three steps. Each drops only harvests that aren't
// spoiled:
// 1. `always_fits` adds up all the ground that could be in the candidate's opening at any time in a
//    period. If even that is within the limit, no harvest of the period is spoiled.
// 2. Every harvest fits without the candidate, so a spoiled one is in an opening that the candidate
//    would join, which is that of one of its neighbors. `gather_harvests` lists at least those.
// 3. `last_crowded` tries each of them exactly, latest first, unless step 1 clears it.
//
// It's proved that the harvest which is found is spoiled. That none is missed is only tested.
import ./crowding { Ground, fits, room_at }
import ./forecast { Forecast, Instant, Spell, start_of }
import ./land { Area, BlockId, Land }
import ./someday { is_before, sooner }
import ./timeline { Timeline }

// Says that the forecast has a harvest at that instant, which wouldn't fit with the candidate open.
pub spec fn is_spoiled(
  forecast: Forecast,
  land: Land,
  limit: Timeline<Area>,
  candidate: BlockId,
  at: Instant,
) -> Bool {
  any felled in 0..forecast.spells.size {
    forecast.has_harvest(felled, at)
      and not fits(forecast, land, candidate, felled, at, limit.on(at.day))
  }
}

// The last harvest that would be spoiled if the candidate were open for that spell. They all have
// to fit without it.
pub fn last_spoiled(
  forecast: Forecast,
  land: Land,
  limit: Timeline<Area>,
  candidate: BlockId,
  spell: Spell,
) -> Instant? {
  require forecast.is_for(land), 0 <= candidate < land.blocks.size

  claim if result is some(at) {
    spell.from < at
      and is_before(at, spell.until)
      and is_spoiled(forecast, land, limit, candidate, at)
  }

  last_harvest = try forecast.last_harvest
  if last_harvest <= spell.from { return none }

  search = Search { forecast, land, limit, candidate }
  to = min(spell.until else last_harvest, last_harvest)
  if search.always_fits(spell.from, to) { return none }

  var near = List<Felling>()
  for neighbor in land.neighbors[candidate] {
    search.gather_harvests(neighbor, spell.from, to, edit near)
  }

  meanwhile = near.filter(one => spell.from < one.at and is_before(one.at, spell.until))
  search.last_crowded(meanwhile.sorted())
}

type Search {
  forecast: read Forecast,
  land: read Land,
  limit: read Timeline<Area>,
  candidate: BlockId,
}
  claim @forecast.is_for(@land) and 0 <= @candidate < @land.blocks.size

data Felling { at: Instant, block: BlockId }

Felling is Ordered

spec fn are_harvests(forecast: Forecast, fellings: [Felling]) -> Bool {
  every one in fellings { forecast.has_harvest(one.block, one.at) }
}

// True means that the candidate's opening is within the limit from `from` to `to`. False settles
// nothing, since the ground that it adds up may never all be open at once.
fn Search.always_fits(self, from: Instant, to: Instant) -> Bool {
  ground = Ground { from, to, candidate: @candidate }
  ground.is_within(@forecast, @land, @limit.least(from.day, to.day))
}

// Adds to `found` every harvest from `from` to `to` that's in the opening of `start` at its time.
// It may add other harvests too, and some twice.
fn Search.gather_harvests(
  self,
  start: BlockId,
  from: Instant,
  to: Instant,
  edit found: List<Felling>,
) {
  require 0 <= start < @land.blocks.size

  claim if are_harvests(@forecast, old found) { are_harvests(@forecast, found) }

  // This ends because each round resumes later than the last, and only where a spell starts or
  // ends, or the limit changes.
  var resume_at = from
  while resume_at <= to {
    resume_at = @follow_opening(start, resume_at, to, edit found) else return
  }
}

// A block that would be part of an opening from `from`, and would stand again at `until`.
data Joining { from: Instant, until: Instant?, block: BlockId }

spec fn Joining.is_since(self, start: Instant) -> Bool {
  start <= @from and is_before(start, @until)
}

fn joins_sooner(a: Joining, b: Joining) -> Bool { a.from < b.from }

// The block's next time of being open, from that instant on.
fn Search.joining(self, block: BlockId, from: Instant) -> Joining? {
  require 0 <= block < @land.blocks.size

  spell = try @forecast.spells[block].first_where(one => is_before(from, one.until))
  Joining { from: max(from, spell.from), until: spell.until, block }
}

// It has to hold twice the limit, and a limit may be as large as Hectares can be.
type WideSquareMeters = i128

// One round of `gather_harvests`. It takes each block at the earliest that it could join the
// opening of `start`, and adds all that block's harvests from then on. So when it reaches an
// instant, it has every harvest that was in the opening before that.
//
// The ground that's open at one time or another can span the estate, so a round stops once it has
// taken twice the limit, and returns the instant to resume at. Stopping at the limit itself would
// cost a round for each block of a full opening.
fn Search.follow_opening(
  self,
  start: BlockId,
  from: Instant,
  to: Instant,
  edit found: List<Felling>,
) -> Instant? {
  require 0 <= start < @land.blocks.size

  claim if are_harvests(@forecast, old found) { are_harvests(@forecast, found) }
  claim is_before(from, result)

  var edge = Heap<Joining>(), seen = Set.of([start])
  var taken: WideSquareMeters = 0, whole_until: Instant? = none
  edge.push(@joining(start, from) else return none, joins_sooner)
  while edge.pop(joins_sooner) is some(next) and next.from <= to {
    invariant every one in edge.items() {
      0 <= one.block < @land.blocks.size and one.is_since(from)
    }

    invariant is_before(from, whole_until)

    (now, block) = (next.from, next.block)
    for spell in @forecast.spells[block] {
      if spell.must_fit and spell.from >= now { found.push(Felling { at: spell.from, block }) }
    }

    taken += @land.blocks[block].area.units
    whole_until = sooner(whole_until, next.until)
    if taken > 2 * WideSquareMeters(@limit.on(now.day).units) {
      // Some of these blocks stand again by now, so start afresh without them.
      if not is_before(now, whole_until) { return now }

      // They're one opening, and it's over the limit. Every harvest fits, so none is in it until it
      // breaks up or the limit changes.
      return sooner(whole_until, @limit.next_change(now.day).map(start_of))
    }

    for neighbor in @land.neighbors[block] {
      if seen.add(neighbor) and @joining(neighbor, now) is some(one) {
        edge.push(one, joins_sooner)
      }
    }
  }

  none
}

// The last of these harvests, which are in order, that would be over the limit. It halves the list,
// since one walk can often clear many of them.
fn Search.last_crowded(self, harvests: [Felling]) -> Instant? {
  proved require are_harvests(@forecast, harvests)

  claim if result is some(at) {
    is_spoiled(@forecast, @land, @limit, @candidate, at) and any one in harvests { one.at == at }
  }

  (first, last) = (try harvests.first(), try harvests.last())
  if first == last {
    room = room_at(@forecast, @land, @candidate, last.block, last.at, @limit.on(last.at.day))
    return if room is :enough { none } else { last.at }
  }

  if @always_fits(first.at, last.at) { return none }
  half = harvests.size / 2
  @last_crowded(harvests[half..]) else @last_crowded(harvests[..half])
}
