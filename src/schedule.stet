// Places harvests one at a time, each on the earliest day that those before it have left.
//
// No harvest can be entered on the calendar's last day, so here that day stands for never.
import time { Date }
import ./estate { Event, RefusedEvent }
import ./forecast { Forecast, Instant, Spell, end_of, for_ever, start_of }
import ./growth { Crop, Stand }
import ./land { Area, BlockId, Land }
import ./timeline { Timeline, last_day }
import ./yearly_cut { YearlyCut, new_year_after }

pub type Schedule {
  pub readonly land: Land,
  pub readonly limit: Timeline<Area>,
  pub readonly today: Date,
  pub readonly stands: List<Stand>,  // Each block's, by its id, as the whole history leaves it.
  expected: Forecast,                // The placed harvests have to fit in this one,
  without_regrowth: Forecast,        // and the history's in this one.
  cut: YearlyCut,
}
  claim @stands.size == @land.blocks.size
  claim @expected.is_for(@land) and @without_regrowth.is_for(@land)

// Why a harvest isn't on the day before.
pub type Reason = trees | room | yearly_cut | entered

// `passes_on` is when the block is expected to stand again.
pub data Placed { date: Date, reason: Reason?, passes_on: Date? }

// Starts from the whole history, which has to be accepted. `crops` has each block's, by its id.
pub fn Schedule.new(
  land: Land,
  limit: Timeline<Area>,
  history: [Event],
  crops: [Crop],
  today: Date,
  yearly_ha: Area?,
) -> Schedule fails RefusedEvent {
  require crops.size == land.blocks.size

  _ = estate.replay(land, limit, history, last_day)

  var stands = crops.map(crop => Stand(crop, today)), unended = Map<BlockId, Spell>()
  var expected = Forecast(land), without_regrowth = Forecast(land), cut = YearlyCut(yearly_ha)
  for turn, event in estate.in_order(history) {
    id = land.find(event.block) else panic("an accepted event names a block")
    standard = land.blocks[id].standard.on(event.date)
    stands[id] = stands[id].after(event.action, event.date, standard) catch _ {
      panic("an accepted event suits its block")
    }

    if event.action is :harvest { cut.add(event.date, land.blocks[id].area) }

    now = Instant { day: event.date, turn }
    if stands[id].cover.is_open() {
      _ = unended.get_or_insert(id, Spell { from: now, must_fit: event.action is :harvest })
    } else if unended.swap_remove(id) is some(spell) and event.date > today {
      expected.add(id, Spell { from: spell.from, until: now })
      without_regrowth.add(id, Spell { ..spell, until: now })
    }
  }

  for id, stand in stands {
    spell = unended.get(id) else continue
    expected.add(id, Spell { from: spell.from, until: stands_at(stand.passes_on()) })
    without_regrowth.add(id, spell)
  }

  Schedule { land, limit, today, stands, expected, without_regrowth, cut }
}

// A block stands from the start of the day that it's expected to pass.
fn stands_at(passes_on: Date?) -> Instant {
  if passes_on is some(day) { start_of(day) } else { for_ever }
}

// The block after a harvest on that day, or none if its deadline would be after the year 9999.
fn Schedule.if_felled(self, id: BlockId, day: Date) -> Stand? {
  require 0 <= id < @stands.size

  standing = Stand(Crop { growth: @stands[id].growth }, day)
  standing.after(:harvest, day, @land.blocks[id].standard.on(day)) catch _ { return none }
}

// If the block has no room on that day, returns the next day that's worth trying.
fn Schedule.lacks_room_until(self, id: BlockId, day: Date) -> Date? {
  require 0 <= id < @stands.size

  // Felling later only has the block open until later, unless a new standard brings its deadline
  // in.
  new_standard = @land.blocks[id].standard.next_change(day)
  felled = @if_felled(id, day) else return new_standard
  from = end_of(day)
  if @expected.crowded_until(@land, id, from, @limit.on(day)) is some(until) {
    return min(until.day, @limit.next_change(day))
  }

  spell = Spell { from, until: stands_at(felled.passes_on()) }
  if @expected.last_spoiled(@land, @limit, id, spell) is some(placed) {
    return min(placed.day, new_standard)
  }

  @without_regrowth.last_spoiled(@land, @limit, id, Spell { from })?.day
}

fn Schedule.earliest_day(self, id: BlockId) -> Date? {
  require 0 <= id < @stands.size

  var day = @stands[id].ready_on()
  while day < last_day {
    if @cut.allows(day, @land.blocks[id].area) {
      day = @lacks_room_until(id, day) else return day
    } else {
      day = new_year_after(day)
    }
  }

  none
}

// The first condition that fails on the day before the block's earliest.
fn Schedule.reason_to_wait(self, id: BlockId, earliest: Date) -> Reason? {
  require 0 <= id < @stands.size

  if earliest <= @today { return none }
  if earliest == @stands[id].ready_on() { return :trees }
  day_before = earliest.plus_days(-1) else panic("a day after today has one before it")
  if @lacks_room_until(id, day_before) is none { :yearly_cut } else { :room }
}

// Gives the block a harvest on the earliest day that it can have one, if there's any. Place each
// block just once.
pub fn Schedule.place(edit self, id: BlockId) -> Placed? {
  require 0 <= id < @stands.size

  date = try @earliest_day(id)
  reason = @reason_to_wait(id, date)
  passes_on = @if_felled(id, date)?.passes_on()
  @expected.add(id, Spell { from: end_of(date), until: stands_at(passes_on), must_fit: true })
  @without_regrowth.add(id, Spell { from: end_of(date) })
  @cut.add(date, @land.blocks[id].area)
  Placed { date, reason, passes_on }
}
