// Places harvests one at a time, each on the earliest day that those before it have left.
import time { Date, Year }
import ./crowding { Room, fits, room_at }
import ./estate { Event, RefusedEvent, are_allowed, by_date, is_first_refused }
import ./forecast { Forecast, Instant, Spell, end_of, start_of }
import ./growth { Crop, Stand }
import ./land { Area, BlockId, Land }
import ./season { ClosedMonths, new_month_after }
import ./someday { is_before, is_no_later, sooner }
import ./spoiling { is_spoiled, last_spoiled }
import ./timeline { Timeline }
import ./yearly_cut { YearlyCut, harvested_in, new_year_after }

pub type Schedule {
  pub readonly land: Land,
  pub readonly limit: Timeline<Area>,
  pub readonly today: Date,
  pub readonly closed_months: ClosedMonths,
  pub readonly stands: List<Stand>,  // Each block's, by its id, as the whole history leaves it.
  expected: Forecast,                // The placed harvests have to fit in this one,
  without_regrowth: Forecast,        // and the history's in this one.
  cut: YearlyCut,
}
  claim @stands.size == @land.blocks.size and every stand in @stands { stand.base_day >= @today }
  claim @expected.is_for(@land) and @without_regrowth.is_for(@land)

// What a harvest waits for, which is what the day before it lacks.
pub type Wait = trees | room | yearly_cut | season

// `passes_on` is when the block is expected to stand again.
pub data Placed { date: Date, waits_for: Wait?, passes_on: Date? }

// Starts from the whole history, which has to be accepted. `crops` has each block's, by its id.
pub fn Schedule.new(
  land: Land,
  limit: Timeline<Area>,
  history: [Event],
  crops: [Crop],
  today: Date,
  yearly_ha: Area?,
  closed_months: ClosedMonths = [],
) -> Schedule fails RefusedEvent {
  require crops.size == land.blocks.size

  claim succeeds == are_allowed(land, limit, by_date(history))
  claim if fails refused {
    is_first_refused(land, limit, by_date(history), refused.event)
  }

  claim if succeeds {
    identical((result.land, result.limit, result.today), (land, limit, today))
      and result.closed_months == closed_months
  }

  // Every harvest of the history counts toward its year's cut, and nothing else does.
  claim if succeeds {
    result.cut.most == yearly_ha and every year: Year {
      result.cut.felled_in(year) == harvested_in(land, by_date(history), year)
    }
  }

  estate.check_history(land, limit, history)

  events = estate.in_order(history)
  (stands, without_regrowth) = follow_history(land, crops, events, today)
  expected = with_expected_regrowth(land, without_regrowth, stands)
  cut = YearlyCut.after(land, events, yearly_ha)
  Schedule { land, limit, today, closed_months, stands, expected, without_regrowth, cut }
}

// Takes accepted events, in order. Returns each block as they leave it, and when they have it open,
// apart from the spells that have ended by today.
fn follow_history(
  land: Land,
  crops: [Crop],
  events: [Event],
  today: Date,
) -> (List<Stand>, Forecast) {
  require crops.size == land.blocks.size

  claim result.0.size == crops.size and every stand in result.0 { stand.base_day >= today }
  claim result.1.is_for(land)

  var stands = crops.map(crop => Stand(crop, today))
  var entered = Forecast(land), unended = Map<BlockId, Spell>()
  for turn, event in events {
    id = land.find(event.block) else panic("an accepted event names a block")
    standard = land.blocks[id].standard_on(event.date)
    stands[id] = stands[id].after(event.action, event.date, standard) catch _ {
      panic("an accepted event suits its block")
    }

    now = Instant { day: event.date, turn }
    if stands[id].cover.is_open() {
      _ = unended.get_or_insert(id, Spell { from: now, must_fit: event.action is :harvest })
    } else if unended.swap_remove(id) is some(spell) and event.date > today {
      entered.add(id, Spell { ..spell, until: now })
    }
  }

  for id in 0..stands.size {
    if unended.get(id) is some(spell) { entered.add(id, spell) }
  }

  (stands, entered)
}

// The history's spells, with each that it leaves open ended on the day of its expected pass. None
// of them must fit, since the history's harvests are held to the stricter forecast.
fn with_expected_regrowth(land: Land, entered: Forecast, stands: [Stand]) -> Forecast {
  require entered.is_for(land), stands.size == land.blocks.size

  claim result.is_for(land)

  var expected = Forecast(land)
  for id, stand in stands {
    for spell in entered.spells[id] {
      until = spell.until else stands_at(stand.passes_on())
      expected.add(id, Spell { from: spell.from, until })
    }
  }

  expected
}

// A block stands from the start of the day that it's expected to pass.
fn stands_at(passes_on: Date?) -> Instant? { passes_on.map(start_of) }

// The block after a harvest on that day, or none if its deadline would be after the year 9999.
fn Schedule.if_felled(self, id: BlockId, day: Date) -> Stand? {
  require 0 <= id < @stands.size

  standing = Stand(Crop { growth: @stands[id].growth }, day)
  standing.after(:harvest, day, @land.blocks[id].standard_on(day)) catch _ { return none }
}

// Says that a harvest of the block could be entered last on that day, and would fit. So would the
// placed harvests while it's expected to be open, and the history's if nothing were to regrow.
spec fn Schedule.has_room(self, id: BlockId, day: Date) -> Bool {
  0 <= id < @stands.size
    and @if_felled(id, day) is some(felled)
    and fits(@expected, @land, id, id, end_of(day), @limit.on(day))
    and every at: Instant {
      if at > end_of(day) {
        not is_spoiled(@without_regrowth, @land, @limit, id, at)
          and not (is_before(at, stands_at(felled.passes_on()))
            and is_spoiled(@expected, @land, @limit, id, at))
      }
    }
}

spec fn Schedule.could_fell(self, id: BlockId, day: Date) -> Bool {
  0 <= id < @stands.size
    and @stands[id].has_trees_on(day)
    and @has_room(id, day)
    and @cut.has_left(day.year, @land.blocks[id].area)
    and not @closed_months.has(day.month)
}

// Until a new standard brings its deadline in, felling a block later only has it open until later.
proof fn later_felling_ends_later(schedule: Schedule, id: BlockId, day: Date, later: Date) {
  require 0 <= id < schedule.stands.size
  require day <= later, is_before(later, schedule.land.blocks[id].standard.next_change(day))

  claim if schedule.if_felled(id, later) is some(second) {
    schedule.if_felled(id, day) is some(first)
      and is_no_later(stands_at(first.passes_on()), stands_at(second.passes_on()))
  }
}

// If the block lacks room, this also gives the next day that's worth trying.
fn Schedule.room_on(self, id: BlockId, day: Date) -> Room<Date> {
  require 0 <= id < @stands.size

  claim if result is :lacking(until) {
    is_before(day, until) and every skipped: Date {
      if day <= skipped and is_before(skipped, until) { not @has_room(id, skipped) }
    }
  }

  claim if result is :enough { @if_felled(id, day) is not none }

  new_standard = @land.blocks[id].standard.next_change(day)
  prove every later: Date {
    if day <= later and is_before(later, new_standard) and @if_felled(id, later) is some(second) {
      @if_felled(id, day) is some(first)
        and is_no_later(stands_at(first.passes_on()), stands_at(second.passes_on()))
    }
  } by {
    if day <= later and is_before(later, new_standard) {
      later_felling_ends_later(self, id, day, later)
    }
  }

  felled = @if_felled(id, day) else return :lacking(new_standard)
  from = end_of(day)
  if room_at(@expected, @land, id, id, from, @limit.on(day)) is :lacking(until) {
    return :lacking(sooner(until?.day, @limit.next_change(day)))
  }

  spell = Spell { from, until: stands_at(felled.passes_on()) }
  if last_spoiled(@expected, @land, @limit, id, spell) is some(placed) {
    return :lacking(sooner(some(placed.day), new_standard))
  }

  entered = last_spoiled(@without_regrowth, @land, @limit, id, Spell { from }) else return :enough
  :lacking(entered.day)
}

fn Schedule.earliest_day(self, id: BlockId) -> Date? {
  require 0 <= id < @stands.size

  claim every day: Date {
    if @could_fell(id, day) { result is some(found) and found <= day }
  }

  claim if result is some(day) {
    @stands[id].has_trees_on(day)
      and @if_felled(id, day) is not none
      and @cut.has_left(day.year, @land.blocks[id].area)
      and not @closed_months.has(day.month)
  }

  var day = try @stands[id].ready_on()
  loop {
    // However far it jumps, it leaves no day behind that would do.
    invariant every skipped: Date {
      if skipped < day { not @could_fell(id, skipped) }
    }

    // The day that it jumps to is tried afresh, since it may lack what an earlier one had.
    if not @cut.allows(day, @land.blocks[id].area) {
      day = try new_year_after(day)
    } else if @closed_months.has(day.month) {
      day = try new_month_after(day)
    } else if @room_on(id, day) is :lacking(until) {
      day = try until
    } else {
      return day
    }
  }
}

// The first condition that fails on the day before the block's earliest.
fn Schedule.reason_to_wait(self, id: BlockId, earliest: Date) -> Wait? {
  require 0 <= id < @stands.size

  if earliest <= @today { return none }
  if earliest == @stands[id].ready_on() { return :trees }
  day_before = earliest.plus_days(-1) else panic("a day after today has one before it")
  if @room_on(id, day_before) is :lacking(_) { return :room }
  if @cut.allows(day_before, @land.blocks[id].area) { :season } else { :yearly_cut }
}

// Gives the block a harvest on the earliest day that it can have one, if there's any. Place each
// block just once.
pub fn Schedule.place(edit self, id: BlockId) -> Placed? {
  require 0 <= id < @stands.size

  spec area = (old @land).blocks[id].area
  claim identical((@land, @limit, @today, @stands), old (@land, @limit, @today, @stands))
  claim @closed_months == old @closed_months

  // No earlier day would have done, and no day at all if it finds none.
  claim every day: Date {
    if (old self).could_fell(id, day) { result is some(placed) and placed.date <= day }
  }

  // It never fells in the past, or before the trees are ready.
  claim if result is some(placed) {
    placed.date >= @today and @stands[id].has_trees_on(placed.date)
  }

  claim if result is some(placed) { not @closed_months.has(placed.date.month) }

  // The harvest counts toward its own year, which stays within the yearly cut.
  claim @cut.most == old @cut.most and every year: Year {
    if result is some(placed) and placed.date.year == year {
      @cut.felled_in(year) == (old @cut).felled_in(year) + area.units
        and if @cut.most is some(most) { @cut.felled_in(year) <= most.units }
    } else {
      @cut.felled_in(year) == (old @cut).felled_in(year)
    }
  }

  date = try @earliest_day(id)
  waits_for = @reason_to_wait(id, date)
  passes_on = @if_felled(id, date)?.passes_on()
  @expected.add(id, Spell { from: end_of(date), until: stands_at(passes_on), must_fit: true })
  @without_regrowth.add(id, Spell { from: end_of(date) })
  @cut.add(date, @land.blocks[id].area)
  Placed { date, waits_for, passes_on }
}
