// Compares plans with a slow model, which tries every day in turn. It knows no forecast: it writes
// out each trial as a history, and asks whether that would be accepted.
import random
import time { Date, Month }
import ./estate { Event, RefusedEvent, replay }
import ./growth { Crop, Growth }
import ./land { Area, BlockId, Hectares, Land }
import ./model {
  Model, is_clearing, leaves_trees, months_after, random_day, random_model, standard_on,
}
import ./plan { Harvest, NoDay, Pass, Plan, Reason, Request }
import ./regrowth { Survey }
import ./samples { day }
import ./season { ClosedMonths }
import ./timeline { last_day }

pub data Case { start: Model, history: List<Event>, crops: List<Crop>, request: Request }

fn days_after(date: Date, days: Int) -> Date {
  date.plus_days(days) else panic("the test stays inside the calendar")
}

// What's expected of one block, by the whole history.
data Outlook { base: Date, of_age: Date?, passes: Date? }

fn Case.outlook(self, whole: Model, id: BlockId) -> Outlook {
  (block, crop) = (@start.blocks[id], @crops[id])
  own = whole.events.filter(event => event.block == block.name)
  base = max(@request.date, own.last()?.date else @request.date)

  // Too few stems only leave a block bare if it was open.
  var trees = crop.planted, is_bare = false
  for at, event in own {
    was_open = Model { ..whole, events: copy own[..at] }.is_open(block)
    if leaves_trees(event, block) {
      if is_bare { trees = event.date }
      is_bare = false
    } else if is_clearing(event) or (was_open and event.action is :survey(_)) {
      is_bare = true
    }
  }

  var passes: Date? = none
  if is_bare and own.last_where(is_clearing) is some(clearing) {
    usual = months_after(clearing.date, crop.growth.planting_after_months)
    planting = max(base, min(usual, whole.work(block).due))
    trees = planting
    passes = months_after(planting, crop.growth.regrowth_months)
  } else if whole.is_open(block) and trees is some(since) {
    grown = months_after(since, crop.growth.regrowth_months)
    passes = [grown, whole.work(block).due, days_after(base, 1)].max()
  }

  Outlook {
    base,
    of_age: trees.map(since => months_after(since, crop.growth.felling_age_months)),
    passes,
  }
}

// What has been decided so far.
data Draft { given: Case, land: Land, surveys: List<Event> = [], placed: List<Event> = [] }

fn Draft.survey(self, id: BlockId, date: Date) -> Event {
  standard = standard_on(@given.start.blocks[id], date)
  found = Survey { stems_per_ha: standard.min_stems_per_ha, height_m: standard.min_height_m }
  Event { date, block: @given.start.blocks[id].name, action: :survey(found) }
}

fn Draft.fell(edit self, id: BlockId, date: Date) {
  (block, growth) = (@given.start.blocks[id], @given.crops[id].growth)
  wait = min(growth.planting_after_months, standard_on(block, date).replant_within_months)
  @placed.push(Event { date, block: block.name, action: :harvest })
  @surveys.push(@survey(id, months_after(months_after(date, wait), growth.regrowth_months)))
}

fn Draft.accepts(self, events: [Event]) -> Bool {
  _ = replay(@land, @given.start.limit, events, last_day) catch _ { return false }
  true
}

// With no regrowth, the placed harvests are entered as fires, since only the history's have to fit.
fn Draft.has_room(self) -> Bool {
  @accepts(@surveys + @given.history + @placed)
    and @accepts(@given.history + @placed.map(event => Event { ..event, action: :fire }))
}

fn Draft.cut_in(self, year: Int) -> Hectares {
  felled =
    (@given.history + @placed).filter(one => one.action is :harvest and one.date.year == year)
  @given.start.blocks
    .flat_map(block => felled.filter(one => one.block == block.name).map(_ => block.area))
    .sum(area => area)
}

fn Draft.obstacle(edit self, id: BlockId, outlook: Outlook, date: Date) -> Reason? {
  if [outlook.base, outlook.of_age else date, outlook.passes else date].any(one => date < one) {
    return :trees
  }

  @fell(id, date)
  (has_room, cut) = (@has_room(), @cut_in(date.year))
  _ = (@placed.pop(), @surveys.pop())
  if not has_room { return :room }
  if @given.request.yearly_ha is some(most) and cut > most { return :yearly_cut }
  if @given.request.closed_months.has(date.month) { :season } else { none }
}

fn Draft.place(edit self, id: BlockId, outlook: Outlook) -> Harvest? {
  // Once every event, pass and change of rules is in an earlier year, one open day is like the
  // next.
  marks = (@given.history + @surveys).map(event => event.date)
    + @given.start.limit.earlier.value.map(period => period.until)
    + [outlook.base, outlook.of_age else outlook.base]
  var horizon = day("{(try marks.max()).year + 1}-01-01")
  while @given.request.closed_months.has(horizon.month) { horizon = days_after(horizon, 1) }

  block = @given.start.blocks[id]
  var reason: Reason? = none
  for date in @given.request.date.through(horizon) {
    reason = @obstacle(id, outlook, date) else {
      @fell(id, date)
      return Harvest { date, block: block.name, area_ha: block.area, reason }
    }
  }

  none
}

pub fn Case.expected_plan(self) -> Plan fails RefusedEvent {
  whole = @start.replayed(@history, last_day)
  names = @start.blocks.map(block => block.name)
  outlooks = List.filled_by(names.size, id => @outlook(whole, id))
  var draft = Draft { given: self, land: Land(@start.blocks) catch _ { panic("the map is sound") } }
  for id, outlook in outlooks {
    if outlook.passes is some(date) { draft.surveys.push(draft.survey(id, date)) }
  }

  all_ids = List.filled_by(names.size, id => id)
  order = if @request.blocks.is_empty() {
    all_ids.filter(id => outlooks[id].of_age is none)
      + all_ids
        .filter_map(id => outlooks[id].of_age.map(date => (date, id)))
        .sorted()
        .map(one => one.1)
  } else {
    @request.blocks.filter_map(name => names.find(name))
  }

  var harvests = List<Harvest>(), no_day = List<NoDay>()
  for id in order {
    (block, area_ha) = (names[id], @start.blocks[id].area)
    entered = whole.events.first_where(event => {
      event.block == block and event.action is :harvest and event.date > @request.date
    })

    if entered is some(event) {
      harvests.push(Harvest { date: event.date, block, area_ha, reason: :entered })
    } else if draft.place(id, outlooks[id]) is some(harvest) {
      harvests.push(harvest)
    } else {
      no_day.push(NoDay { block, area_ha })
    }
  }

  // The names, B0 to B7, sort in the file's order.
  passes = draft.surveys.map(survey => Pass { date: survey.date, block: survey.block })
  Plan {
    date: @request.date,
    harvests: harvests.sorted_by(one => (one.date, one.block[..])),
    regrowth: passes.sorted_by(one => (one.date, one.block[..])),
    no_day: no_day.sorted_by(one => one.block[..]),
  }
}

// Most are on the 15th, as the events are, so that ties are common. Others are near a month's end.
fn random_date(edit rng: random.Rng) -> Date {
  days_after(random_day(edit rng), [0, 0, 0, -1, 15, 16][rng.below(6)])
}

fn random_crop(edit rng: random.Rng) -> Crop {
  growth = Growth {
    planting_after_months: 1 + rng.below(12),
    regrowth_months: 1 + rng.below(12),
    felling_age_months: 1 + rng.below(18),
  }

  Crop { growth, planted: if rng.below(3) == 0 { none } else { random_date(edit rng) } }
}

// A block's events stop at some day, or else nearly every block would have a harvest entered. One
// history in ten keeps the events that are refused.
pub fn random_case(edit rng: random.Rng) -> Case {
  start = random_model(edit rng)
  ends = Map.of(start.blocks, block => (block.name, random_day(edit rng)))
  var sound = copy start, history = start.random_history(edit rng)
  if rng.below(10) > 0 {
    for event in history.sorted_by(event => event.date) {
      if ends.get(event.block) is some(end) and event.date <= end {
        sound.record(event) catch _ {}
      }
    }

    history = sound.events
  }

  var blocks = start.blocks.map(block => block.name).filter(_ => rng.below(6) > 0)
  rng.shuffle(edit blocks)
  if rng.below(3) == 0 { blocks.clear() }
  most: Area = Hectares.units(10_000 * (2 + rng.below(12)))
  date = min(random_date(edit rng), random_date(edit rng))
  request = Request { date, blocks, yearly_ha: if rng.below(2) == 0 { none } else { most } }
  Case { start, history, crops: start.blocks.map(_ => random_crop(edit rng)), request }
}

pub fn random_closed_months(edit rng: random.Rng) -> ClosedMonths {
  var months: List<Month> = [1, 2, 3, 4, 5, 6, 7, 8, 9, 10, 11, 12]
  rng.shuffle(edit months)
  months.truncate(1 + rng.below(11))
  months
}

fn expect_as_modeled(given: Case) {
  (map, limit) = (Land(given.start.blocks), given.start.limit)
  expected = given.expected_plan() catch refusal {
    expect plan.of(map, limit, given.history, given.crops, given.request) fails RefusedEvent(
      refused
    ) and refused == refusal
    return
  }

  expect plan.of(map, limit, given.history, given.crops, given.request) == expected
}

test "a plan is the one that trying every day gives, or has the same refusal" (seed: u64) {
  var rng = random.new(seed)
  expect_as_modeled(random_case(edit rng))
}

test "a plan with closed months is the one that trying every day gives" (seed: u64) {
  var rng = random.new(seed), given = random_case(edit rng)
  given.request.closed_months = random_closed_months(edit rng)
  expect_as_modeled(given)
}
