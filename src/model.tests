// Compares the library with a slow model, which keeps only the events that it accepted and works
// every answer out from those. It shares the library's data types, but none of its rules.
import random
import time { Date }
import ./estate { Estate, Event, Refusal, RefusedEvent, after_felling, replay }
import ./land { Area, Hectares, Land, Listing }
import ./regrowth { Action, Meters, Standard, Work }
import ./samples { day, no_stems, passing, radiata, too_short, too_sparse }
import ./standard_choice { StandardChoice }
import ./standing { Fellable, HeldBack, Opening, Standing, Task, TooLarge }
import ./timeline { Period, Timeline }

pub data Model { blocks: List<Listing>, limit: Timeline<Area>, events: List<Event> = [] }

pub fn rule_on<T: Plain>(rules: Timeline<T>, date: Date) -> T {
  unexpired = rules.earlier.value.filter(period => period.until >= date)
  unexpired.min_by(period => period.until)?.rule else rules.latest
}

pub fn standard_on(block: Listing, date: Date) -> Standard {
  unexpired = block.standard.earlier.filter(period => period.until >= date)
  rule_on(unexpired.min_by(period => period.until)?.rule else block.standard.own, date)
}

pub fn is_clearing(event: Event) -> Bool { event.action is :harvest | :fire | :loss }

pub fn leaves_trees(event: Event, block: Listing) -> Bool {
  event.action is :planting
    or (event.action is :survey(survey)
      and survey.stems_per_ha >= standard_on(block, event.date).min_stems_per_ha)
}

fn finds_tall_trees(event: Event, block: Listing) -> Bool {
  event.action is :survey(survey)
    and survey.stems_per_ha > 0
    and survey.height_m >= standard_on(block, event.date).min_height_m
}

fn passes(event: Event, block: Listing) -> Bool {
  leaves_trees(event, block) and finds_tall_trees(event, block)
}

fn touch(a: Listing, b: Listing) -> Bool { a.neighbors.has(b.name) or b.neighbors.has(a.name) }
fn names(blocks: [Listing]) -> List<Text> { blocks.map(block => block.name) }
fn area(blocks: [Listing]) -> Hectares { blocks.sum(block => block.area) }

pub fn months_after(date: Date, months: Int) -> Date {
  date.plus_months(months) else panic("the test stays inside the calendar")
}

// A block's events from the first clearing since its last passing survey, apart from salvage.
fn Model.open_spell(self, block: Listing) -> List<Event> {
  own = @events.filter(event => event.block == block.name and event.action is not :salvage)
  since_pass = own[(own.find_last_where(event => passes(event, block)) else 0)..]
  cleared = since_pass.find_where(is_clearing) else return []
  copy since_pass[cleared..]
}

pub fn Model.is_open(self, block: Listing) -> Bool { not @open_spell(block).is_empty() }

fn Model.regrown_on(self, block: Listing) -> Date? {
  own = @events.filter(event => event.block == block.name)
  cleared = try own.find_last_where(is_clearing)
  own[cleared..].first_where(event => passes(event, block))?.date
}

fn Model.opening(self, start: Listing) -> List<Listing> {
  open = @blocks.filter(block => block == start or @is_open(block))
  var joined: List<Listing> = [start]
  for _ in open {
    joined = open.filter(block => joined.any(member => member == block or touch(member, block)))
  }

  joined
}

fn Model.open_neighbors(self, block: Listing) -> List<Text> {
  names(@blocks.filter(other => touch(block, other) and @is_open(other)))
}

fn Model.refusal(self, event: Event) -> Refusal? {
  block = @blocks.first_where(one => one.name == event.block) else return :unknown_block
  if @events.any(past => past.date > event.date) { return :out_of_order }

  is_cleared_today = @open_spell(block).any(past => is_clearing(past) and past.date == event.date)
  limit = rule_on(@limit, event.date)
  match event.action {
    :harvest if @is_open(block) => :by_block(:already_open)
    :harvest if area(@opening(block)) > limit =>
      :over_limit(area(@opening(block)), limit, @open_neighbors(block))
    :salvage | :planting | :survey(_)
      if not @is_open(block) and not finds_tall_trees(event, block) => :by_block(:not_open)
    :survey(_) if is_cleared_today and leaves_trees(event, block) => :by_block(:too_soon)
    else => none
  }
}

pub fn Model.record(edit self, event: Event) fails RefusedEvent {
  if @refusal(event) is some(reason) { fail RefusedEvent { event, reason } }
  @events.push(event)
}

// Takes the first of the earliest events each time, so it doesn't rely on the library's sort.
pub fn Model.replayed(self, history: [Event], today: Date) -> Model fails RefusedEvent {
  var model = self, left = history.filter(event => event.date <= today)
  while left.find_where(event => left.all(other => event.date <= other.date)) is some(at) {
    model.record(left.remove(at))
  }

  model
}

pub fn Model.work(self, block: Listing) -> Work {
  spell = @open_spell(block)
  last_loss = spell.find_last_where(event => not leaves_trees(event, block))
    else panic("an open block was cleared")
  growth = spell[last_loss + 1..]
  if growth.is_empty() {
    return Work {
      job: :replant,
      due: months_after(spell[0].date, standard_on(block, spell[0].date).replant_within_months),
    }
  }

  since = growth.last_where(event => event.action is :survey(_))?.date else growth[0].date
  Work { job: :survey, due: months_after(since, standard_on(block, since).survey_within_months) }
}

pub fn Model.standing(self, date: Date) -> Standing {
  limit = rule_on(@limit, date)
  var all = Standing { date, opening_limit_ha: limit, openings: [], overdue: [], upcoming: [] }
  for listing in @blocks {
    block = listing.name
    joined = @opening(listing)
    opening_ha = area(joined)
    if @is_open(listing) {
      if joined[0] == listing {
        all.openings.push(Opening { blocks: names(joined), area_ha: opening_ha })
      }

      task = Task { block, work: @work(listing) }
      if task.work.due < date { all.overdue.push(task) } else { all.upcoming.push(task) }
    } else if listing.area > limit {
      all.too_large.push(TooLarge { block, area_ha: listing.area })
    } else if opening_ha > limit {
      all.held_back.push(HeldBack { block, opening_ha, open_neighbors: @open_neighbors(listing) })
    } else {
      all.may_fell.push(Fellable { block, opening_ha, regrown_on: @regrown_on(listing) })
    }
  }

  all.overdue.sort_by(task => task.work.due)
  all.upcoming.sort_by(task => task.work.due)
  all
}

// The sample surveys pass some of these and miss others.
pub fn random_standard(edit rng: random.Rng) -> Standard {
  Standard {
    replant_within_months: 1 + rng.below(24),
    survey_within_months: 1 + rng.below(12),
    min_stems_per_ha: 899 + rng.below(3),
    min_height_m: Meters.units(149 + rng.below(3)),
  }
}

pub fn random_limit(edit rng: random.Rng) -> Area { Hectares.units(10_000 * (3 + rng.below(12))) }

// Whole hectares and whole months make exact ties with the limit and the deadlines common.
pub fn random_model(edit rng: random.Rng, max_rule_changes: Int = 4) -> Model {
  hasty = Standard { ..radiata, replant_within_months: 3, survey_within_months: 2, min_height_m: 1 }
  ends = Set.of(List.filled_by(rng.below(max_rule_changes + 1), _ => random_day(edit rng))).keys()
  count = 1 + rng.below(8)
  var blocks = List<Listing>()
  for id in 0..count {
    others = List.filled_by(rng.below(4), _ => rng.below(count)).filter(other => other != id)
    earlier = ends
      .filter(_ => rng.below(2) == 0)
      .map(until => Period { until, rule: random_standard(edit rng) })
    blocks.push(Listing {
      name: "B{id}",
      area: Hectares.units(10_000 * (1 + rng.below(5))),
      standard: StandardChoice(Timeline([radiata, hasty][rng.below(2)], earlier)),
      neighbors: others.map(other => "B{other}"),
    })
  }

  // A block used to have other blocks' standards. It often changes on a day that the rules do.
  standards = blocks.map(block => block.standard.own)
  for edit block in blocks {
    days = ends + List.filled_by(max_rule_changes, _ => random_day(edit rng))
    earlier = Set.of(days.filter(_ => rng.below(4) == 0))
      .map(until => Period { until, rule: standards[rng.below(standards.size)] })
    block.standard = StandardChoice(block.standard.own, earlier)
  }

  earlier_limits = ends.map(until => Period { until, rule: random_limit(edit rng) })
  Model { blocks, limit: Timeline(random_limit(edit rng), earlier_limits) }
}

const actions: List<Action> = [
  :harvest,
  :harvest,
  :harvest,
  :fire,
  :loss,
  :salvage,
  :planting,
  passing,
  passing,
  passing,
  too_short,
  too_sparse,
  no_stems,
]

pub fn Model.random_name(self, edit rng: random.Rng) -> Text {
  if rng.below(30) == 0 { "nowhere" } else { @blocks[rng.below(@blocks.size)].name }
}

fn Model.random_event(self, edit rng: random.Rng, date: Date) -> Event {
  Event { date, block: @random_name(edit rng), action: actions[rng.below(actions.size)] }
}

// A day in the three years that a random history covers, or just outside them.
pub fn random_day(edit rng: random.Rng) -> Date { months_after(day("2019-12-15"), rng.below(38)) }

// The days come in any order, and their events are mixed together. Half of the histories are
// sound, and the others get up to three stray events, which may be refused.
pub fn Model.random_history(self, edit rng: random.Rng) -> List<Event> {
  var sound = self, history = List<Event>()
  for month in 0..36 {
    var earliest = 0  // One day's events keep their order.
    for _ in 0..rng.below(4) {
      event = @random_event(edit rng, months_after(day("2020-01-15"), month))
      sound.record(event) catch _ { continue }
      at = earliest + rng.below(history.size - earliest + 1)
      history.insert(at, event)
      earliest = at + 1
    }
  }

  for _ in 0..max(0, rng.below(6) - 2) {
    stray = @random_event(edit rng, random_day(edit rng))
    history.insert(rng.below(history.size + 1), stray)
  }

  history
}

test "the library and the model agree after every event of a random history" (seed: u64) {
  var rng = random.new(seed)
  var model = random_model(edit rng)
  var real = Estate(Land(model.blocks), model.limit), date = day("2020-01-15")
  for _ in 0..60 {
    date = months_after(date, rng.below(3))
    event =
      model.random_event(edit rng, if rng.below(15) == 0 { months_after(date, -1) } else { date })
    if model.refusal(event) is some(expected) {
      expect real.record(event) fails reason and reason == expected
    } else {
      real.record(event)
      model.record(event)
    }

    expect standing.of(real, date) == model.standing(date)
  }
}

test "a replay of a shuffled history gives the model's standing, or its first refusal" (seed: u64) {
  var rng = random.new(seed)
  start = random_model(edit rng)
  history = start.random_history(edit rng)
  today = random_day(edit rng)
  model = start.replayed(history, today) catch expected {
    expect replay(Land(start.blocks), start.limit, history, today) fails refused
      and refused == expected
    return
  }

  real = replay(Land(start.blocks), start.limit, history, today)
  expect standing.of(real, today) == model.standing(today)
}

// Judges the blocks all at once, as if they had burned, where the library fells them one by one.
fn Model.may_fell_together(self, chosen: [Text], date: Date) -> Bool {
  felled = @blocks.filter(block => chosen.has(block.name) and not @is_open(block))
  fires = chosen.map(block => Event { date, block, action: :fire })
  after = Model { ..self, events: @events + fires }
  felled.size == chosen.size
    and felled.all(block => area(after.opening(block)) <= rule_on(@limit, date))
}

test "blocks may be felled together just when the model says that they all fit" (seed: u64) {
  var rng = random.new(seed)
  start = random_model(edit rng)
  history = start.random_history(edit rng)
  today = random_day(edit rng)
  model = start.replayed(history, today) catch _ { start }
  map = Land(start.blocks)
  for _ in 0..10 {
    chosen = List.filled_by(rng.below(4), _ => start.random_name(edit rng))
    harvests = chosen.map(block => Event { date: today, block, action: :harvest })
    if model.may_fell_together(chosen, today) {
      after = Model { ..model, events: model.events + harvests }
      expect standing.of(after_felling(map, start.limit, model.events, chosen, today), today)
        == after.standing(today)
    } else {
      expect after_felling(map, start.limit, model.events, chosen, today) fails refused
        and model.replayed(harvests, today) fails expected
        and refused == expected
    }
  }
}
