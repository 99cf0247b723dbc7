// An estate as its history has left it. Every change goes through `record`.
import time { Date }
import ./land { Area, Block, BlockId, Hectares, Land }
import ./openings { fits, holding, is_area_around }
import ./regrowth { Action, Cover, is_passing_survey }
import ./timeline { Timeline }

part proofs/estate

pub data Event { date: Date, block: Text, action: Action }

pub type Estate {
  pub readonly land: Land,
  pub readonly limit: Timeline<Area>,
  pub readonly covers: List<Cover>,  // Each block's, by its id.
  pub readonly last_event_on: Date?,
}
  claim @covers.size == @land.blocks.size

pub type Refusal =
  | unknown_block
  | out_of_order
  | over_limit(opening: Hectares, limit: Area, open_neighbors: List<Text>)
  | by_block(regrowth.Refusal)

Refusal is Shown {
  fn text(self) -> Text {
    match self {
      :unknown_block => "there's no such block"
      :out_of_order => "a later event is already recorded"
      :over_limit(opening, limit, neighbors) => {
        joined = if neighbors.is_empty() { "" } else { "with {neighbors.join(", ")} " }
        "{joined}it would make an opening of {land.area_text(opening)}, "
          + "and the limit is {land.area_text(limit)}"
      }
      :by_block(refusal) => refusal.message
    }
  }
}

// Every block starts out standing.
pub fn Estate.new(take land: Land, limit: Timeline<Area>) -> Estate {
  claim identical(result.land, old land) and result.limit == limit and result.last_event_on is none
  claim every cover in result.covers { cover == :standing(none) }

  covers = List.filled(land.blocks.size, Cover.standing(none))
  Estate { land, limit, covers, last_event_on: none }
}

pub fn Estate.has_event_after(self, date: Date) -> Bool {
  @last_event_on is some(last) and last > date
}

// Says that the event names a block, and that by its own day's rules it suits that block, and fits
// the limit if it's a harvest.
pub spec fn is_allowed(land: Land, limit: Timeline<Area>, covers: [Cover], event: Event) -> Bool {
  land.find(event.block) is some(id)
    and id < covers.size
    and covers[id].allows(event.action, event.date, land.blocks[id].standard_on(event.date))
    and (event.action is not :harvest or fits(land, covers, id, limit.on(event.date)))
}

spec fn Refusal.is_true_of(self, estate: Estate, event: Event) -> Bool {
  id = estate.land.find(event.block) else return self is :unknown_block
  match self {
    :unknown_block => false
    :out_of_order => estate.last_event_on is some(last) and event.date < last
    :over_limit(opening, limit, neighbors) => event.action is :harvest
      and is_area_around(estate.land, estate.covers, id, opening)
      and limit == estate.limit.on(event.date)
      and opening > limit
      and estate.land.are_names_of(neighbors, holding(estate.land, estate.covers, id))
    :by_block(refusal) => refusal.is_true_of(
      estate.covers[id],
      event.action,
      event.date,
      estate.land.blocks[id].standard_on(event.date),
    )
  }
}

pub fn Estate.record(edit self, event: Event) fails Refusal {
  // A refused event changes nothing, and an accepted one changes only its own block.
  claim if fails { identical(self, old self) }
  claim identical(@land, old @land) and @limit == old @limit
  claim if succeeds { @last_event_on == event.date }
  claim if succeeds {
    @land.find(event.block) is some(id)
      and @covers == (old @covers).with_item_at(
        id,
        (old @covers)[id].after(event.action, event.date, @land.blocks[id].standard_on(event.date)),
      )
  }

  // After a harvest, no connected open ground around the block is larger than its day's limit.
  claim if succeeds and event.action is :harvest and @land.find(event.block) is some(id) {
    fits(@land, @covers, id, @limit.on(event.date))
  }

  // No event is refused without cause. A fire, above all, isn't held to the limit.
  claim succeeds
    == (is_allowed(@land, @limit, old @covers, event)
      and not (old self).has_event_after(event.date))

  // The forester is never sent after the wrong cause, or given the wrong figures.
  claim if fails reason { reason.is_true_of(self, event) }

  id = @land.find(event.block) else fail :unknown_block
  if @has_event_after(event.date) { fail :out_of_order }

  standard = @land.blocks[id].standard_on(event.date)
  cover = @covers[id].after(event.action, event.date, standard) catch e { fail :by_block(e) }
  if event.action is :harvest { @check_limit(id, @limit.on(event.date)) }

  @covers[id] = cover
  @last_event_on = event.date
}

fn Estate.check_limit(self, id: BlockId, limit: Area) fails Refusal {
  proved require 0 <= id < @covers.size

  claim succeeds == fits(@land, @covers, id, limit)

  members = openings.around(@land, @covers, id)
  opening = @land.area_of(members)
  proof openings.opening_holds_every_patch(@land, @covers, id, members)
  proof openings.opening_has_one_area(@land, @covers, id, members)
  if opening > limit {
    fail :over_limit(opening, limit, @land.names_of(openings.open_neighbors(@land, @covers, id)))
  }
}

pub data RefusedEvent { event: Event, reason: Refusal }

RefusedEvent is Shown {
  fn text(self) -> Text {
    "the {@event.action.noun()} of {@event.block} on {@event.date} is refused: {@reason}"
  }
}

// A block's cover once it has taken its own events from among these, in this order.
pub spec fn cover_after(block: Block, events: [Event]) -> Cover {
  last = events.last() else return :standing(none)
  before = cover_after(block, events[..events.size - 1])
  if last.block == block.name
      and before.after(last.action, last.date, block.standard_on(last.date)) returns cover {
    cover
  } else {
    before
  }
}

pub spec fn covers_after(land: Land, events: [Event]) -> [Cover] {
  land.blocks.map(block => cover_after(block, events))
}

// Says that each event is allowed where the ones before it have left the estate.
pub spec fn are_allowed(land: Land, limit: Timeline<Area>, events: [Event]) -> Bool {
  every at, event in events {
    is_allowed(land, limit, covers_after(land, events[..at]), event)
  }
}

spec fn clears(event: Event, block: Block) -> Bool {
  event.block == block.name and event.action is :harvest | :fire | :loss
}

// Says that `clearing` took the block's trees, and that no survey of a later day has passed it.
pub spec fn awaits_regrowth(block: Block, events: [Event], clearing: Event) -> Bool {
  clears(clearing, block) and not any later in events {
    later.block == block.name
      and later.date > clearing.date
      and is_passing_survey(later.action, block.standard_on(later.date))
  }
}

// Says that the deadline is counted from the earliest clearing that still awaits regrowth.
pub spec fn is_first_deadline(block: Block, events: [Event], deadline: Date) -> Bool {
  any first in events {
    awaits_regrowth(block, events, first)
      and first.date.plus_months(block.standard_on(first.date).replant_within_months) == deadline
      and every other in events {
        if awaits_regrowth(block, events, other) { first.date <= other.date }
      }
  }
}

// The order that events are taken in. Each goes last among those of its day that were listed so
// far.
pub spec fn by_date(events: [Event]) -> [Event] {
  claim result.sorted((a, b) => a.date < b.date)
  claim every event: Event { result.has(event) == events.has(event) }

  last = events.last() else return []
  with_event(by_date(events[..events.size - 1]), last)
}

spec fn with_event(sorted: [Event], event: Event) -> [Event] {
  up_to(sorted, event.date) + [event] + later_than(sorted, event.date)
}

pub spec fn up_to(events: [Event], day: Date) -> [Event] {
  events.filter(event => event.date <= day)
}

spec fn later_than(events: [Event], day: Date) -> [Event] {
  events.filter(event => event.date > day)
}

pub fn in_order(take events: List<Event>) -> List<Event> {
  claim result == by_date(old events)

  // No event is lost or repeated, and each day's stay as they were listed.
  claim keeps_ties(result, old events, (a, b) => a.date < b.date)

  events.sort_by(event => event.date)
  proof stable_sort_is_by_date(events, old events)
  events
}

pub spec fn is_first_refused(
  land: Land,
  limit: Timeline<Area>,
  events: [Event],
  event: Event,
) -> Bool {
  any at in 0..events.size {
    event == events[at]
      and are_allowed(land, limit, events[..at])
      and not is_allowed(land, limit, covers_after(land, events[..at]), events[at])
  }
}

// Says that the estate has taken just these events, and that each was allowed.
spec fn Estate.has_taken(self, events: [Event]) -> Bool {
  @last_event_on == events.last()?.date
    and @covers == covers_after(@land, events)
    and are_allowed(@land, @limit, events)
}

// Records the rest of the events, of which the estate has taken the first `taken`.
fn Estate.catch_up(edit self, events: [Event], taken: Int) fails RefusedEvent {
  proved require 0 <= taken <= events.size, @has_taken(events[..taken])
  proved require events.sorted((a, b) => a.date < b.date)

  claim identical(@land, old @land) and @limit == old @limit
  claim succeeds == are_allowed(@land, @limit, events)
  claim if succeeds { @has_taken(events) }
  claim if fails refused { is_first_refused(@land, @limit, events, refused.event) }

  for at in taken..events.size {
    invariant identical(@land, old @land) and @limit == old @limit
    invariant @has_taken(events[..at])

    @record(events[at]) catch reason { fail RefusedEvent { event: events[at], reason } }
  }
}

// Returns the estate as it stood at the end of `today`. The history may be in any order, except
// that one day's events are taken as they're listed.
//
// A refused event fails the whole replay. Skipping a harvest that really happened would count bare
// ground as forest.
pub fn replay(take land: Land, limit: Timeline<Area>, history: [Event], today: Date) -> Estate
    fails RefusedEvent {
  spec past = up_to(history, today)
  spec counted = by_date(past)

  // Nothing counts before its date, so a survey can't close a block early.
  claim if succeeds { not result.has_event_after(today) }

  // Every event up to the day is taken, once and in order, and none of them is refused.
  claim succeeds == are_allowed(old land, limit, counted)
  claim if succeeds {
    identical(result.land, old land)
      and result.limit == limit
      and result.covers == covers_after(old land, counted)
  }

  // The event that's blamed is the first that isn't allowed.
  claim if fails refused { is_first_refused(old land, limit, counted, refused.event) }

  // However the history is listed, cleared ground never counts as forest until a later survey has
  // passed, no other ground counts as open, and nothing in between has moved its deadline.
  claim if succeeds {
    every id, block in result.land.blocks {
      match result.covers[id] {
        :standing(_) => every event in past { not awaits_regrowth(block, past, event) }
        :open(duty) => is_first_deadline(block, past, duty.replant_by)
      }
    }
  }

  var estate = Estate(land, limit)
  events = in_order(history.filter(event => event.date <= today))
  estate.catch_up(events, 0)
  proof covers_follow_history(estate.land, limit, events, past)
  estate
}

// Tries every event of the history, however late it is.
pub fn check_history(land: Land, limit: Timeline<Area>, history: [Event]) fails RefusedEvent {
  claim succeeds == are_allowed(land, limit, by_date(history))
  claim if fails refused {
    is_first_refused(land, limit, by_date(history), refused.event)
  }

  // Then no day's replay is refused.
  claim if succeeds {
    every day: Date { are_allowed(land, limit, by_date(up_to(history, day))) }
  }

  var estate = Estate(land, limit)
  estate.catch_up(in_order(history), 0)
  proof each_day_is_allowed(land, limit, history)
}

// Between events, no block opens or closes and no due date moves, whatever rules come and go.
pub proof fn only_events_change_covers(
  land: Land,
  limit: Timeline<Area>,
  history: [Event],
  from: Date,
  to: Date,
) {
  require from <= to, every event in history { not (from < event.date <= to) }

  claim if replay(land, limit, history, from) returns before {
    if replay(land, limit, history, to) returns after { after.covers == before.covers }
  }

  filter_same(history, event => event.date <= from, event => event.date <= to)
}

// Nor does editing a standard rewrite the past, so long as the days of the events keep theirs.
pub proof fn other_days_rules_are_ignored(block: Block, edited: Block, events: [Event]) {
  require edited.name == block.name
  require every event in events {
    edited.standard_on(event.date) == block.standard_on(event.date)
  }

  decreases events.size

  claim cover_after(edited, events) == cover_after(block, events)

  if events.size > 0 {
    other_days_rules_are_ignored(block, edited, events[..events.size - 1])
  }
}

pub spec fn harvests(blocks: [Text], date: Date) -> [Event] {
  blocks.map(block => Event { date, block, action: :harvest })
}

// Each block's cover, had all of these been felled at once.
pub spec fn covers_if_felled(land: Land, past: [Event], blocks: [Text], date: Date) -> [Cover] {
  land.blocks.map(block => {
    before = cover_after(block, past)
    if blocks.has(block.name)
        and before.after(:harvest, date, block.standard_on(date)) returns cover {
      cover
    } else {
      before
    }
  })
}

// Says that these are different blocks, that each could be felled on that day, and that each would
// fit with all of them felled.
pub spec fn fit_together(
  land: Land,
  limit: Area,
  past: [Event],
  blocks: [Text],
  date: Date,
) -> Bool {
  blocks.all_distinct(name => name) and every name in blocks {
    land.find(name) is some(id)
      and 0 <= id < land.blocks.size
      and cover_after(land.blocks[id], past)
        .allows(:harvest, date, land.blocks[id].standard_on(date))
      and fits(land, covers_if_felled(land, past, blocks, date), id, limit)
  }
}

// Tries the whole history, with harvests of these blocks entered last on `date`. Returns the estate
// as it would stand at the end of that day.
//
// This takes a history and not an Estate, which knows nothing of what's planned after its day.
pub fn after_felling(
  take land: Land,
  limit: Timeline<Area>,
  history: [Event],
  blocks: [Text],
  date: Date,
) -> Estate fails RefusedEvent {
  spec entered = history + harvests(blocks, date)

  claim succeeds == are_allowed(old land, limit, by_date(entered))
  claim if fails refused {
    is_first_refused(old land, limit, by_date(entered), refused.event)
  }

  // Once approved harvests are entered, no day's replay is refused.
  claim if succeeds {
    every day: Date { are_allowed(old land, limit, by_date(up_to(entered, day))) }
  }

  // They have to fit all together, so the order that they're named in is no help. Only another
  // event can stop them if they do.
  spec past = by_date(up_to(history, date))
  spec all_fit = fit_together(old land, limit.on(date), past, blocks, date)
  claim if succeeds { all_fit }
  claim if every event in history { event.date <= date } {
    succeeds == (are_allowed(old land, limit, past) and all_fit)
  }

  // No other block changes, and no later event shows in the result.
  claim if succeeds {
    identical(result.land, old land)
      and result.limit == limit
      and result.covers == covers_if_felled(old land, past, blocks, date)
      and not result.has_event_after(date)
  }

  // In the end, each of them is open, and its connected open ground is within the limit.
  claim if succeeds {
    every name in blocks {
      result.land.find(name) is some(id)
        and result.covers[id] is :open(_)
        and fits(result.land, result.covers, id, limit.on(date))
    }
  }

  events = in_order(history + blocks.map(block => Event { date, block, action: :harvest }))
  through_date = events.count(event => event.date <= date)
  proof day_is_a_prefix(entered, date)
  proof prefix_is_allowed(land, limit, events, through_date)
  proof harvests_come_last(history, blocks, date)
  proof harvests_fit_together(land, limit, past, blocks, date)
  prove events[..through_date] == past + harvests(blocks, date)
  prove if every event in history { event.date <= date } {
    events == past + harvests(blocks, date)
  } by {
    prove every event in entered { event.date <= date }
  }

  var felled = Estate(land, limit)
  felled.catch_up(events[..through_date], 0)

  var future = copy felled
  future.catch_up(events, through_date)
  proof each_day_is_allowed(felled.land, limit, entered)
  proof felled_blocks_fit(felled, past, blocks, date)
  felled
}
