part of estate

// What a block's cover says about the events that led to it, whatever order they're listed in.
spec fn sums_up(cover: Cover, block: Block, events: [Event]) -> Bool {
  match cover {
    :standing(_) => every event in events { not awaits_regrowth(block, events, event) }
    :open(duty) => is_first_deadline(block, events, duty.replant_by) and every event in events {
      if clears(event, block) { event.date <= duty.cleared_on }
    }
  }
}

spec fn suit(block: Block, events: [Event]) -> Bool {
  every at, event in events {
    if event.block == block.name {
      cover_after(block, events[..at])
        .allows(event.action, event.date, block.standard_on(event.date))
    }
  }
}

proof fn one_more_event(block: Block, events: [Event], before: Cover, event: Event, after: Cover) {
  require sums_up(before, block, events), every past in events { past.date <= event.date }
  require if event.block == block.name {
    before.after(event.action, event.date, block.standard_on(event.date)) returns cover
      and cover == after
  } else {
    after == before
  }

  claim sums_up(after, block, events + [event])
}

proof fn cover_sums_up_events(block: Block, events: [Event]) {
  require events.sorted((a, b) => a.date < b.date), suit(block, events)
  decreases events.size

  claim sums_up(cover_after(block, events), block, events)

  if events.last() is some(last) {
    earlier = events[..events.size - 1]
    cover_sums_up_events(block, earlier)
    one_more_event(block, earlier, cover_after(block, earlier), last, cover_after(block, events))
  }
}

proof fn covers_follow_history(
  land: Land,
  limit: Timeline<Area>,
  events: [Event],
  listed: [Event],
) {
  require events.sorted((a, b) => a.date < b.date), are_allowed(land, limit, events)
  require every event in events { listed.has(event) }, every event in listed { events.has(event) }

  claim every block in land.blocks { sums_up(cover_after(block, events), block, listed) } by {
    cover_sums_up_events(block, events)
  }
}

proof fn harvest_keeps_others_fitting(
  land: Land,
  before: [Cover],
  after: [Cover],
  name: Text,
  limit: Area,
) {
  require before.size == land.blocks.size, after.size == land.blocks.size
  require land.find(name) is some(id) and fits(land, after, id, limit)
  require every id, block in land.blocks { block.name == name or after[id] == before[id] }

  claim every id in 0..after.size {
    if after[id] is :open(_) and fits(land, before, id, limit) { fits(land, after, id, limit) }
  } by {
    if land.find(name) is some(felled) {
      openings.earlier_opening_still_fits(land, before, after, felled, id, limit)
    }
  }
}

// Where each of `by_date(events[..count])` came from.
spec fn sources(events: [Event], count: Int) -> [Int] {
  require 0 <= count <= events.size
  decreases count

  claim result.size == count and every at in result { 0 <= at < count }
  claim every at in 0..count { result.count_of(at) == 1 }
  claim every j in 0..result.size {
    every i in 0..j {
      result[i] < result[j] or events[result[i]].date < events[result[j]].date
    }
  }

  if count == 0 { return [] }
  others = sources(events, count - 1)
  day = events[count - 1].date
  others.filter(at => events[at].date <= day)
    + [count - 1]
    + others.filter(at => events[at].date > day)
}

proof fn filters_follow_sources(events: [Event], picked: [Int], day: Date) {
  require every at in picked { 0 <= at < events.size }
  decreases picked.size

  claim picked.filter(at => events[at].date <= day).map(at => events[at])
    == up_to(picked.map(at => events[at]), day)
  claim picked.filter(at => events[at].date > day).map(at => events[at])
    == later_than(picked.map(at => events[at]), day)

  if picked.last() is some(last) {
    others = picked[..picked.size - 1]
    filters_follow_sources(events, others, day)
    prove picked == others + [last]
    prove picked.map(at => events[at]) == others.map(at => events[at]) + [events[last]]
    filter_join(others, [last], at => events[at].date <= day)
    filter_join(others, [last], at => events[at].date > day)
    days_of_joined(others.map(at => events[at]), [events[last]], day)
  }
}

proof fn days_of_joined(first: [Event], second: [Event], day: Date) {
  claim up_to(first + second, day) == up_to(first, day) + up_to(second, day)
  claim later_than(first + second, day) == later_than(first, day) + later_than(second, day)
}

proof fn all_on_one_side(events: [Event], day: Date) {
  claim if every event in events { event.date <= day } {
    up_to(events, day) == events and later_than(events, day) == []
  }

  claim if every event in events { event.date > day } {
    up_to(events, day) == [] and later_than(events, day) == events
  }
}

proof fn by_date_adds(events: [Event], event: Event) {
  claim by_date(events + [event]) == with_event(by_date(events), event)
}

proof fn event_joins_its_side(early: [Event], late: [Event], event: Event, day: Date) {
  require every one in early { one.date <= day }, every one in late { one.date > day }

  claim with_event(early + late, event)
    == if event.date <= day {
      with_event(early, event) + late
    } else {
      early + with_event(late, event)
    }

  days_of_joined(early, late, event.date)
  all_on_one_side(early, event.date)
  all_on_one_side(late, event.date)
}

proof fn sources_give_by_date(events: [Event], count: Int) {
  require 0 <= count <= events.size
  decreases count

  claim sources(events, count).map(at => events[at]) == by_date(events[..count])

  if count > 0 {
    sources_give_by_date(events, count - 1)
    filters_follow_sources(events, sources(events, count - 1), events[count - 1].date)
    prove events[..count][..count - 1] == events[..count - 1]
    prove by_date(events[..count]) == with_event(by_date(events[..count - 1]), events[count - 1])
  }
}

proof fn stable_sort_is_by_date(sorted: [Event], events: [Event]) {
  require sorted.sorted((a, b) => a.date < b.date)
  require keeps_ties(sorted, events, (a, b) => a.date < b.date)

  claim sorted == by_date(events)

  sources_give_by_date(events, events.size)
  keeps_ties_by_indexes(
    by_date(events),
    events,
    sources(events, events.size),
    (a, b) => a.date < b.date,
  )
  stable_sorts_agree(sorted, by_date(events), events, (a, b) => a.date < b.date)
}

proof fn by_date_splits(events: [Event], day: Date) {
  decreases events.size

  claim by_date(events) == by_date(up_to(events, day)) + by_date(later_than(events, day))

  if events.last() is some(last) {
    others = events[..events.size - 1]
    (early, late) = (up_to(others, day), later_than(others, day))
    by_date_splits(others, day)
    prove events == others + [last]
    days_of_joined(others, [last], day)
    by_date_adds(others, last)
    event_joins_its_side(by_date(early), by_date(late), last, day)
    if last.date <= day {
      prove up_to(events, day) == early + [last] and later_than(events, day) == late
      by_date_adds(early, last)
    } else {
      prove up_to(events, day) == early and later_than(events, day) == late + [last]
      by_date_adds(late, last)
    }
  }
}

proof fn day_is_a_prefix(history: [Event], day: Date) {
  spec events = by_date(history)
  spec count = events.count(event => event.date <= day)
  claim by_date(up_to(history, day)) == events[..count]
  claim if count > 0 { events[count - 1].date <= day }
  claim if every event in history { event.date <= day } { by_date(up_to(history, day)) == events }

  all_on_one_side(history, day)
  (early, late) = (by_date(up_to(history, day)), by_date(later_than(history, day)))
  by_date_splits(history, day)
  early_ones_are_counted(events, early, late, day)
}

proof fn early_ones_are_counted(events: [Event], early: [Event], late: [Event], day: Date) {
  require events == early + late
  require every one in early { one.date <= day }, every one in late { one.date > day }

  claim events.count(event => event.date <= day) == early.size

  prove early.count(event => event.date <= day) == early.size
}

proof fn each_day_is_allowed(land: Land, limit: Timeline<Area>, history: [Event]) {
  require are_allowed(land, limit, by_date(history))

  claim every day: Date { are_allowed(land, limit, by_date(up_to(history, day))) } by {
    day_is_a_prefix(history, day)
  }
}

proof fn prefix_is_allowed(land: Land, limit: Timeline<Area>, events: [Event], count: Int) {
  require 0 <= count <= events.size

  claim if are_allowed(land, limit, events) { are_allowed(land, limit, events[..count]) }
  claim every event: Event {
    if is_first_refused(land, limit, events[..count], event) {
      is_first_refused(land, limit, events, event)
    }
  }
}

proof fn harvests_come_last(history: [Event], blocks: [Text], date: Date) {
  decreases blocks.size

  claim by_date(up_to(history + harvests(blocks, date), date))
    == by_date(up_to(history, date)) + harvests(blocks, date)

  if blocks.last() is some(block) {
    others = blocks[..blocks.size - 1]
    harvests_come_last(history, others, date)
    harvest = Event { date, block, action: :harvest }
    before = history + harvests(others, date)
    prove harvests(blocks, date) == harvests(others, date) + [harvest]
    prove history + harvests(blocks, date) == before + [harvest]
    days_of_joined(before, [harvest], date)
    prove up_to(before + [harvest], date) == up_to(before, date) + [harvest]
    by_date_adds(up_to(before, date), harvest)
    all_on_one_side(by_date(up_to(before, date)), date)
  } else {
    prove history + harvests(blocks, date) == history
  }
}

proof fn harvests_fit_together(
  land: Land,
  limit: Timeline<Area>,
  past: [Event],
  blocks: [Text],
  date: Date,
) {
  decreases blocks.size

  spec events = past + harvests(blocks, date)
  claim are_allowed(land, limit, events)
    == (are_allowed(land, limit, past) and fit_together(land, limit.on(date), past, blocks, date))
  claim if are_allowed(land, limit, events) {
    covers_after(land, events) == covers_if_felled(land, past, blocks, date)
  }

  if blocks.last() is some(name) {
    others = blocks[..blocks.size - 1]
    harvests_fit_together(land, limit, past, others, date)
    harvest = Event { date, block: name, action: :harvest }
    prove events == past + harvests(others, date) + [harvest]
    one_more_is_allowed(land, limit, past + harvests(others, date), harvest)
    one_more_fits(land, limit, past, others, name, date)
    if are_allowed(land, limit, events) { one_more_is_felled(land, past, others, name, date) }
  }
}

proof fn one_more_is_allowed(land: Land, limit: Timeline<Area>, events: [Event], event: Event) {
  claim are_allowed(land, limit, events + [event])
    == (are_allowed(land, limit, events)
      and is_allowed(land, limit, covers_after(land, events), event))
}

proof fn one_more_is_felled(land: Land, past: [Event], others: [Text], name: Text, date: Date) {
  require not others.has(name)
  require covers_after(land, past + harvests(others, date))
    == covers_if_felled(land, past, others, date)

  spec before = past + harvests(others, date)
  spec after = before + [Event { date, block: name, action: :harvest }]
  claim covers_after(land, after) == covers_if_felled(land, past, others + [name], date)

  // The two lists agree block by block.
  prove every id, block in land.blocks {
    cover_after(block, after) == covers_if_felled(land, past, others + [name], date)[id]
  }
}

proof fn one_more_fits(
  land: Land,
  limit: Timeline<Area>,
  past: [Event],
  others: [Text],
  name: Text,
  date: Date,
) {
  spec before = covers_if_felled(land, past, others, date)
  spec all_fit = fit_together(land, limit.on(date), past, others + [name], date)
  spec others_fit = fit_together(land, limit.on(date), past, others, date)
  spec last_is_allowed =
    is_allowed(land, limit, before, Event { date, block: name, action: :harvest })
  claim all_fit == (others_fit and last_is_allowed)

  after = covers_if_felled(land, past, others + [name], date)
  openings.fits_with_less_open(land, before, after, limit.on(date))
  if others_fit and last_is_allowed and land.find(name) is some(id) {
    // A block that was named earlier would be open, so its harvest wouldn't be allowed.
    prove not others.has(name)
    prove every other in 0..after.size { other == id or after[other] == before[other] }
    harvest_keeps_others_fitting(land, before, after, name, limit.on(date))
    prove every other in others { land.find(other) is some(at) and after[at] is :open(_) }
  }
}

proof fn felled_blocks_fit(felled: Estate, past: [Event], blocks: [Text], date: Date) {
  require fit_together(felled.land, felled.limit.on(date), past, blocks, date)
  require felled.covers == covers_if_felled(felled.land, past, blocks, date)

  claim every name in blocks {
    felled.land.find(name) is some(id)
      and felled.covers[id] is :open(_)
      and fits(felled.land, felled.covers, id, felled.limit.on(date))
  }
}
