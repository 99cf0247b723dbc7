part of estate

// What a block's cover says about the events that led to it, whatever order they're listed in.
spec fn sums_up(cover: Cover, block: Block, events: [Event]) -> Bool {
  match cover {
    :standing(_) => every event in events { not awaits_regrowth(block, events, event) }
    :open(duty) => is_first_deadline(block, events, duty.replant_by) and every event in events {
      if clears(event, block) { event.date <= duty.cleared_on }
    }
  }
}

spec fn suit(block: Block, events: [Event]) -> Bool {
  every at, event in events {
    if event.block == block.name {
      cover_after(block, events[..at])
        .allows(event.action, event.date, block.standard.on(event.date))
    }
  }
}

proof fn one_more_event(block: Block, events: [Event], before: Cover, event: Event, after: Cover) {
  require sums_up(before, block, events), every past in events { past.date <= event.date }
  require if event.block == block.name {
    before.after(event.action, event.date, block.standard.on(event.date)) returns cover
      and cover == after
  } else {
    after == before
  }

  claim sums_up(after, block, events + [event])
}

proof fn cover_sums_up_events(block: Block, events: [Event]) {
  require events.sorted((a, b) => a.date < b.date), suit(block, events)
  decreases events.size

  claim sums_up(cover_after(block, events), block, events)

  if events.last() is some(last) {
    earlier = events[..events.size - 1]
    cover_sums_up_events(block, earlier)
    one_more_event(block, earlier, cover_after(block, earlier), last, cover_after(block, events))
  }
}

proof fn covers_follow_history(
  land: Land,
  limit: Timeline<Area>,
  events: [Event],
  listed: [Event],
) {
  require events.sorted((a, b) => a.date < b.date), are_allowed(land, limit, events)
  require every event in events { listed.has(event) }, every event in listed { events.has(event) }

  claim every block in land.blocks { sums_up(cover_after(block, events), block, listed) } by {
    cover_sums_up_events(block, events)
  }
}

proof fn harvest_keeps_others_fitting(
  land: Land,
  before: [Cover],
  after: [Cover],
  name: Text,
  limit: Area,
) {
  require before.size == land.blocks.size, after.size == land.blocks.size
  require land.find(name) is some(id) and fits(land, after, id, limit)
  require every id, block in land.blocks { block.name == name or after[id] == before[id] }

  claim every id in 0..after.size {
    if after[id] is :open(_) and fits(land, before, id, limit) { fits(land, after, id, limit) }
  } by {
    if land.find(name) is some(felled) {
      openings.earlier_opening_still_fits(land, before, after, felled, id, limit)
    }
  }
}
