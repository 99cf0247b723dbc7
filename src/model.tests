// Compares the library with a slow model, which keeps only the events that it accepted and works
// every answer out from those. It shares the library's data types, but none of its rules.
import random
import time { Date }
import ./estate { Estate, Event }
import ./land { Area, Hectares, Land, Listing }
import ./regrowth { Action, Standard, Work }
import ./samples { day, passing, radiata, too_short, too_sparse }
import ./standing { Fellable, HeldBack, Opening, Standing, Task, TooLarge }

data Model { blocks: List<Listing>, limit: Area, events: List<Event> = [] }

fn is_clearing(event: Event) -> Bool { event.action is :harvest | :fire }

fn leaves_trees(event: Event, block: Listing) -> Bool {
  event.action is :planting
    or (event.action is :survey(survey) and survey.stems_per_ha >= block.standard.min_stems_per_ha)
}

fn passes(event: Event, block: Listing) -> Bool {
  leaves_trees(event, block)
    and event.action is :survey(survey)
    and survey.height_m >= block.standard.min_height_m
}

fn touch(a: Listing, b: Listing) -> Bool { a.neighbors.has(b.name) or b.neighbors.has(a.name) }
fn names(blocks: [Listing]) -> List<Text> { blocks.map(block => block.name) }
fn area(blocks: [Listing]) -> Hectares { blocks.sum(block => block.area) }

fn months_after(date: Date, months: Int) -> Date {
  date.plus_months(months) else panic("the test stays inside the calendar")
}

// A block's events since its last passing survey.
fn Model.open_spell(self, block: Listing) -> List<Event> {
  own = @events.filter(event => event.block == block.name)
  last_pass = own.find_last_where(event => passes(event, block)) else return own
  copy own[last_pass + 1..]
}

fn Model.is_open(self, block: Listing) -> Bool { @open_spell(block).any(is_clearing) }

fn Model.regrown_on(self, block: Listing) -> Date? {
  own = @events.filter(event => event.block == block.name)
  cleared = try own.find_last_where(is_clearing)
  own[cleared..].first_where(event => passes(event, block))?.date
}

fn Model.opening(self, start: Listing) -> List<Listing> {
  open = @blocks.filter(block => block == start or @is_open(block))
  var joined: List<Listing> = [start]
  for _ in open {
    joined = open.filter(block => joined.any(member => member == block or touch(member, block)))
  }

  joined
}

fn Model.accepts(self, event: Event, block: Listing) -> Bool {
  match event.action {
    :harvest => not @is_open(block) and area(@opening(block)) <= @limit
    :fire => true
    :planting => @is_open(block)
    :survey(_) if not @is_open(block) => passes(event, block)
    :survey(_) => not @open_spell(block).any(past => is_clearing(past) and past.date == event.date)
  }
}

fn Model.work(self, block: Listing) -> Work {
  spell = @open_spell(block)
  last_loss = spell.find_last_where(event => not leaves_trees(event, block))
    else panic("an open block was cleared")
  growth = spell[last_loss + 1..]
  if growth.is_empty() {
    return Work {
      job: :replant,
      due: months_after(spell[0].date, block.standard.replant_within_months),
    }
  }

  since = growth.last_where(event => event.action is :survey(_))?.date else growth[0].date
  Work { job: :survey, due: months_after(since, block.standard.survey_within_months) }
}

fn Model.standing(self, date: Date) -> Standing {
  var all = Standing { date, opening_limit_ha: @limit, openings: [], overdue: [], upcoming: [] }
  for listing in @blocks {
    block = listing.name
    joined = @opening(listing)
    opening_ha = area(joined)
    if @is_open(listing) {
      if joined[0] == listing {
        all.openings.push(Opening { blocks: names(joined), area_ha: opening_ha })
      }

      task = Task { block, work: @work(listing) }
      if task.work.due < date { all.overdue.push(task) } else { all.upcoming.push(task) }
    } else if listing.area > @limit {
      all.too_large.push(TooLarge { block, area_ha: listing.area })
    } else if opening_ha > @limit {
      open_neighbors = names(joined.filter(other => touch(listing, other)))
      all.held_back.push(HeldBack { block, opening_ha, open_neighbors })
    } else {
      all.may_fell.push(Fellable { block, opening_ha, regrown_on: @regrown_on(listing) })
    }
  }

  all.overdue.sort_by(task => task.work.due)
  all.upcoming.sort_by(task => task.work.due)
  all
}

// Whole hectares and whole months make exact ties with the limit and the deadlines common.
fn random_model(edit rng: random.Rng) -> Model {
  hasty = Standard { ..radiata, replant_within_months: 3, survey_within_months: 2, min_height_m: 1 }
  count = 1 + rng.below(8)
  var blocks = List<Listing>()
  for id in 0..count {
    others = List.filled_by(rng.below(4), _ => rng.below(count)).filter(other => other != id)
    blocks.push(Listing {
      name: "B{id}",
      area: Hectares.units(10_000 * (1 + rng.below(5))),
      standard: if rng.below(2) == 0 { radiata } else { hasty },
      neighbors: others.map(other => "B{other}"),
    })
  }

  Model { blocks, limit: Hectares.units(10_000 * (3 + rng.below(12))) }
}

const actions: List<Action> = [
  :harvest,
  :harvest,
  :fire,
  :planting,
  passing,
  passing,
  too_short,
  too_sparse,
]

test "the library and the model agree after every event of a random history" (seed: u64) {
  var rng = random.new(seed)
  var model = random_model(edit rng)
  var real = Estate(Land(model.blocks), model.limit), date = day("2020-01-15")
  for _ in 0..60 {
    date = months_after(date, rng.below(3))
    block = model.blocks[rng.below(model.blocks.size)]
    event = Event { date, block: block.name, action: actions[rng.below(actions.size)] }
    if model.accepts(event, block) {
      real.record(event)
      model.events.push(event)
    } else {
      expect real.record(event) fails _
    }

    expect standing.of(real, date) == model.standing(date)
  }
}
