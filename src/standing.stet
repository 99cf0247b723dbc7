// Where an estate stands on one day: its openings, the work that it owes, and what may be cut next.
import json { Json }
import time { Date }
import ./estate { Estate }
import ./land { Area, BlockId, Hectares }
import ./openings { Index, fits, holding, is_area_around, open_neighbors }
import ./regrowth { Duty, Work }

// Each block is in just one of the last five lists. Work is in order of its due date, and all else
// is in the order that the forester listed the blocks.
pub data Standing {
  date: Date,
  opening_limit_ha: Area,
  openings: List<Opening>,
  overdue: List<Task>,
  upcoming: List<Task>,
  may_fell: List<Fellable> = [],
  held_back: List<HeldBack> = [],
  too_large: List<TooLarge> = [],
}

pub Standing is Json

pub data Opening { blocks: List<Text>, area_ha: Hectares }
pub data Task { block: Text, work: Work }

// `opening_ha` is the opening that felling this block, and no other, would make.
pub data Fellable { block: Text, opening_ha: Hectares, regrown_on: Date? }
pub data HeldBack { block: Text, opening_ha: Hectares, open_neighbors: List<Text> }

// A block that's over the limit by itself, so that no neighbor's regrowth would free it.
pub data TooLarge { block: Text, area_ha: Area }

// The claims say for themselves what a duty owes, so that they'd catch a slip in `next_work`.
spec fn task_for(block: Text, duty: Duty) -> Task {
  match duty.stage {
    :bare => Task { block, work: Work { job: :replant, due: duty.replant_by } }
    :growing(due) => Task { block, work: Work { job: :survey, due } }
  }
}

spec fn is_owed(estate: Estate, task: Task) -> Bool {
  estate.land.find(task.block) is some(id)
    and estate.covers[id] is :open(duty)
    and task == task_for(task.block, duty)
}

spec fn Opening.is_true_of(self, estate: Estate) -> Bool {
  any found: openings.Opening {
    found.is_accurate(estate.land, estate.covers)
      and estate.land.are_names_of(@blocks, found.members)
      and @area_ha == found.area
  }
}

spec fn has_each_open_block_once(listed: [Opening], estate: Estate) -> Bool {
  every id, block in estate.land.blocks {
    listed.count(one => one.blocks.has(block.name))
      == if estate.covers[id] is :open(_) { 1 } else { 0 }
  }
}

spec fn Fellable.is_true_of(self, estate: Estate, limit: Area) -> Bool {
  estate.land.find(@block) is some(id)
    and estate.covers[id] == :standing(@regrown_on)
    and is_area_around(estate.land, estate.covers, id, @opening_ha)
    and @opening_ha <= limit
}

// It names all of the block's open neighbors and no other block, and there's always one to name.
spec fn HeldBack.is_true_of(self, estate: Estate, limit: Area) -> Bool {
  id = estate.land.find(@block) else return false
  estate.covers[id] is :standing(_)
    and is_area_around(estate.land, estate.covers, id, @opening_ha)
    and estate.land.blocks[id].area <= limit < @opening_ha
    and estate.land.are_names_of(@open_neighbors, holding(estate.land, estate.covers, id))
    and @open_neighbors.size > 0
}

spec fn TooLarge.is_true_of(self, estate: Estate, limit: Area) -> Bool {
  estate.land.find(@block) is some(id)
    and estate.covers[id] is :standing(_)
    and @area_ha == estate.land.blocks[id].area
    and @area_ha > limit
}

spec fn Standing.times_judged(self, name: Text) -> Int {
  @may_fell.count(one => one.block == name)
    + @held_back.count(one => one.block == name)
    + @too_large.count(one => one.block == name)
}

// For a day before the estate's last event, replay its history up to that day.
pub fn of(estate: Estate, today: Date) -> Standing {
  require not estate.has_event_after(today)

  spec todays_limit = estate.limit.on(today)
  claim result.date == today and result.opening_limit_ha == todays_limit

  // A block is offered just when it's standing and fits, which is what a harvest of it needs.
  claim every id, block in estate.land.blocks {
    result.may_fell.any(one => one.block == block.name)
      == (estate.covers[id] is :standing(_) and fits(estate.land, estate.covers, id, todays_limit))
  }

  // Each standing block is in just one of three lists, and what that says of it is true.
  claim every id, block in estate.land.blocks {
    result.times_judged(block.name) == if estate.covers[id] is :standing(_) { 1 } else { 0 }
  }

  claim every one in result.may_fell { one.is_true_of(estate, todays_limit) }
  claim every one in result.held_back { one.is_true_of(estate, todays_limit) }
  claim every one in result.too_large { one.is_true_of(estate, todays_limit) }

  // The openings are whole, have the right areas, and share out the open blocks between them.
  claim every one in result.openings { one.is_true_of(estate) }
  claim has_each_open_block_once(result.openings, estate)

  // No open block drops out of sight. Each has one task, and no other block has any.
  claim every id, block in estate.land.blocks {
    if estate.covers[id] is :open(duty) {
      result.overdue.has(task_for(block.name, duty))
        or result.upcoming.has(task_for(block.name, duty))
    }
  }

  claim every task in result.overdue { is_owed(estate, task) and today > task.work.due }
  claim every task in result.upcoming { is_owed(estate, task) and today <= task.work.due }
  claim every tasks in [result.overdue, result.upcoming] {
    tasks.all_distinct(task => task.block) and tasks.sorted((a, b) => a.work.due < b.work.due)
  }

  limit = estate.limit.on(today)
  index = Index(estate.land, estate.covers)
  tasks = tasks_of(estate)
  var standing = Standing {
    date: today,
    opening_limit_ha: limit,
    openings: openings_of(estate, index),
    overdue: tasks.filter(task => task.work.is_overdue(today)),
    upcoming: tasks.filter(task => not task.work.is_overdue(today)),
  }

  for id, cover in estate.covers {
    invariant every other, listed in estate.land.blocks {
      standing.may_fell.any(one => one.block == listed.name)
        == (other < id
          and estate.covers[other] is :standing(_)
          and fits(estate.land, estate.covers, other, limit))
    }

    invariant every other, listed in estate.land.blocks {
      standing.times_judged(listed.name)
        == if other < id and estate.covers[other] is :standing(_) { 1 } else { 0 }
    }

    invariant every one in standing.may_fell { one.is_true_of(estate, limit) }
    invariant every one in standing.held_back { one.is_true_of(estate, limit) }
    invariant every one in standing.too_large { one.is_true_of(estate, limit) }

    :standing(regrown_on) = cover else continue
    block = estate.land.blocks[id]
    opening_ha = index.area_if_felled(estate.land, estate.covers, id)
    if opening_ha <= limit {
      standing.may_fell.push(Fellable { block: block.name, opening_ha, regrown_on })
    } else if block.area <= limit {
      names = names_holding(estate, id)
      standing.held_back.push(HeldBack { block: block.name, opening_ha, open_neighbors: names })
    } else {
      standing.too_large.push(TooLarge { block: block.name, area_ha: block.area })
    }
  }

  standing
}

fn openings_of(estate: Estate, index: Index) -> List<Opening> {
  proved require index.describes(estate.land, estate.covers)

  claim every one in result { one.is_true_of(estate) }
  claim has_each_open_block_once(result, estate)

  listed = index.openings.map(one => Opening {
    blocks: estate.land.names_of(one.members),
    area_ha: one.area,
  })

  prove every at, one in listed {
    estate.land.are_names_of(one.blocks, index.openings[at].members)
  }

  prove every id, block in estate.land.blocks {
    every at, one in listed {
      one.blocks.has(block.name) == index.openings[at].members.has(id)
    }
  }

  listed
}

fn names_holding(estate: Estate, id: BlockId) -> List<Text> {
  require 0 <= id < estate.covers.size

  claim estate.land.are_names_of(result, holding(estate.land, estate.covers, id))

  estate.land.names_of(open_neighbors(estate.land, estate.covers, id))
}

// The earliest due comes first.
fn tasks_of(estate: Estate) -> List<Task> {
  claim every id, block in estate.land.blocks {
    if estate.covers[id] is :open(duty) { result.has(task_for(block.name, duty)) }
  }

  claim result.all_distinct(task => task.block) and every task in result { is_owed(estate, task) }
  claim result.sorted((a, b) => a.work.due < b.work.due)

  var tasks = List<Task>()
  for id, cover in estate.covers {
    invariant every task in tasks { is_owed(estate, task) }
    invariant every task in tasks { estate.land.find(task.block) is some(done) and done < id }
    invariant tasks.all_distinct(task => task.block)

    :open(duty) = cover else continue
    tasks.push(Task { block: estate.land.blocks[id].name, work: duty.next_work() })
  }

  tasks.sort_by(task => task.work.due)
  tasks
}
