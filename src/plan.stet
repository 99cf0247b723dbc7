// Plans when each block can be felled.
import json { Json }
import time { Date }
import ./estate { Event, RefusedEvent, are_allowed, by_date, harvests, is_first_refused, up_to }
import ./growth { Crop }
import ./land { Area, BlockId, Land }
import ./regrowth { Survey }
import ./schedule { Placed, Schedule, Wait }
import ./season { ClosedMonths }
import ./timeline { Timeline, first_day }

// The blocks are placed as they're named. With none, all are, as they reach felling age.
pub data Request {
  date: Date,
  blocks: List<Text> = [],
  yearly_ha: Area? = none,
  closed_months: ClosedMonths = [],
}

// Each list is by date, and then in the order that the forester listed the blocks.
pub data Plan { date: Date, harvests: List<Harvest>, regrowth: List<Pass>, no_day: List<NoDay> }

pub Plan is Json

// There's no reason for a harvest that's placed on the day asked for.
pub data Harvest { date: Date, block: Text, area_ha: Area, reason: Reason? }

// Why a harvest has its day. It waited for one of four things, or the history already has it.
pub type Reason = trees | room | yearly_cut | season | entered

table reason_for(wait: Wait) -> Reason {
  :trees      => :trees
  :room       => :room
  :yearly_cut => :yearly_cut
  :season     => :season
}

// The day that an open block is expected to pass its survey.
pub data Pass { date: Date, block: Text }

pub data NoDay { block: Text, area_ha: Area }

pub type WrongName = unknown(Text) | repeated(Text)

WrongName is Shown {
  fn text(self) -> Text {
    match self {
      :unknown(block) => "there's no block named {block}"
      :repeated(block) => "block {block} is named twice"
    }
  }
}

// `crops` has each block's, by its id.
pub fn of(
  land: Land,
  limit: Timeline<Area>,
  history: [Event],
  crops: [Crop],
  request: Request,
) -> Plan fails WrongName | RefusedEvent {
  require crops.size == land.blocks.size

  // It's refused just for a wrong name, or for the first event of the history that isn't allowed.
  claim succeeds == (are_right(land, request.blocks) and are_allowed(land, limit, by_date(history)))
  claim if fails RefusedEvent(refused) {
    is_first_refused(land, limit, by_date(history), refused.event)
  }

  // The plan can be entered, with its passing surveys, and then no day's replay is refused.
  claim if succeeds {
    every day: Date {
      are_allowed(land, limit, by_date(up_to(result.entered_in(land, history), day)))
    }
  }

  // `check` approves the first day's harvests together, which takes no expected survey.
  claim if succeeds {
    result.date == request.date
      and are_allowed(land, limit, by_date(history + harvests(result.first_blocks(), request.date)))
  }

  // No harvest is in a closed month, unless the history already has it on that day.
  claim if succeeds {
    every one in result.harvests { keeps_season(request, history, one.block, one.date) }
  }

  named = ids_of(land, request.blocks)
  var schedule =
    Schedule(land, limit, history, crops, request.date, request.yearly_ha, request.closed_months)
  entered = first_harvests_after(history, request.date)
  var outcomes = Map<BlockId, Outcome>()
  for id in if named.is_empty() { by_felling_age(schedule) } else { named } {
    invariant every done, outcome in outcomes {
      0 <= done < land.blocks.size
        and if outcome.harvest_date() is some(date) {
          keeps_season(request, history, land.blocks[done].name, date)
        }
    }

    outcomes[id] = if entered.get(land.blocks[id].name) is some(date) {
      :entered(date)
    } else if schedule.place(id) is some(placed) {
      :placed(placed)
    } else {
      :no_day
    }
  }

  plan = lists(schedule, outcomes)
  plan.verify(land, limit, history) catch e { panic("a plan can always be entered, but {e}") }
  plan
}

// What became of a block that was asked about.
type Outcome = entered(Date) | placed(Placed) | no_day

spec fn Outcome.harvest_date(self) -> Date? {
  match self {
    :entered(date) => date
    :placed(placed) => placed.date
    :no_day => none
  }
}

spec fn keeps_season(request: Request, history: [Event], block: Text, date: Date) -> Bool {
  not request.closed_months.has(date.month) or has_harvest(history, block, date)
}

spec fn has_harvest(history: [Event], block: Text, date: Date) -> Bool {
  any event in history {
    event.action is :harvest and event.block == block and event.date == date
  }
}

spec fn are_right(land: Land, names: [Text]) -> Bool {
  names.all_distinct(name => name) and every name in names { land.find(name) is not none }
}

fn ids_of(land: Land, names: [Text]) -> List<BlockId> fails WrongName {
  claim succeeds == are_right(land, names)
  claim if succeeds {
    result.size == names.size and every at, name in names { land.find(name) == result[at] }
  }

  var ids = List<BlockId>(), seen = Set<BlockId>()
  for done, name in names {
    invariant ids.size == done and every at in 0..done { land.find(names[at]) == ids[at] }
    invariant every id: BlockId { seen.has(id) == ids.has(id) }

    id = land.find(name) else fail :unknown(name)
    if not seen.add(id) { fail :repeated(name) }
    ids.push(id)
  }

  ids
}

fn by_felling_age(schedule: Schedule) -> List<BlockId> {
  List.filled_by(schedule.stands.size, id => id).sorted_by(id => {
    of_age = schedule.stands[id].of_age_on()
    (of_age is none, of_age else first_day)  // Those that never reach it go last.
  })
}

fn first_harvests_after(history: [Event], today: Date) -> Map<Text, Date> {
  claim every block, date in result { has_harvest(history, block, date) }

  var firsts = Map<Text, Date>()
  for event in history {
    if event.action is :harvest and event.date > today {
      firsts[event.block] = min(event.date, firsts.get(event.block) else event.date)
    }
  }

  firsts
}

spec fn Harvest.is_among(self, land: Land, outcomes: Map<BlockId, Outcome>) -> Bool {
  any id, block in land.blocks {
    block.name == @block and outcomes.get(id) is some(outcome) and outcome.harvest_date() == @date
  }
}

// Every open block's pass is listed, whether or not it was asked about.
fn lists(schedule: Schedule, outcomes: Map<BlockId, Outcome>) -> Plan {
  claim result.date == schedule.today
  claim every one in result.harvests { one.is_among(schedule.land, outcomes) }

  var plan = Plan { date: schedule.today, harvests: [], regrowth: [], no_day: [] }
  for id, one in schedule.land.blocks {
    (block, area_ha) = (one.name, one.area)
    if schedule.stands[id].passes_on() is some(date) { plan.regrowth.push(Pass { date, block }) }

    outcome = outcomes.get(id) else continue
    match outcome {
      :entered(date) => plan.harvests.push(Harvest { date, block, area_ha, reason: :entered })
      :placed(placed) => {
        reason = placed.waits_for.map(reason_for)
        plan.harvests.push(Harvest { date: placed.date, block, area_ha, reason })
        if placed.passes_on is some(date) { plan.regrowth.push(Pass { date, block }) }
      }
      :no_day => plan.no_day.push(NoDay { block, area_ha })
    }
  }

  plan.harvests.sort_by(harvest => harvest.date)
  plan.regrowth.sort_by(pass => pass.date)
  plan
}

// The history, with a passing survey first on each expected day, and the placed harvests last on
// theirs.
pub fn Plan.entered_in(self, land: Land, history: [Event]) -> List<Event> {
  surveys = @regrowth.map(pass => {
    id = land.find(pass.block) else panic("a plan names only the land's blocks")
    standard = land.blocks[id].standard_on(pass.date)
    least = Survey { stems_per_ha: standard.min_stems_per_ha, height_m: standard.min_height_m }
    Event { date: pass.date, block: pass.block, action: :survey(least) }
  })

  placed = @harvests
    .filter(one => one.reason != :entered)
    .map(one => Event { date: one.date, block: one.block, action: :harvest })
  surveys + history + placed
}

// The blocks that are felled on the day asked for.
pub fn Plan.first_blocks(self) -> List<Text> {
  @harvests.filter(one => one.date == @date).map(one => one.block)
}

// The schedule only proposes. The estate's own rules, which are proved, have the last word.
fn Plan.verify(self, land: Land, limit: Timeline<Area>, history: [Event]) fails RefusedEvent {
  claim if succeeds {
    every day: Date {
      are_allowed(land, limit, by_date(up_to(@entered_in(land, history), day)))
    }
  }

  claim if succeeds {
    are_allowed(land, limit, by_date(history + harvests(@first_blocks(), @date)))
  }

  estate.check_history(land, limit, @entered_in(land, history))
  _ = estate.after_felling(land, limit, history, @first_blocks(), @date)
}
