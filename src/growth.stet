// How old a block's trees are, and when they're expected to regrow and to reach felling age.
import time { Date }
import ./regrowth { Action, Cover, Duty, Months, Standard, leaves_trees }
import ./timeline { first_day }

// What the forester expects of a standard's trees. A plan and the warning of seedlings use it, but
// no event is judged by it.
pub data Growth {
  planting_after_months: Months,
  regrowth_months: Months,
  felling_age_months: Months,
}

// What's grown on one block. `planted` dates the trees that it starts out with.
pub data Crop { growth: Growth, planted: Date? = none }

// One block as its events have left it.
pub data Stand {
  growth: Growth,
  cover: Cover,
  trees_from: Date?,  // None if the block is bare, or if its trees are undated.
  base_day: Date,     // The day asked for, or its last event's if that's later.
}

pub fn Stand.new(crop: Crop, today: Date) -> Stand {
  Stand { growth: crop.growth, cover: :standing(none), trees_from: crop.planted, base_day: today }
}

pub fn Stand.after(self, action: Action, date: Date, standard: Standard) -> Stand
    fails regrowth.Refusal {
  claim succeeds == @cover.allows(action, date, standard)
  claim if succeeds {
    result.growth == @growth
      and result.cover == @cover.after(action, date, standard)
      and result.base_day == max(@base_day, date)
  }

  // Trees date from the first planting, or survey of enough stems, since the block was last bare.
  claim if succeeds and @cover.is_bare() and leaves_trees(action, standard) {
    result.trees_from == date
  }

  claim if succeeds and not @cover.is_bare() and not result.cover.is_bare() {
    result.trees_from == @trees_from
  }

  cover = @cover.after(action, date, standard)
  trees_from: Date? = if cover.is_bare() {
    none
  } else if @cover.is_bare() {
    date
  } else {
    @trees_from
  }

  Stand { growth: @growth, cover, trees_from, base_day: max(@base_day, date) }
}

// The date of the block's trees, actual or expected. It's none if they're undated.
pub fn Stand.trees_date(self) -> Date? {
  match @cover {
    :open(duty) if duty.stage is :bare => max(@expected_planting(duty), @base_day)
    else => @trees_from
  }
}

fn Stand.expected_planting(self, duty: Duty) -> Date {
  usual = duty.cleared_on.plus_months(@growth.planting_after_months) else return duty.replant_by
  min(usual, duty.replant_by)
}

// When an open block is expected to pass its survey. It's none if the block is standing, or if that
// would be after the year 9999.
pub fn Stand.passes_on(self) -> Date? {
  // No block is expected to pass on or before the day asked for, or the day of its own last event.
  claim if result is some(day) { @cover is :open(_) and day > @base_day }

  :open(duty) = @cover else return none
  grown = try (try @trees_date()).plus_months(@growth.regrowth_months)
  match duty.stage {
    :bare => grown
    :growing(survey_by) => max(max(grown, survey_by), try @base_day.plus_days(1))
  }
}

// When its trees reach felling age, which undated trees always have.
pub fn Stand.of_age_on(self) -> Date? {
  trees = @trees_date() else return first_day
  trees.plus_months(@growth.felling_age_months)
}

// Says that the base day has come, the block is standing, and its trees have reached felling age.
pub spec fn Stand.has_trees_on(self, day: Date) -> Bool {
  @base_day <= day
    and (@cover is :standing(_) or (@passes_on() is some(passes) and passes <= day))
    and if @trees_date() is some(trees) {
      trees.plus_months(@growth.felling_age_months) is some(of_age) and of_age <= day
    }
}

// The first day that it has trees to fell.
pub fn Stand.ready_on(self) -> Date? {
  claim every day: Date {
    @has_trees_on(day) == (result is some(ready) and ready <= day)
  }

  stands_on = if @cover.is_open() { try @passes_on() } else { @base_day }
  max(stands_on, try @of_age_on())
}
