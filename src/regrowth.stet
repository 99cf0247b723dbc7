// The life of one block: what opens it, what it then owes, and what closes it again.
import time { Date }

pub type Months = Int where it >= 1
pub type StemsPerHectare = Int where it >= 0
pub type Meters = Decimal(2) where it >= 0

// What a block's young trees have to reach, and how long the forester has for each job.
pub data Standard {
  replant_within_months: Months,
  survey_within_months: Months,
  min_stems_per_ha: StemsPerHectare,
  min_height_m: Meters,
} where min_stems_per_ha >= 1, "min_stems_per_ha must be at least 1, or bare ground would pass"

pub data Survey { stems_per_ha: StemsPerHectare, height_m: Meters }

pub type Action =
  | harvest
  | fire
  | loss     // The trees were lost in some other way, such as to the wind.
  | salvage  // Dead timber was taken from an open block.
  | planting
  | survey(Survey)

pub fn Action.noun(self) -> Str {
  match self {
    :harvest => "harvest"
    :fire => "burning"
    :loss => "loss"
    :salvage => "salvage"
    :planting => "planting"
    :survey(_) => "survey"
  }
}

// `regrown_on` is the date of the survey that closed the block, if it has ever been open.
pub type Cover = standing(regrown_on: Date?) | open(Duty)

pub data Duty {
  // The latest harvest, fire or loss, which may be after the one that set the deadline.
  cleared_on: Date,
  replant_by: Date,
  stage: Stage,
}

pub type Stage = bare | growing(survey_by: Date)

pub table Refusal   | message: Str {
  already_open      | "the block is already open"
  not_open          | "the block isn't open, so a harvest, a fire or a loss may be missing before this"
  too_soon          | "a survey on the day of a harvest, a fire or a loss can't show regrowth"
  past_the_calendar | "its deadline would fall after the year 9999"
}

pub fn Cover.is_open(self) -> Bool { self is :open(_) }

pub fn Cover.is_bare(self) -> Bool { self is :open(duty) and duty.stage is :bare }

pub spec fn is_passing_survey(action: Action, standard: Standard) -> Bool {
  action is :survey(survey)
    and survey.stems_per_ha >= standard.min_stems_per_ha
    and survey.height_m >= standard.min_height_m
}

pub spec fn leaves_trees(action: Action, standard: Standard) -> Bool {
  action is :planting
    or (action is :survey(survey) and survey.stems_per_ha >= standard.min_stems_per_ha)
}

// Says that the action suits the block, and that any deadline which it sets is in the calendar.
pub spec fn Cover.allows(self, action: Action, date: Date, standard: Standard) -> Bool {
  can_date_replanting = date.plus_months(standard.replant_within_months) is not none
  can_date_survey = date.plus_months(standard.survey_within_months) is not none
  passes = is_passing_survey(action, standard)
  match action {
    :harvest => self is :standing(_) and can_date_replanting
    :fire | :loss => self is :open(_) or can_date_replanting
    :salvage => self is :open(_)
    :planting => self is :open(duty) and (duty.stage is :growing(_) or can_date_survey)
    :survey(survey) => match self {
      :standing(_) => survey.stems_per_ha >= 1 and survey.height_m >= standard.min_height_m
      :open(duty) => not leaves_trees(action, standard)
        or (date > duty.cleared_on and (passes or can_date_survey))
    }
  }
}

pub spec fn Refusal.is_true_of(
  self,
  cover: Cover,
  action: Action,
  date: Date,
  standard: Standard,
) -> Bool {
  match self {
    :already_open => cover is :open(_) and action is :harvest
    :not_open => cover is :standing(_) and action is :salvage | :planting | :survey(_)
    :too_soon => action is :survey(_) and cover is :open(duty) and date <= duty.cleared_on
    :past_the_calendar => match cover {
      :standing(_) => date.plus_months(standard.replant_within_months) is none
      :open(_) => date.plus_months(standard.survey_within_months) is none
    }
  }
}

// Returns the block's cover after the action. The limit on openings is the estate's to apply.
pub fn Cover.after(self, action: Action, date: Date, standard: Standard) -> Cover fails Refusal {
  // 1. What's accepted
  // It's refused just when it doesn't suit the block, and the reason is true.
  claim succeeds == @allows(action, date, standard)
  claim if fails reason { reason.is_true_of(self, action, date, standard) }

  // News that an open block has lost its trees is never turned away, whenever it comes.
  claim if self is :open(_) and action is not :harvest and not leaves_trees(action, standard) {
    succeeds
  }

  // Nor is news that a standing block has tall trees, however few are left.
  claim if self is :standing(_) and action is :survey(survey) {
    succeeds == (survey.stems_per_ha > 0 and survey.height_m >= standard.min_height_m)
  }

  // 2. What opens and closes the block
  // A harvest, a fire or a loss leaves the block open, and nothing else opens it.
  claim if succeeds and action is :harvest | :fire | :loss {
    result is :open(duty) and duty.stage is :bare
  }

  claim if succeeds and self is :standing(_) and action is :salvage | :planting | :survey(_) {
    result == self
  }

  // An open block is closed by a passing survey from after its clearing, and by nothing else.
  claim if self is :open(duty) {
    (succeeds and result is :standing(_))
      == (is_passing_survey(action, standard) and date > duty.cleared_on)
  }

  claim if succeeds and self is :open(_) and result is :standing(regrown_on) { regrown_on == date }

  // Whatever the standard, ground with no trees on it never comes to count as forest.
  claim if succeeds and action is :survey(survey) and survey.stems_per_ha == 0 {
    result is :open(duty) and duty.stage is :bare
  }

  // Salvage neither frees a neighbor nor buys time.
  claim if succeeds and action is :salvage { result == self }

  // 3. An open block's dates
  // It keeps the day of its latest clearing.
  claim if succeeds and result is :open(duty) {
    if action is :harvest | :fire | :loss {
      duty.cleared_on == date
    } else {
      self is :open(earlier) and duty.cleared_on == earlier.cleared_on
    }
  }

  // The deadline is set when the block opens, and never moves.
  claim if succeeds and result is :open(duty) {
    match self {
      :standing(_) => date.plus_months(standard.replant_within_months) == duty.replant_by
      :open(earlier) => duty.replant_by == earlier.replant_by
    }
  }

  // Live trees owe a survey, counted from their first planting or their latest survey.
  claim if succeeds and self is :open(earlier) and result is :open(duty) {
    if action is :salvage or (action is :planting and earlier.stage is :growing(_)) {
      duty.stage == earlier.stage
    } else if leaves_trees(action, standard) {
      duty.stage is :growing(due) and date.plus_months(standard.survey_within_months) == due
    } else {
      duty.stage is :bare
    }
  }

  if self is :open(duty) { return duty.after(action, date, standard) }

  match action {
    :harvest | :fire | :loss => {
      replant_by = deadline(date, standard.replant_within_months)
      :open(Duty { cleared_on: date, replant_by, stage: :bare })
    }
    :survey(survey) if standard.is_still_forest(survey) => self
    :salvage | :planting | :survey(_) => fail :not_open
  }
}

fn Duty.after(self, action: Action, date: Date, standard: Standard) -> Cover fails Refusal {
  match action {
    :harvest => fail :already_open
    :fire | :loss => :open(Duty { ..self, cleared_on: date, stage: :bare })
    :salvage => :open(self)
    // Filling gaps doesn't put off the survey, or a block could go unmeasured for ever.
    :planting if @stage is :growing(_) => :open(self)
    :planting => :open(@growing_from(date, standard))
    :survey(survey) => match standard.judge(survey) {
      :passed | :too_short if date <= @cleared_on => fail :too_soon
      :passed => :standing(date)
      :too_short => :open(@growing_from(date, standard))
      :too_sparse => :open(Duty { ..self, stage: :bare })
    }
  }
}

fn Duty.growing_from(self, date: Date, standard: Standard) -> Duty fails Refusal {
  Duty { ..self, stage: :growing(deadline(date, standard.survey_within_months)) }
}

type Verdict = passed | too_short | too_sparse

fn Standard.judge(self, survey: Survey) -> Verdict {
  if survey.stems_per_ha < @min_stems_per_ha { return :too_sparse }
  if survey.height_m < @min_height_m { :too_short } else { :passed }
}

// A standing block may have been thinned, so it isn't held to the count that seedlings are.
fn Standard.is_still_forest(self, survey: Survey) -> Bool {
  survey.stems_per_ha >= 1 and survey.height_m >= @min_height_m
}

fn deadline(start: Date, months: Months) -> Date fails Refusal {
  start.plus_months(months) else fail :past_the_calendar
}

pub type Job = replant | survey
pub data Work { job: Job, due: Date }

// Work that's done on the day that it's due is on time.
pub fn Work.is_overdue(self, today: Date) -> Bool { today > @due }

pub fn Duty.next_work(self) -> Work {
  match @stage {
    :bare => Work { job: :replant, due: @replant_by }
    :growing(survey_by) => Work { job: :survey, due: survey_by }
  }
}
