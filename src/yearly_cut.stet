// How much more may be felled in each calendar year.
import time { Date, Year }
import ./land { Area, Hectares }
import ./timeline { last_day }

pub type YearlyCut {
  pub readonly most: Area?,    // None if any area may be felled.
  left: Map<Year, Allowance>,  // For the years that have a harvest.
}

type Allowance = Hectares where it >= 0

pub fn YearlyCut.new(most: Area?) -> YearlyCut { YearlyCut { most, left: Map() } }

// Counts a harvest. The history's may be over the yearly cut, and then nothing is left of it.
pub fn YearlyCut.add(edit self, day: Date, area: Area) {
  most = @most else return
  left: Hectares = @left.get(day.year) else most
  @left[day.year] = max(left - area, 0)
}

pub fn YearlyCut.allows(self, day: Date, area: Area) -> Bool {
  most = @most else return true
  area <= (@left.get(day.year) else most)
}

// The next 1 January, or else the calendar's last day.
pub fn new_year_after(day: Date) -> Date { Date.of(day.year + 1, 1, 1) else last_day }
