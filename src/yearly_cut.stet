// How much more may be felled in each calendar year.
import time { Date, Year }
import ./estate { Event }
import ./land { Area, Hectares, Land }

pub type YearlyCut {
  pub readonly most: Area?,    // None if any area may be felled.
  left: Map<Year, Allowance>,  // For the years that have a harvest.
  counted: ProofOnly<List<(Year, Area)>> = proof_only([]),
}
  claim if @most is some(most) {
    every year: Year {
      (@left.get(year) else most).units == max(most.units - @felled_in(year), 0)
    }
  }

// The square meters that have been counted for that year.
pub spec fn YearlyCut.felled_in(self, year: Year) -> Int {
  @counted.sum(one => if one.0 == year { one.1.units } else { 0 })
}

type Allowance = Hectares where it >= 0

pub fn YearlyCut.new(most: Area?) -> YearlyCut {
  claim result.most == most and every year: Year { result.felled_in(year) == 0 }

  YearlyCut { most, left: Map() }
}

// The square meters that these events fell in that year.
pub spec fn harvested_in(land: Land, events: [Event], year: Year) -> Int {
  events.sum(event => {
    is_counted = event.action is :harvest and event.date.year == year
    if is_counted and land.find(event.block) is some(id) { land.blocks[id].area.units } else { 0 }
  })
}

// Counts every harvest among the events, and nothing else.
pub fn YearlyCut.after(land: Land, events: [Event], most: Area?) -> YearlyCut {
  claim result.most == most
    and every year: Year { result.felled_in(year) == harvested_in(land, events, year) }

  var cut = YearlyCut(most)
  for at, event in events {
    invariant cut.most == most and every year: Year {
      cut.felled_in(year) == harvested_in(land, events[..at], year)
    }

    if event.action is :harvest and land.find(event.block) is some(id) {
      cut.add(event.date, land.blocks[id].area)
    }
  }

  cut
}

// Counts a harvest. The history's may be over the yearly cut, and then nothing is left of it.
pub fn YearlyCut.add(edit self, day: Date, area: Area) {
  claim @most == old @most and every year: Year {
    @felled_in(year) == (old self).felled_in(year) + if year == day.year { area.units } else { 0 }
  }

  @counted = proof_only(@counted + [(day.year, area)])
  most = @most else return
  left: Hectares = @left.get(day.year) else most
  @left[day.year] = max(left - area, 0)
}

pub spec fn YearlyCut.has_left(self, year: Year, area: Area) -> Bool {
  if @most is some(most) { @felled_in(year) + area.units <= most.units }
}

pub fn YearlyCut.allows(self, day: Date, area: Area) -> Bool {
  claim result == @has_left(day.year, area)

  most = @most else return true
  area <= (@left.get(day.year) else most)
}

// The next 1 January, if the calendar has one.
pub fn new_year_after(day: Date) -> Date? { Date.of(day.year + 1, 1, 1) }
