// How old a block's trees are, and when they're expected to regrow and to reach felling age.
import time { Date }
import ./regrowth { Months }

// What the forester expects of a standard's trees. Only a plan heeds it.
pub data Growth {
  planting_after_months: Months,
  regrowth_months: Months,
  felling_age_months: Months,
}

// What's grown on one block. `planted` dates the trees that it starts out with.
pub data Crop { growth: Growth, planted: Date? = none }
