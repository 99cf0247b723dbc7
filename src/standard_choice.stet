// What a block is judged by can change in two ways. A standard's figures may be revised, which its
// `Editions` record, and the block may be given another standard, which its `StandardChoice` does.
// The two aren't merged, or every such block would need its own copy of all the earlier rules.
import time { Date }
import ./regrowth { Standard }
import ./someday { is_before, sooner }
import ./timeline { Period, Timeline, first_repeated_until, is_in_force, period_on }

// One standard, such as radiata's, with its figures as they've changed.
pub type Editions = Timeline<Standard>

// Which standard a block has on each day. Unlike a Timeline, it can be made with two periods that
// end on one day. It's the land that refuses those, in turn with the block's other faults.
pub type StandardChoice { pub readonly own: Editions, pub readonly earlier: List<Period<Editions>> }
  claim @earlier.sorted((a, b) => a.until < b.until)

// Says that on every day, it gives the standard that these put in force.
pub spec fn StandardChoice.follows(self, own: Editions, earlier: [Period<Editions>]) -> Bool {
  every day: Date { is_in_force(@chosen_on(day), day, own, earlier) }
}

// The earlier standards may be in any order.
pub fn StandardChoice.new(own: Editions, earlier: [Period<Editions>] = []) -> StandardChoice {
  claim result.follows(own, earlier)
  claim result.earlier.all_distinct(period => period.until)
    == earlier.all_distinct(period => period.until)

  StandardChoice { own, earlier: earlier.sorted_by(period => period.until) }
}

// The first day on which two of its earlier standards end.
pub fn StandardChoice.repeated_until(self) -> Date? {
  claim (result is none) == @earlier.all_distinct(period => period.until)

  first_repeated_until(@earlier)
}

pub fn StandardChoice.chosen_on(self, day: Date) -> Editions {
  claim is_in_force(result, day, @own, @earlier)

  period_on(@earlier, day)?.rule else @own
}

pub fn StandardChoice.figures_on(self, day: Date) -> Standard { @chosen_on(day).on(day) }

// The first day of the block's next standard or figures, if either changes again.
pub fn StandardChoice.next_change(self, day: Date) -> Date? {
  claim is_before(day, result)
  claim every later: Date {
    if day <= later and is_before(later, result) { @figures_on(later) == @figures_on(day) }
  }

  sooner(@next_choice(day), @chosen_on(day).next_change(day))
}

// The first day of the block's next standard, if there's one.
fn StandardChoice.next_choice(self, day: Date) -> Date? {
  claim is_before(day, result)
  claim every later: Date {
    if day <= later and is_before(later, result) { identical(@chosen_on(later), @chosen_on(day)) }
  }

  period_on(@earlier, day)?.until.plus_days(1)
}
