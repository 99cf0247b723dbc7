import ./estate { Event, replay }
import ./land { Land }
import ./samples { block, day, on, passing, too_sparse }
import ./timeline { Timeline }

// A, B and C all touch. C leads on to D, D to E, and E to F.
fn standing_on(date: Str, history: [Event]) -> Standing {
  map = Land([
    block("A", 15, "B C"),
    block("B", 15, "C"),
    block("C", 20, "D"),
    block("D", 25, "E"),
    block("E", 5, "F"),
    block("F", 51),
  ])
  of(replay(map, Timeline(50), history, day(date)), day(date))
}

fn felled(names: [Str]) -> List<Event> { names.map(name => on("2020-03-10", name, :harvest)) }

fn summary(tasks: [Task]) -> Text {
  tasks.map(task => "{task.work.job.name} {task.block} by {task.work.due}").join(", ")
}

test "two neighbors in one opening add its area once" {
  standing = standing_on("2021-01-01", felled(["B", "A"]))
  expect standing.openings == [Opening { blocks: ["A", "B"], area_ha: 30 }]
  expect standing.may_fell[0] == Fellable { block: "C", opening_ha: 50, regrown_on: none }
}

test "a block that's held back names its open neighbors, until they regrow" {
  history = felled(["A", "B", "D"]) + [on("2023-05-01", "D", passing)]
  expect standing_on("2023-04-30", history).held_back
    == [HeldBack { block: "C", opening_ha: 75, open_neighbors: ["A", "B", "D"] }]

  later = standing_on("2023-05-01", history)
  expect later.held_back.is_empty()
  expect later.may_fell[1] == Fellable { block: "D", opening_ha: 25, regrown_on: day("2023-05-01") }
}

test "no neighbor is blamed for a block that's too large by itself" {
  standing = standing_on("2021-01-01", felled(["E"]))
  expect standing.held_back.is_empty()
  expect standing.too_large == [TooLarge { block: "F", area_ha: 51 }]
}

test "a planting that fails after the deadline is overdue at once, from the first deadline" {
  history =
    felled(["A", "D"]) + [on("2021-07-01", "A", :planting), on("2022-09-01", "A", too_sparse)]
  on_time = standing_on("2022-03-10", history)
  expect on_time.overdue.is_empty()
  expect summary(on_time.upcoming) == "replant D by 2022-03-10, survey A by 2022-07-01"
  expect summary(standing_on("2022-08-31", history).overdue) == summary(on_time.upcoming)
  expect summary(standing_on("2022-09-01", history).overdue)
    == "replant A by 2022-03-10, replant D by 2022-03-10"
}

test "an estate with no blocks has nothing to list" {
  today = day("2021-01-01")
  expect of(Estate(Land([]), Timeline(50)), today)
    == Standing { date: today, opening_limit_ha: 50, openings: [], overdue: [], upcoming: [] }
}
