// Writes the commands' answers and warnings, for a person to read.
import printf
import system
import unicode
import ./land { area_text }
import ./plan { Plan, Reason }
import ./standing { Opening, Standing, Task }
import ./warnings { Warning }

pub fn text(standing: Standing) -> Text {
  var out =
    "Standing on {standing.date}, with openings limited to {area_text(standing.opening_limit_ha)}\n"
  out += section("Openings", standing.openings, opening_row)
  out += section("Overdue work", standing.overdue, task_row)
  out += section("Upcoming work", standing.upcoming, task_row)
  out += section("May be felled, each on its own", standing.may_fell, one => {
    regrown = if one.regrown_on is some(date) { ", passed its survey on {date}" } else { "" }
    [one.block, "would make an opening of {area_text(one.opening_ha)}{regrown}"]
  })

  out += section("Held back", standing.held_back, one => {
    neighbors = one.open_neighbors.join(", ")
    [one.block, "would make an opening of {area_text(one.opening_ha)}, held by {neighbors}"]
  })

  out + section("Too large to fell whole", standing.too_large, one => [
    one.block,
    area_text(one.area_ha),
  ])
}

// Says that these blocks may be felled, given the standing that felling them would leave.
pub fn approval(blocks: [Text], after: Standing) -> Text {
  names = printf.replace_control_chars(blocks.join(", "))
  "{names} may be felled on {after.date}\n"
    + section("Openings afterward", after.openings, opening_row)
}

pub fn felling_plan(plan: Plan) -> Text {
  harvests = section("Harvests", plan.harvests, one => {
    remark = if one.reason is some(reason) { ", {reason_text(reason)}" } else { "" }
    [one.date.text(), one.block, area_text(one.area_ha) + remark]
  })

  "Felling plan from {plan.date}\n{harvests}"
    + section("Expected regrowth", plan.regrowth, pass => [pass.date.text(), pass.block])
    + section("No day found", plan.no_day, one => [one.block, area_text(one.area_ha)])
}

table reason_text(reason: Reason) -> Str {
  :trees      => "waits for its trees"
  :room       => "waits for room"
  :yearly_cut => "waits for the yearly cut"
  :season     => "waits for the season"
  :entered    => "already entered"
}

// It's one line, whatever a block's name holds.
pub fn warning(about: Warning) -> Text {
  match about {
    :left_out(events, today) =>
      "leaving out {events.with_noun("event", "events")} dated after {today}"
    :unforeseeable(event, today) => {
      what = "the {event.action.noun()} of {system.unquoted_line(event.block)} on {event.date}"
      "taking {what} as written, though it's after {today}"
    }
    :seedlings(block, planted) =>
      "counting {system.unquoted_line(block)} as forest, though it was planted on {planted}"
  }
}

fn opening_row(opening: Opening) -> List<Text> {
  [area_text(opening.area_ha), opening.blocks.join(", ")]
}

fn task_row(task: Task) -> List<Text> { [task.block, "{task.work.job.name} by {task.work.due}"] }

fn section<T>(title: Str, items: [T], row: fn(T) -> List<Text>) -> Text {
  body = if items.is_empty() { "none" } else { unicode.format_table(items.map(row), []) }
  "\n{title}\n" + body.lines().map(line => "  {line}\n").join("")
}
