// Runs the real main on random files, and compares what it prints with the model's answers. This
// covers what the proofs don't: reading the file, and passing the library's answers on.
import json
import random
import time { Date }
import server/scenarios { CommandResult }
import ./estate { Event }
import ./estate_file { BlockEntry, EstateFile, RulesEntry, StandardEntry, event_entry }
import ./land { Listing }
import ./model {
  Model, months_after, random_day, random_limit, random_model, random_standard, standard_on,
}
import ./plan { Plan }
import ./plan_model { Case, random_case, random_closed_months }
import ./regrowth { Action, Meters, Standard, Survey }
import ./report
import ./standard_choice { StandardChoice }
import ./standing { Standing }
import ./timeline { Period, Timeline, last_day }
import ./tool { printing, run_on, seedlings_warning, unforeseeable_warning, warnings_of }

// Each block has a standard of its own, which shares its name. Its earlier ones aren't in order.
fn block_entries(start: Model) -> List<BlockEntry> {
  start.blocks.map(block => BlockEntry {
    name: block.name,
    area_ha: block.area,
    standard: block.name,
    earlier_standards: block.standard.earlier.sorted_by(one => one.until.month).map(period => {
      owner = start.blocks.first_where(other => other.standard.own == period.rule)
        else panic("an earlier standard is some block's own")
      StandardEntry { until: period.until, standard: owner.name }
    }),
    neighbors: block.neighbors,
  })
}

fn latest_standards(start: Model) -> Map<Text, Standard> {
  Map.of(start.blocks.reversed(), block => (block.name, block.standard.own.latest))
}

// They aren't in order of date, and each leaves out the standards that didn't change at its end.
fn earlier_rules(start: Model) -> List<RulesEntry> {
  start.limit.earlier.value.sorted_by(limit => limit.until.month).map(limit => {
    standards = start.blocks.filter_map(block => {
      ended = block.standard.own.earlier.value.first_where(period => period.until == limit.until)
      ended.map(period => (block.name, period.rule))
    })

    RulesEntry {
      until: limit.until,
      opening_limit_ha: limit.rule,
      standards: Map.of_pairs(standards),
    }
  })
}

fn file_for(start: Model, history: [Event]) -> EstateFile {
  EstateFile {
    opening_limit_ha: start.limit.latest,
    standards: latest_standards(start),
    earlier_rules: earlier_rules(start),
    blocks: block_entries(start),
    history: history.map(event_entry),
  }
}

test "report and check agree with the model on a random file" (seed: u64) with scenarios {
  var rng = random.new(seed)
  start = random_model(edit rng)
  history = start.random_history(edit rng)
  today = random_day(edit rng)
  chosen = List.filled_by(1 + rng.below(2), _ => start.random_name(edit rng))
  file = file_for(start, history)
  reported = run_on(file, "report - --json", today)
  checked = run_on(file, "check - {chosen.join(" ")}", today)
  now = start.replayed(history, today) catch refused {
    expect is_refusal(reported, "{refused}") and is_refusal(checked, "{refused}")
    return
  }

  expect reported.exit_code == 0
  expect json.decode_strict<Standing>(reported.stdout) == now.standing(today)

  harvests = chosen.map(block => Event { date: today, block, action: :harvest })
  _ = start.replayed(history + harvests, last_day) catch refused {
    expect is_refusal(checked, "{refused}")
    return
  }

  after = now.replayed(harvests, today)
  expect checked == printing(
    report.approval(chosen, after.standing(today)),
    expected_unforeseeable(history, today),
  )
}

test "check approves just the harvests that leave every day its report" (seed: u64) with scenarios {
  var rng = random.new(seed)
  start = random_model(edit rng)
  today = random_day(edit rng)

  // Nearly any harvest would spoil years of plans, so these only reach a few months ahead.
  horizon = months_after(today, 1 + rng.below(4))
  history = start.random_history(edit rng).filter(event => event.date <= horizon)
  chosen = List.filled_by(1 + rng.below(2), _ => start.random_name(edit rng))
  entered = history + chosen.map(block => Event { date: today, block, action: :harvest })
  before = file_for(start, history)
  after = file_for(start, entered)
  checked = run_on(before, "check - {chosen.join(" ")}", today)
  for month in -1..=5 {
    reported = run_on(after, "report -", months_after(today, month))
    if reported.exit_code != 0 {
      expect checked.exit_code == 1
      expect checked.stderr.lines().last() == reported.stderr.lines().last()
      return
    }
  }

  felled = start.replayed(entered, today).standing(today)
  expect checked
    == printing(report.approval(chosen, felled), expected_unforeseeable(history, today))
}

test "salvage, thinning and calling a fire a loss change no report" (seed: u64) with scenarios {
  var rng = random.new(seed)
  start = random_model(edit rng)
  today = random_day(edit rng)
  now = start.replayed(start.random_history(edit rng), today) catch _ { start }
  expected = now.standing(today)
  var history = now.events.map(event => Event {
    ..event,
    action: if event.action is :fire { :loss } else { event.action },
  })

  for block in start.blocks {
    thinned = Survey {
      stems_per_ha: 1 + 400 * rng.below(4),
      height_m: standard_on(block, today).min_height_m + Meters.units(500 * rng.below(3)),
    }

    is_open = expected.openings.any(opening => opening.blocks.has(block.name))
    action: Action = if is_open { :salvage } else { :survey(thinned) }
    history.push(Event { date: today, block: block.name, action })
  }

  reported = run_on(file_for(start, history), "report -", today)
  expect reported == printing(report.text(expected))
}

test "new rules open no block, close none and move no due date" (seed: u64) with scenarios {
  var rng = random.new(seed)
  start = random_model(edit rng, max_rule_changes: 0)
  until = random_day(edit rng)
  next_day = until.plus_days(1) else panic("the test stays inside the calendar")
  now = start.replayed(start.random_history(edit rng), until) catch _ { start }
  changed = Model {
    blocks: start.blocks.map(block => Listing {
      ..block,
      standard: StandardChoice(Timeline(random_standard(edit rng))),
    }),
    limit: Timeline(random_limit(edit rng)),
  }

  var file = file_for(changed, now.events)
  file.earlier_rules = [
    RulesEntry { until, opening_limit_ha: start.limit.latest, standards: latest_standards(start) },
  ]
  before = reported_standing(file, until)
  after = reported_standing(file, next_day)
  expect before == now.standing(until)
  expect after.opening_limit_ha == changed.limit.latest and after.openings == before.openings
  expect after.overdue + after.upcoming == before.overdue + before.upcoming
}

test "a new standard opens no block, closes none and moves no due date" (seed: u64) with scenarios {
  var rng = random.new(seed)
  start = random_model(edit rng)
  until = random_day(edit rng)
  next_day = until.plus_days(1) else panic("the test stays inside the calendar")
  now = start.replayed(start.random_history(edit rng), until) catch _ { start }

  // Each block takes the next one's standard, and keeps what it had so far in its list.
  var changed = copy start
  for id, block in start.blocks {
    unexpired = block.standard.earlier.filter(period => period.until >= until)
    outgoing = unexpired.min_by(period => period.until)?.rule else block.standard.own
    changed.blocks[id].standard = StandardChoice(
      start.blocks[(id + 1) % start.blocks.size].standard.own,
      block.standard.earlier.filter(period => period.until < until)
        + [Period { until, rule: outgoing }],
    )
  }

  file = file_for(changed, now.events)
  before = reported_standing(file, until)
  after = reported_standing(file, next_day)
  expect before == now.standing(until) and after.openings == before.openings
  expect after.overdue + after.upcoming == before.overdue + before.upcoming
}

fn file_to_plan(given: Case, without_growth: [Text] = []) -> EstateFile {
  var file = file_for(given.start, given.history)
  for id, crop in given.crops {
    name = given.start.blocks[id].name
    file.block(name).planted = crop.planted
    if not without_growth.has(name) { file.growth[name] = crop.growth }
  }

  file
}

test "plan prints the model's plan, which check and report then accept" (seed: u64) with scenarios {
  var rng = random.new(seed), given = random_case(edit rng), closed = ""
  if each(false, true) {
    given.request.closed_months = random_closed_months(edit rng)
    closed = "--closed-months " + given.request.closed_months.map(month => "{month}").join(",")
  }

  (file, today) = (file_to_plan(given), given.request.date)
  yearly = if given.request.yearly_ha is some(most) { "--yearly-ha {most}" } else { "" }
  ran = run_on(file, "plan - {given.request.blocks.join(" ")} {yearly} {closed} --json", today)
  expected = given.expected_plan() catch refused {
    expect is_refusal(ran, "{refused}") and ran.stderr.lines().size == 1
    return
  }

  expect warnings_of(ran)
    == expected_unforeseeable(given.history, today) + expected_seedlings(given)
  expect json.decode_strict<Plan>(ran.stdout) == expected

  first = expected.harvests.filter(one => one.reason is none).map(one => one.block)
  if not first.is_empty() {
    expect run_on(file, "check - {first.join(" ")}", today).exit_code == 0
  }

  ample = Survey { stems_per_ha: 2000, height_m: 3 }
  entered = expected.regrowth.map(one => Event {
    date: one.date,
    block: one.block,
    action: :survey(ample),
  })
    + given.history
    + expected.harvests
      .filter(one => one.reason != :entered)
      .map(one => Event { date: one.date, block: one.block, action: :harvest })
  carried_out = file_for(given.start, entered)
  expect run_on(carried_out, "report -", last_day).exit_code == 0
}

test "a command names the seedlings last, and only if it succeeds" (seed: u64) with scenarios {
  var rng = random.new(seed), given = random_case(edit rng)
  without_growth = List.filled_by(rng.below(2), _ => given.start.random_name(edit rng))
  arguments = each("report -", "check - {given.start.random_name(edit rng)}", "plan -")
  file = file_to_plan(given, without_growth)
  ran = run_on(file, "{arguments}", given.request.date)
  expected = if ran.exit_code == 0 { expected_seedlings(given, without_growth) } else { "" }
  expect ran.stderr.ends_with(expected)
  expect ran.stderr.count("as forest") == expected.count("as forest")
}

fn expected_seedlings(given: Case, without_growth: [Text] = []) -> Text {
  var lines = ""
  for id, crop in given.crops {
    (name, today) = (given.start.blocks[id].name, given.request.date)
    planted = crop.planted else continue
    has_event = given.history.any(event => event.block == name and event.date <= today)
    is_young = months_after(planted, crop.growth.regrowth_months) > today
    if is_young and not has_event and not without_growth.has(name) {
      lines.add(seedlings_warning(name, planted.text()))
    }
  }

  lines
}

fn reported_standing(file: EstateFile, day: Date) -> Standing {
  reported = run_on(file, "report - --json", day)
  expect reported.exit_code == 0
  json.decode_strict<Standing>(reported.stdout)
}

fn expected_unforeseeable(history: [Event], today: Date) -> Text {
  for event in history.sorted_by(event => event.date) {
    if event.date <= today or event.action is :harvest | :planting | :salvage { continue }
    return unforeseeable_warning("{event.action.noun()} of {event.block} on {event.date}", today)
  }

  ""
}

fn is_refusal(ran: CommandResult, message: Str) -> Bool {
  ran.exit_code == 1 and ran.stdout == "" and ran.stderr.ends_with("standing: {message}\n")
}
