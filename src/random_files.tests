// Runs the real main on random files, and compares what it prints with the model's answers. This
// covers what the proofs don't: reading the file, and passing the library's answers on.
import json
import random
import time { Date }
import server/scenarios { CommandResult, run_command }
import ./estate { Event }
import ./land { Area, Listing }
import ./main as command
import ./model {
  Model, months_after, random_day, random_limit, random_model, random_standard, standard_on,
}
import ./plan { Plan }
import ./plan_model { Case, random_case, random_closed_months }
import ./regrowth { Action, Meters, Standard, Survey }
import ./report
import ./samples { with_planted }
import ./standing { Standing }
import ./timeline { Period, Timeline }

// Each block has a standard of its own, which shares its name.
fn standard_entry(name: Str, standard: Standard) -> Text {
  """
    "{name}": \{
      "replant_within_months": {standard.replant_within_months},
      "survey_within_months": {standard.survey_within_months},
      "min_stems_per_ha": {standard.min_stems_per_ha},
      "min_height_m": {standard.min_height_m}
    }
    """
}

fn block_entry(start: Model, block: Listing) -> Text {
  earlier = block.earlier_standards.map(period => {
    owner = start.blocks.first_where(other => other.standard == period.rule)
      else panic("an earlier standard is some block's own")
    "\{\"until\": \"{period.until}\", \"standard\": \"{owner.name}\"}"
  })

  """
    \{"name": "{block.name}", "area_ha": {block.area}, "standard": "{block.name}",
      "earlier_standards": [{earlier.join(",")}], "neighbors": {json.encode(block.neighbors)}}
    """
}

fn event_entry(event: Event) -> Text {
  kind = match event.action {
    :harvest => `"harvest"`
    :fire => `"fire"`
    :loss => `"loss"`
    :salvage => `"salvage"`
    :planting => `"planting"`
    :survey(found) =>
      "\"survey\", \"stems_per_ha\": {found.stems_per_ha}, \"height_m\": {found.height_m}"
  }

  "\{\"date\": \"{event.date}\", \"block\": \"{event.block}\", \"event\": {kind}}"
}

fn rules_fields(limit: Area, standards: [Text]) -> Text {
  "\"opening_limit_ha\": {limit}, \"standards\": \{{standards.join(",")}}"
}

fn latest_rules(start: Model) -> Text {
  standards = start.blocks.reversed().map(one => standard_entry(one.name, one.standard.latest))
  rules_fields(start.limit.latest, standards)
}

fn rules_entry(until: Date, fields: Str) -> Text { "\{\"until\": \"{until}\", {fields}}" }

// They aren't in order of date, and each leaves out the standards that didn't change at its end.
fn earlier_entries(start: Model) -> List<Text> {
  start.limit.earlier.value.sorted_by(limit => limit.until.month).map(limit => {
    standards = start.blocks.filter_map(block => {
      ended = block.standard.earlier.value.first_where(period => period.until == limit.until)
      ended.map(period => standard_entry(block.name, period.rule))
    })

    rules_entry(limit.until, rules_fields(limit.rule, standards))
  })
}

fn file_for(start: Model, history: [Text], more_rules: [Text] = []) -> Text {
  """
    \{
      {latest_rules(start)},
      "earlier_rules": [{(earlier_entries(start) + more_rules).join(",")}],
      "blocks": [{start.blocks.map(block => block_entry(start, block)).join(",")}],
      "history": [{history.join(",")}]
    }
    """
}

test "both commands agree with the model on a random file" (seed: u64) with scenarios {
  var rng = random.new(seed)
  start = random_model(edit rng)
  history = start.random_history(edit rng)
  today = random_day(edit rng)
  chosen = List.filled_by(1 + rng.below(2), _ => start.random_name(edit rng))
  file = file_for(start, history.map(event_entry))
  scenarios.run(command.main, autostart: false, () => {
    reported = run_command("report - --json --on {today}", input: file)
    checked = run_command("check - {chosen.join(" ")} --on {today}", input: file)
    now = start.replayed(history, today) catch refused {
      expect is_refusal(reported, "{refused}") and is_refusal(checked, "{refused}")
      return
    }

    expect reported.exit_code == 0
    expect json.decode_strict<Standing>(reported.stdout) == now.standing(today)

    harvests = chosen.map(block => Event { date: today, block, action: :harvest })
    _ = start.replayed(history + harvests, Date { year: 9999, month: 12, day: 31 }) catch refused {
      expect is_refusal(checked, "{refused}")
      return
    }

    after = now.replayed(harvests, today)
    expect checked == CommandResult {
      stdout: report.approval(chosen, after.standing(today)),
      stderr: warning(history, today),
    }
  })
}

test "check approves just the harvests that leave every day its report" (seed: u64) with scenarios {
  var rng = random.new(seed)
  start = random_model(edit rng)
  today = random_day(edit rng)

  // Nearly any harvest would spoil years of plans, so these only reach a few months ahead.
  last_day = months_after(today, 1 + rng.below(4))
  history = start.random_history(edit rng).filter(event => event.date <= last_day)
  chosen = List.filled_by(1 + rng.below(2), _ => start.random_name(edit rng))
  entered = history + chosen.map(block => Event { date: today, block, action: :harvest })
  before = file_for(start, history.map(event_entry))
  after = file_for(start, entered.map(event_entry))
  scenarios.run(command.main, autostart: false, () => {
    checked = run_command("check - {chosen.join(" ")} --on {today}", input: before)
    for month in -1..=5 {
      reported = run_command("report - --on {months_after(today, month)}", input: after)
      if reported.exit_code != 0 {
        expect checked.exit_code == 1
        expect checked.stderr.lines().last() == reported.stderr.lines().last()
        return
      }
    }

    felled = start.replayed(entered, today).standing(today)
    expect checked
      == CommandResult { stdout: report.approval(chosen, felled), stderr: warning(history, today) }
  })
}

test "salvage, thinning and calling a fire a loss change no report" (seed: u64) with scenarios {
  var rng = random.new(seed)
  start = random_model(edit rng)
  today = random_day(edit rng)
  now = start.replayed(start.random_history(edit rng), today) catch _ { start }
  expected = now.standing(today)
  var entries = now.events.map(event => event_entry(event).replace("fire", "loss"))
  for block in start.blocks {
    thinned = Survey {
      stems_per_ha: 1 + 400 * rng.below(4),
      height_m: standard_on(block, today).min_height_m + Meters.units(500 * rng.below(3)),
    }

    is_open = expected.openings.any(opening => opening.blocks.has(block.name))
    action: Action = if is_open { :salvage } else { :survey(thinned) }
    entries.push(event_entry(Event { date: today, block: block.name, action }))
  }

  scenarios.run(command.main, autostart: false, () => {
    reported = run_command("report - --on {today}", input: file_for(start, entries))
    expect reported == CommandResult { stdout: report.text(expected) }
  })
}

test "new rules open no block, close none and move no due date" (seed: u64) with scenarios {
  var rng = random.new(seed)
  start = random_model(edit rng, max_rule_changes: 0)
  last_day = random_day(edit rng)
  next_day = last_day.plus_days(1) else panic("the test stays inside the calendar")
  now = start.replayed(start.random_history(edit rng), last_day) catch _ { start }
  changed = Model {
    blocks: start.blocks.map(block => Listing {
      ..block,
      standard: Timeline(random_standard(edit rng)),
    }),
    limit: Timeline(random_limit(edit rng)),
  }

  former = rules_entry(last_day, latest_rules(start))
  file = file_for(changed, now.events.map(event_entry), [former])
  scenarios.run(command.main, autostart: false, () => {
    before = reported_standing(file, last_day)
    after = reported_standing(file, next_day)
    expect before == now.standing(last_day)
    expect after.opening_limit_ha == changed.limit.latest and after.openings == before.openings
    expect after.overdue + after.upcoming == before.overdue + before.upcoming
  })
}

test "a new standard opens no block, closes none and moves no due date" (seed: u64) with scenarios {
  var rng = random.new(seed)
  start = random_model(edit rng)
  last_day = random_day(edit rng)
  next_day = last_day.plus_days(1) else panic("the test stays inside the calendar")
  now = start.replayed(start.random_history(edit rng), last_day) catch _ { start }

  // Each block takes the next one's standard, and keeps what it had so far in its list.
  var changed = copy start
  for id, block in start.blocks {
    unexpired = block.earlier_standards.filter(period => period.until >= last_day)
    outgoing = unexpired.min_by(period => period.until)?.rule else block.standard
    changed.blocks[id].standard = start.blocks[(id + 1) % start.blocks.size].standard
    changed.blocks[id].earlier_standards = block.earlier_standards.filter(
      period => period.until < last_day
    ) + [Period { until: last_day, rule: outgoing }]
  }

  file = file_for(changed, now.events.map(event_entry))
  scenarios.run(command.main, autostart: false, () => {
    before = reported_standing(file, last_day)
    after = reported_standing(file, next_day)
    expect before == now.standing(last_day) and after.openings == before.openings
    expect after.overdue + after.upcoming == before.overdue + before.upcoming
  })
}

fn file_to_plan(given: Case, without_growth: [Text] = []) -> Text {
  var file = file_for(given.start, given.history.map(event_entry)), entries = List<Text>()
  for id, crop in given.crops {
    name = given.start.blocks[id].name
    if crop.planted is some(date) { file = with_planted(file, name, date.text()) }
    if without_growth.has(name) { continue }
    entries.push("""
      "{name}": \{
        "planting_after_months": {crop.growth.planting_after_months},
        "regrowth_months": {crop.growth.regrowth_months},
        "felling_age_months": {crop.growth.felling_age_months}
      }
      """)
  }

  file.replace(`"blocks":`, "\"growth\": \{{entries.join(",")}}, \"blocks\":")
}

test "plan prints the model's plan, which check and report then accept" (seed: u64) with scenarios {
  var rng = random.new(seed), given = random_case(edit rng), closed = ""
  if each(false, true) {
    given.request.closed_months = random_closed_months(edit rng)
    closed = "--closed-months " + given.request.closed_months.map(month => "{month}").join(",")
  }

  (file, today) = (file_to_plan(given), given.request.date)
  yearly = if given.request.yearly_ha is some(most) { "--yearly-ha {most}" } else { "" }
  scenarios.run(command.main, autostart: false, () => {
    ran = run_command(
      "plan - {given.request.blocks.join(" ")} {yearly} {closed} --json --on {today}",
      input: file,
    )
    expected = given.expected_plan() catch refused {
      expect is_refusal(ran, "{refused}") and ran.stderr.lines().size == 1
      return
    }

    expect ran.exit_code == 0
      and ran.stderr == warning(given.history, today) + seedling_warnings(given)
    expect json.decode_strict<Plan>(ran.stdout) == expected

    first = expected.harvests.filter(one => one.reason is none).map(one => one.block)
    if not first.is_empty() {
      expect run_command("check - {first.join(" ")} --on {today}", input: file).exit_code == 0
    }

    ample = Survey { stems_per_ha: 2000, height_m: 3 }
    entered = expected.regrowth.map(one => Event {
      date: one.date,
      block: one.block,
      action: :survey(ample),
    })
      + given.history
      + expected.harvests
        .filter(one => one.reason != :entered)
        .map(one => Event { date: one.date, block: one.block, action: :harvest })
    carried_out = file_for(given.start, entered.map(event_entry))
    expect run_command("report - --on 9999-12-31", input: carried_out).exit_code == 0
  })
}

test "a command names the seedlings last, and only if it succeeds" (seed: u64) with scenarios {
  var rng = random.new(seed), given = random_case(edit rng)
  without_growth = List.filled_by(rng.below(2), _ => given.start.random_name(edit rng))
  arguments = each("report -", "check - {given.start.random_name(edit rng)}", "plan -")
  file = file_to_plan(given, without_growth)
  scenarios.run(command.main, autostart: false, () => {
    ran = run_command("{arguments} --on {given.request.date}", input: file)
    expected = if ran.exit_code == 0 { seedling_warnings(given, without_growth) } else { "" }
    expect ran.stderr.ends_with(expected)
    expect ran.stderr.count("as forest") == expected.count("as forest")
  })
}

fn seedling_warnings(given: Case, without_growth: [Text] = []) -> Text {
  var lines = ""
  for id, crop in given.crops {
    (name, today) = (given.start.blocks[id].name, given.request.date)
    planted = crop.planted else continue
    has_event = given.history.any(event => event.block == name and event.date <= today)
    is_young = months_after(planted, crop.growth.regrowth_months) > today
    if is_young and not has_event and not without_growth.has(name) {
      lines.add("standing: counting {name} as forest, though it was planted on {planted}\n")
    }
  }

  lines
}

fn reported_standing(file: Str, day: Date) -> Standing {
  reported = run_command("report - --json --on {day}", input: file)
  expect reported.exit_code == 0
  json.decode_strict<Standing>(reported.stdout)
}

fn warning(history: [Event], today: Date) -> Text {
  for event in history.sorted_by(event => event.date) {
    if event.date <= today or event.action is :harvest | :planting | :salvage { continue }
    return "standing: taking the {event.action.noun()} of {event.block} on {event.date} as "
      + "written, though it's after {today}\n"
  }

  ""
}

fn is_refusal(ran: CommandResult, message: Str) -> Bool {
  ran.exit_code == 1 and ran.stdout == "" and ran.stderr.ends_with("standing: {message}\n")
}
