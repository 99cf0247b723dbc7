// The command that drives the library. Only this module reads files, the clock or the arguments.
must only panic explicitly

import cli
import io
import json
import system
import time { Date }
import zone
import ./estate { Event, RefusedEvent }
import ./land { Area, Land }
import ./plan { Plan, Request }
import ./records { Records }
import ./report
import ./season { BadMonths, ClosedMonths }
import ./standing
import ./timeline { Timeline }
import ./warnings { Warning }

// Says which of an estate's blocks are open ground, and which may be felled next.
data Options {
  on: Date?,  // the day to answer for, if not today
  command: Command,
}

type Command =
  | report(file: cli.FileOrDash, Format)  // list openings, work and what may be felled
  | check(file: cli.FileOrDash, blocks: Names)  // say whether these may be felled together
  | plan(file: cli.FileOrDash, blocks: List<Text>, PlanOptions)  // say when each can be felled

type Names = List<Text> where it.size > 0

data Format {
  json: Bool,  // print JSON
}

data PlanOptions {
  yearly_ha: Area?,           // fell at most this many hectares in a calendar year
  closed_months: List<Text>,  // fell nothing in these months, such as 6,7,8
  json: Bool,                 // print JSON
}

Options is cli.Cli { on as "--on DATE", command as "COMMAND" }
Format is cli.Cli

PlanOptions is cli.Cli {
  yearly_ha as "--yearly-ha AREA", closed_months as "--closed-months MONTHS"
}

fn Command.file(self) -> cli.FileOrDash {
  match self {
    :report(file, _) | :check(file, _) | :plan(file, _, _) => file
  }
}

// A second --closed-months adds to the first, so that no month is silently reopened.
fn Command.closed_months(self) -> ClosedMonths {
  :plan(_, _, wanted) = self else return []
  if wanted.closed_months.is_empty() { [] } else { season.parse(wanted.closed_months.join(",")) }
}

fn local_today() -> Date { zone.local(system.time_zone()).to_local(Clock.now()).date }

fn read_file(file: cli.FileOrDash) -> Records {
  records.read(io.reader_or_stdin(file.path()).read_all())
}

fn warn(found: [Warning]) {
  for one in found { io.print_error("standing: {report.warning(one)}") }
}

fn json_text<T: json.Json>(value: T) -> Text { json.pretty(json.encode(value)) + "\n" }

fn plan_text(made: Plan, as_json: Bool) -> Text {
  if as_json { json_text(made) } else { report.felling_plan(made) }
}

spec fn is_whole_file(given: Records, land: Land, limit: Timeline<Area>, history: [Event]) -> Bool {
  identical((land, limit), (given.land, given.limit)) and history == given.history
}

// Returns what to print. It takes the records, so that the estate needs no copy of their land.
fn answer(command: Command, take given: Records, today: Date, closed_months: ClosedMonths) -> Text {
  proved require given.origins.size == given.land.blocks.size  // A plan needs each block's crop.

  // The lists are those of the file's replay for `report`, and those of its trial for `check`.
  claim before standing.of(listed, day) {
    day == today and match command {
      :report(_, _) => any estate.replay(land, limit, history, date) returned replayed {
        is_whole_file(old given, land, limit, history)
          and identical((date, replayed), (today, listed))
      }
      :check(_, asked) => any estate.after_felling(
        land, limit, history, tried, date,
      ) returned trial {
        is_whole_file(old given, land, limit, history)
          and identical((date, trial), (today, listed))
          and tried == asked
      }
      :plan(_, _, _) => false
    }
  }

  // Nothing is approved unless just those blocks passed their trial.
  claim before report.approval(approved, after) {
    any estate.after_felling(land, limit, history, tried, day) returned _ {
      is_whole_file(old given, land, limit, history)
        and tried == approved
        and (after.date, day) == (today, today)
    }
  }

  // `check` can't succeed except by approving.
  claim if succeeds and command is :check(_, asked) {
    any report.approval(approved, _) returned text { approved == asked and result == text }
  }

  // The plan is the library's, for the file and its crops, that day and those closed months.
  claim before plan_text(shown, _) {
    any plan.of(land, limit, history, crops, request) returned made {
      is_whole_file(old given, land, limit, history)
        and crops == (old given).crops()
        and (request.date, request.closed_months) == (today, closed_months)
        and identical(shown, made)
    }
  }

  match command {
    :report(_, format) => {
      found = standing.of(estate.replay(given.land, given.limit, given.history, today), today)
      if format.json { json_text(found) } else { report.text(found) }
    }
    :check(_, blocks) => {
      trial = estate.after_felling(given.land, given.limit, given.history, blocks, today)
      report.approval(blocks, standing.of(trial, today))
    }
    :plan(_, blocks, wanted) => {
      request = Request { date: today, blocks, yearly_ha: wanted.yearly_ha, closed_months }
      made = plan.of(given.land, given.limit, given.history, given.crops(), request)
      plan_text(made, wanted.json)
    }
  }
}

// Every command reads its file and gives its warnings here.
fn run(options: Options) -> Text {
  // It answers what was asked, from what was read, and returns nothing but that answer.
  claim before answer(command, given, day, closed_months) {
    identical(command, options.command)
      and (options.on is none or options.on == day)
      and closed_months == options.command.closed_months()
      and any records.read(_) returned whole { identical(given, whole) }
  }

  claim if succeeds {
    any answer returned text { result == text }
  }

  // No command, nor one that's added later, answers without warning of seedlings.
  claim if succeeds {
    any warnings.seedlings returned found {
      any warn(shown) returned _ {
        every one in found { shown.has(one) }
      }
    }
  }

  today = options.on else local_today()
  closed_months = options.command.closed_months()  // A bad list is reported ahead of a bad file.
  given = read_file(options.command.file())
  cautions = match options.command {
    :report(_, _) => warnings.up_to_day(given, today)
    :check(_, _) | :plan(_, _, _) => warnings.of_whole_history(given, today)
  }

  warn(cautions.up_front)
  text = answer(options.command, given, today, closed_months)
  warn(cautions.on_success)
  text
}

fn complain(exit_code: u8, message: Str) -> u8 {
  io.report(exit_code, "standing: {system.unquoted_line(message)}")
}

fn main() -> u8 {
  // A script that looks only at the exit code never takes a refusal for an approval.
  claim if result == 0 {
    after cli.read<Options> returned given { run(given) returned _ }
  }

  options = cli.read<Options>("standing", reject_repeats: true) catch e { return cli.report(e) }
  output = run(options) catch e {
    if e is BadMonths(bad) { return complain(2, "--closed-months: {bad}") }
    return complain(if e is RefusedEvent(_) { 1 } else { 2 }, "{e}")
  }

  io.with_stdout(add => add(output)) catch e { return complain(3, "the output is incomplete: {e}") }
  0
}
