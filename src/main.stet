// The command that drives the library. Only this module reads files, the clock or the arguments.
must only panic explicitly

import cli
import io
import json
import system
import time { Date }
import zone
import ./estate { Estate, Event, RefusedEvent }
import ./land { Area }
import ./plan { Plan, Request }
import ./records { Seedlings }
import ./report
import ./season { BadMonths, ClosedMonths }
import ./standing

// Says which of an estate's blocks are open ground, and which may be felled next.
data Options {
  on: Date?,  // the day to answer for, if not today
  command: Command,
}

type Command =
  | report(file: cli.FileOrDash, Format)  // list openings, work and what may be felled
  | check(file: cli.FileOrDash, blocks: Names)  // say whether these may be felled together
  | plan(file: cli.FileOrDash, blocks: List<Text>, PlanOptions)  // say when each can be felled

type Names = List<Text> where it.size > 0

data Format {
  json: Bool,  // print JSON
}

data PlanOptions {
  yearly_ha: Area?,           // fell at most this many hectares in a calendar year
  closed_months: List<Text>,  // fell nothing in these months, such as 6,7,8
  json: Bool,                 // print JSON
}

Options is cli.Cli { on as "--on DATE", command as "COMMAND" }
Format is cli.Cli

PlanOptions is cli.Cli {
  yearly_ha as "--yearly-ha AREA", closed_months as "--closed-months MONTHS"
}

// A second --closed-months adds to the first, so that no month is silently reopened.
fn PlanOptions.closed(self) -> ClosedMonths {
  if @closed_months.is_empty() { [] } else { season.parse(@closed_months.join(",")) }
}

fn local_today() -> Date { zone.local(system.time_zone()).to_local(Clock.now()).date }

fn read_file(file: cli.FileOrDash) -> records.Records {
  records.read(io.reader_or_stdin(file.path()).read_all())
}

fn load(file: cli.FileOrDash, today: Date) -> Estate {
  // The estate is the replay of the file's whole history, on the file's land and with its limit.
  claim if succeeds {
    any records.read(_) returned given {
      any estate.replay(land, limit, history, day) returned replayed {
        identical((land, limit, day), (given.land, given.limit, today))
          and history == given.history
          and identical(result, replayed)
      }
    }
  }

  given = read_file(file)
  later = given.history.count(event => event.date > today)
  if later > 0 {
    io.print_error("standing: leaving out {later.with_noun("event", "events")} dated after {today}")
  }

  seedlings = given.seedlings(today)  // Asking afterward would cost a copy of the land.
  replayed = estate.replay(given.land, given.limit, given.history, today)
  warn_of_seedlings(seedlings)
  replayed
}

fn try_felling(file: cli.FileOrDash, blocks: [Text], today: Date) -> Estate {
  // Just those blocks are tried, against the file's whole history, on its land and with its limit.
  claim if succeeds {
    any records.read(_) returned given {
      any estate.after_felling(land, limit, history, tried, day) returned trial {
        identical((land, limit, day), (given.land, given.limit, today))
          and history == given.history
          and tried == blocks
          and identical(result, trial)
      }
    }
  }

  given = read_file(file)
  seedlings = given.seedlings(today)  // Asking afterward would cost a copy of the land.
  trial = estate.after_felling(given.land, given.limit, given.history, blocks, today)
  warn_of_unforeseeable(given.history, today)
  warn_of_seedlings(seedlings)
  trial
}

fn make_plan(file: cli.FileOrDash, request: Request) -> Plan {
  // The plan is for that request, and for the file's whole history, land, limit and crops.
  claim if succeeds {
    any records.read(_) returned given {
      any plan.of(land, limit, history, crops, asked) returned made {
        identical((land, limit, asked), (given.land, given.limit, request))
          and history == given.history
          and crops == given.crops()
          and identical(result, made)
      }
    }
  }

  given = read_file(file)
  made = plan.of(given.land, given.limit, given.history, given.crops(), request)
  warn_of_unforeseeable(given.history, request.date)
  warn_of_seedlings(given.seedlings(request.date))
  made
}

fn warn_of_unforeseeable(history: [Event], today: Date) {
  event = estate.first_unforeseeable(history, today) else return
  what = "the {event.action.noun()} of {system.unquoted_line(event.block)} on {event.date}"
  io.print_error("standing: taking {what} as written, though it's after {today}")
}

fn warn_of_seedlings(blocks: [Seedlings]) {
  for one in blocks {
    block = system.unquoted_line(one.block)
    io.print_error("standing: counting {block} as forest, though it was planted on {one.planted}")
  }
}

// Returns what to print.
fn run(options: Options) -> Text {
  // Nothing is approved unless just those blocks passed their trial.
  claim before report.approval(approved, after) {
    any try_felling(_, tried, day) returned _ { tried == approved and after.date == day }
  }

  // It answers for the day that was asked about.
  claim before load(_, day) { options.on is none or options.on == day }
  claim before try_felling(_, _, day) { options.on is none or options.on == day }
  claim before make_plan(_, request) { options.on is none or options.on == request.date }

  // The plan is asked to keep out of the months that were read from --closed-months.
  claim before make_plan(_, request) {
    options.command is :plan(_, _, asked) and request.closed_months == asked.closed()
  }

  // The lists are those of the loaded estate for `report`, and those of the trial for `check`.
  claim before standing.of(listed, day) {
    match options.command {
      :report(_, _) => any load(_, date) returned loaded {
        identical((date, loaded), (day, listed))
      }
      :check(_, asked) => any try_felling(_, tried, date) returned trial {
        identical((date, trial), (day, listed)) and tried == asked
      }
      :plan(_, _, _) => false
    }
  }

  // No command, nor one that's added later, answers without warning of seedlings.
  claim if succeeds { warn_of_seedlings called }

  // `check` can't succeed except by approving.
  claim if succeeds and options.command is :check(_, asked) {
    any report.approval(approved, _) returned text { approved == asked and result == text }
  }

  today = options.on else local_today()
  match options.command {
    :report(file, format) => {
      found = standing.of(load(file, today), today)
      if format.json { json.pretty(json.encode(found)) + "\n" } else { report.text(found) }
    }
    :check(file, blocks) => {
      trial = try_felling(file, blocks, today)
      report.approval(blocks, standing.of(trial, today))
    }
    :plan(file, blocks, wanted) => {
      made = make_plan(file, Request {
        date: today,
        blocks,
        yearly_ha: wanted.yearly_ha,
        closed_months: wanted.closed(),
      })

      if wanted.json { json.pretty(json.encode(made)) + "\n" } else { report.felling_plan(made) }
    }
  }
}

fn complain(exit_code: u8, message: Str) -> u8 {
  io.report(exit_code, "standing: {system.unquoted_line(message)}")
}

fn main() -> u8 {
  // A script that looks only at the exit code never takes a refusal for an approval.
  claim if result == 0 {
    after cli.read<Options> returned given { run(given) returned _ }
  }

  options = cli.read<Options>("standing", reject_repeats: true) catch e { return cli.report(e) }
  output = run(options) catch e {
    if e is BadMonths(bad) { return complain(2, "--closed-months: {bad}") }
    return complain(if e is RefusedEvent(_) { 1 } else { 2 }, "{e}")
  }

  io.with_stdout(add => add(output)) catch e { return complain(3, "the output is incomplete: {e}") }
  0
}
