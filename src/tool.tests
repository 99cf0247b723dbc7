// Runs the real main on a simulated machine, and words what the tests expect of it.
import time { Date }
import server/scenarios { CommandResult, run_command }
import ./estate_file { EstateFile }
import ./main as command

const usual_day = Date { year: 2027, month: 1, day: 7 }

// The machine has the file as estate.json.
pub fn with_tool(file: Str, scene: fn()) {
  scenarios.run(command.main, autostart: false, files: [("estate.json", file.bytes)], scene)
}

// The file is on standard input too, if the arguments name it as "-".
pub fn run_as_typed(file: Str, arguments: Str) -> CommandResult {
  input = if arguments.words().has("-") { file } else { "" }
  var ran: CommandResult? = none
  with_tool(file, () => { ran = run_command(arguments, input: input) })
  ran else panic("the scene has run")
}

// Adds --on to the arguments.
pub fn run_on(file: EstateFile, arguments: Str, today: Date = usual_day) -> CommandResult {
  run_as_typed(file.written(), "{arguments} --on {today}")
}

pub fn printing(stdout: Str, stderr: Str = "") -> CommandResult { CommandResult { stdout, stderr } }

pub fn refusal(message: Str) -> CommandResult {
  CommandResult { exit_code: 1, stderr: "standing: {message}\n" }
}

pub fn bad_input(message: Str) -> CommandResult {
  CommandResult { exit_code: 2, stderr: "standing: {message}\n" }
}

// The command has to have succeeded.
pub fn warnings_of(ran: CommandResult) -> Text {
  expect ran.exit_code == 0
  ran.stderr
}

pub fn left_out_warning(events: Str, today: Date = usual_day) -> Text {
  "standing: leaving out {events} dated after {today}\n"
}

pub fn unforeseeable_warning(event: Str, today: Date = usual_day) -> Text {
  "standing: taking the {event} as written, though it's after {today}\n"
}

pub fn seedlings_warning(block: Str, planted: Str) -> Text {
  "standing: counting {block} as forest, though it was planted on {planted}\n"
}
