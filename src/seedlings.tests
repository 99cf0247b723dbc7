// Runs the real main on files in which only `planted` says that a block's trees are young.
import server/scenarios { CommandResult, run_command }
import ./main as command
import ./samples { block_of, entry, estate_of, survey_entry, with_earlier_standards, with_planted }

fn alto_planted(date: Str, history: [Text] = [], standard: Str = "radiata") -> Text {
  blocks = [block_of("Alto", 30, standard, "Bajo"), block_of("Bajo", 30, "radiata")]
  with_planted(estate_of(blocks, history), "Alto", date)
}

fn warning(block: Str, planted: Str) -> Text {
  "standing: counting {block} as forest, though it was planted on {planted}\n"
}

fn expect_stderr(file: Str, arguments: Str, expected: Str, exit_code: u8 = 0) {
  scenarios.run(command.main, autostart: false, () => {
    ran = run_command("{arguments} --on 2027-01-07", input: file)
    expect ran.exit_code == exit_code and ran.stderr == expected
  })
}

test "check approves a harvest beside seedlings, and names them" with scenarios {
  scenarios.run(command.main, autostart: false, () => {
    expect run_command("check - Bajo --on 2027-01-07", input: alto_planted("2026-07-01"))
      == CommandResult {
        stdout: "Bajo may be felled on 2027-01-07\n\nOpenings afterward\n  30 ha  Bajo\n",
        stderr: warning("Alto", "2026-07-01"),
      }
  })
}

test "every command names them until their months of regrowth are up" with scenarios {
  arguments = each("report -", "report - --json", "check - Alto", "plan -", "plan - Bajo --json")
  for planted in ["2024-01-08", "2027-07-01", "9999-12-31"] {
    expect_stderr(alto_planted(planted), arguments, warning("Alto", planted))
  }

  expect_stderr(alto_planted("2024-01-07"), arguments, "")
}

test "an event ends the warning once its day has come" with scenarios {
  measured = alto_planted("2026-07-01", [survey_entry("2027-01-07", "Alto", 950, 1.6)])
  expect_stderr(measured, "report -", "")

  to_be_felled = alto_planted("2026-07-01", [entry("2027-01-08", "Alto", "harvest")])
  left_out = "standing: leaving out 1 event dated after 2027-01-07\n"
  expect_stderr(to_be_felled, "report -", left_out + warning("Alto", "2026-07-01"))
}

test "there's no warning without growth for the block's own standard" with scenarios {
  file = alto_planted("2026-07-01", standard: "eucalyptus")
  expect_stderr(with_earlier_standards(file, "Alto", [("2030-01-01", "radiata")]), "report -", "")
}

test "the blocks are named in the file's order, each on one line" with scenarios {
  file = with_planted(alto_planted("2026-07-01"), "Bajo", "2025-07-01").replace("Alto", `Z\n`)
  expect_stderr(file, "plan -", warning(`Z\x0a`, "2026-07-01") + warning("Bajo", "2025-07-01"))
}

test "a command that fails gives only its reason" with scenarios {
  file = alto_planted("2026-07-01", [entry("2026-01-01", "Bajo", "harvest")])
  refusal = "standing: the harvest of Bajo on 2027-01-07 is refused: the block is already open\n"
  expect_stderr(file, "check - Bajo", refusal, exit_code: 1)
  expect_stderr(file, "plan - Cerro", "standing: there's no block named Cerro\n", exit_code: 2)
}
