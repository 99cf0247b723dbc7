// Runs the real main on files in which only `planted` says that a block's trees are young.
import server/scenarios
import ./samples { block_of, entry, estate_of, survey_entry, with_earlier_standards, with_planted }
import ./tool {
  bad_input, left_out_warning, printing, refusal, run_on, seedlings_warning, warnings_of,
}

fn alto_planted(date: Str, history: [Text] = [], standard: Str = "radiata") -> Text {
  blocks = [block_of("Alto", 30, standard, "Bajo"), block_of("Bajo", 30, "radiata")]
  with_planted(estate_of(blocks, history), "Alto", date)
}

test "check approves a harvest beside seedlings, and names them" with scenarios {
  expect run_on(alto_planted("2026-07-01"), "check - Bajo") == printing(
    "Bajo may be felled on 2027-01-07\n\nOpenings afterward\n  30 ha  Bajo\n",
    seedlings_warning("Alto", "2026-07-01"),
  )
}

test "every command names them until their months of regrowth are up" with scenarios {
  arguments = each("report -", "report - --json", "check - Alto", "plan -", "plan - Bajo --json")
  for planted in ["2024-01-08", "2027-07-01", "9999-12-31"] {
    expect warnings_of(run_on(alto_planted(planted), arguments))
      == seedlings_warning("Alto", planted)
  }

  expect warnings_of(run_on(alto_planted("2024-01-07"), arguments)) == ""
}

test "an event ends the warning once its day has come" with scenarios {
  measured = alto_planted("2026-07-01", [survey_entry("2027-01-07", "Alto", 950, 1.6)])
  expect warnings_of(run_on(measured, "report -")) == ""

  to_be_felled = alto_planted("2026-07-01", [entry("2027-01-08", "Alto", "harvest")])
  expect warnings_of(run_on(to_be_felled, "report -"))
    == left_out_warning("1 event") + seedlings_warning("Alto", "2026-07-01")
}

test "there's no warning without growth for the block's own standard" with scenarios {
  file = alto_planted("2026-07-01", standard: "eucalyptus")
  expect warnings_of(
    run_on(with_earlier_standards(file, "Alto", [("2030-01-01", "radiata")]), "report -")
  ) == ""
}

test "the blocks are named in the file's order, each on one line" with scenarios {
  file = with_planted(alto_planted("2026-07-01"), "Bajo", "2025-07-01").replace("Alto", `Z\n`)
  expect warnings_of(run_on(file, "plan -"))
    == seedlings_warning(`Z\x0a`, "2026-07-01") + seedlings_warning("Bajo", "2025-07-01")
}

test "a command that fails gives only its reason" with scenarios {
  file = alto_planted("2026-07-01", [entry("2026-01-01", "Bajo", "harvest")])
  expect run_on(file, "check - Bajo")
    == refusal("the harvest of Bajo on 2027-01-07 is refused: the block is already open")
  expect run_on(file, "plan - Cerro") == bad_input("there's no block named Cerro")
}
