// Runs the real main on files in which only `planted` says that a block's trees are young.
import server/scenarios
import ./estate { Event }
import ./estate_file { BlockEntry, EstateFile, StandardEntry, estate_of }
import ./samples { day, on, survey_of }
import ./tool {
  bad_input, left_out_warning, printing, refusal, run_on, seedlings_warning, warnings_of,
}

fn alto_planted(date: Str, history: [Event] = []) -> EstateFile {
  alto = BlockEntry { name: "Alto", area_ha: 30, neighbors: ["Bajo"], planted: day(date) }
  estate_of([alto, BlockEntry { name: "Bajo", area_ha: 30 }], history)
}

test "check approves a harvest beside seedlings, and names them" with scenarios {
  expect run_on(alto_planted("2026-07-01"), "check - Bajo") == printing(
    "Bajo may be felled on 2027-01-07\n\nOpenings afterward\n  30 ha  Bajo\n",
    seedlings_warning("Alto", "2026-07-01"),
  )
}

const plan_beside_seedlings = """
  Felling plan from 2027-01-07

  Harvests
    2027-03-01  Bajo  30 ha, waits for the season
    2048-07-01  Alto  30 ha, waits for its trees

  Expected regrowth
    2030-09-01  Bajo
    2052-01-01  Alto

  No day found
    none

  """

test "plan places a harvest beside seedlings, and names them" with scenarios {
  expect run_on(alto_planted("2026-07-01"), "plan estate.json --closed-months 2 --closed-months 01")
    == printing(plan_beside_seedlings, seedlings_warning("Alto", "2026-07-01"))
}

test "every command names them until their months of regrowth are up" with scenarios {
  arguments = each("report -", "report - --json", "check - Alto", "plan -", "plan - Bajo --json")
  for planted in ["2024-01-08", "2027-07-01", "9999-12-31"] {
    expect warnings_of(run_on(alto_planted(planted), arguments))
      == seedlings_warning("Alto", planted)
  }

  expect warnings_of(run_on(alto_planted("2024-01-07"), arguments)) == ""
}

test "an event ends the warning once its day has come" with scenarios {
  measured = alto_planted("2026-07-01", [on("2027-01-07", "Alto", survey_of(950, 1.6))])
  expect warnings_of(run_on(measured, "report -")) == ""

  to_be_felled = alto_planted("2026-07-01", [on("2027-01-08", "Alto", :harvest)])
  expect warnings_of(run_on(to_be_felled, "report -"))
    == left_out_warning("1 event") + seedlings_warning("Alto", "2026-07-01")
}

test "there's no warning without growth for the block's own standard" with scenarios {
  var file = alto_planted("2026-07-01")
  edit alto = file.block("Alto")
  alto.standard = "eucalyptus"
  alto.earlier_standards = [StandardEntry { until: day("2030-01-01"), standard: "radiata" }]
  expect warnings_of(run_on(file, "report -")) == ""
}

test "the blocks are named in the file's order, each on one line" with scenarios {
  var file = alto_planted("2026-07-01")
  file.block("Bajo").planted = day("2025-07-01")
  file.rename_block("Alto", "Z\n")
  expect warnings_of(run_on(file, "plan -"))
    == seedlings_warning(`Z\x0a`, "2026-07-01") + seedlings_warning("Bajo", "2025-07-01")
}

test "a command that fails gives only its reason" with scenarios {
  file = alto_planted("2026-07-01", [on("2026-01-01", "Bajo", :harvest)])
  expect run_on(file, "check - Bajo")
    == refusal("the harvest of Bajo on 2027-01-07 is refused: the block is already open")
  expect run_on(file, "plan - Cerro") == bad_input("there's no block named Cerro")
}
