// Runs `report` and `check` on variants of the example, and tries the arguments of every command.
import tasks
import server/scenarios { CommandResult, start_command }
import ./estate_file { BlockEntry, RulesEntry, estate_of, example, example_text, example_without }
import ./regrowth { Standard }
import ./samples { day, on, radiata, survey_of }
import ./tool {
  bad_input, left_out_warning, printing, refusal, run_as_typed, run_on, seedlings_warning,
  unforeseeable_warning, with_tool,
}

const example_report = """
  Standing on 2027-01-07, with openings limited to 50 ha

  Openings
    32.5 ha  Alto, Bajo
    12 ha    Ñirre

  Overdue work
    Alto  replant by 2026-03-10

  Upcoming work
    Ñirre  survey by 2027-07-15
    Bajo   replant by 2028-02-03

  May be felled, each on its own
    Estero  would make an opening of 41.75 ha
    Loma    would make an opening of 30 ha, passed its survey on 2022-05-16

  Held back
    Cerro  would make an opening of 66.5 ha, held by Alto, Bajo, Ñirre

  Too large to fell whole
    Pampa  64 ha

  """

test "the example's report, from a file or from standard input" with scenarios {
  expected = printing(example_report)
  expect run_as_typed(example_text(), "report estate.json --on 2027-01-07") == expected
  expect run_as_typed(example_text(), "--on 2027-01-07 report -") == expected
}

test "a report for an earlier day says what it left out" with scenarios {
  ran = run_on(example(), "report estate.json", day("2023-01-01"))
  expect ran.exit_code == 0 and ran.stdout.contains("Openings\n  none\n")
  expect ran.stderr == left_out_warning("6 events", day("2023-01-01"))
}

test "the day is today in the local time zone, unless one is given" with scenarios {
  // At any moment, the dates in these two zones differ.
  for (setting, offset) in [("WEST12", -12h), ("EAST-12", 12h)] {
    today = time.date(Clock.now() + offset)
    expect run_as_typed(example_text(), "TZ={setting} report estate.json").stdout
      .starts_with("Standing on {today},")
  }
}

test "the report as JSON" with scenarios {
  compact = `{"date":"2027-01-07","opening_limit_ha":50.0000,"openings":[`
    + `{"blocks":["Alto","Bajo"],"area_ha":32.5000},{"blocks":["Ñirre"],"area_ha":12.0000}],`
    + `"overdue":[{"block":"Alto","work":{"job":"replant","due":"2026-03-10"}}],`
    + `"upcoming":[{"block":"Ñirre","work":{"job":"survey","due":"2027-07-15"}},`
    + `{"block":"Bajo","work":{"job":"replant","due":"2028-02-03"}}],`
    + `"may_fell":[{"block":"Estero","opening_ha":41.7500},`
    + `{"block":"Loma","opening_ha":30.0000,"regrown_on":"2022-05-16"}],`
    + `"held_back":[{"block":"Cerro","opening_ha":66.5000,`
    + `"open_neighbors":["Alto","Bajo","Ñirre"]}],`
    + `"too_large":[{"block":"Pampa","area_ha":64.0000}]}`
  ran = run_on(example(), "report estate.json --json")
  expect ran == printing(json.pretty(compact) + "\n")
  expect report.text(json.decode_strict<standing.Standing>(ran.stdout)) == example_report
}

test "a history with a harvest over the limit gives no report" with scenarios {
  var file = example()
  file.opening_limit_ha = 29.5
  expect run_on(file, "report -") == refusal(
    "the harvest of Loma on 2019-02-11 is refused: it would make an opening of "
      + "30 ha, and the limit is 29.5 ha"
  )
}

test "a report that's refused still says what it left out" with scenarios {
  file = example([on("2026-12-01", "Alto", :harvest), on("2028-01-01", "Loma", :fire)])
  refused = refusal("the harvest of Alto on 2026-12-01 is refused: the block is already open")
  expect run_on(file, "report -")
    == CommandResult { ..refused, stderr: left_out_warning("1 event") + refused.stderr }
}

test "a count of the losses on the day of a fire doesn't stop the report" with scenarios {
  file = example([on("2026-02-03", "Bajo", survey_of(0, 0))])
  expect run_on(file, "report -") == printing(example_report)
}

test "a thinned block's survey leaves the report as it was" with scenarios {
  file = example([on("2026-12-01", "Loma", survey_of(600, 12))])
  expect run_on(file, "report -") == printing(example_report)
}

test "salvage changes nothing, whether the block is bare or planted" with scenarios {
  file = example([
    on("2026-12-01", "Loma", survey_of(600, 12)),
    on("2026-04-01", "Bajo", :salvage),
    on("2026-09-01", "Ñirre", :salvage),
  ])
  expect run_on(file, "report -") == printing(example_report)
}

test "a standing block refuses salvage" with scenarios {
  file = example([on("2026-12-01", "Cerro", :salvage)])
  expect run_on(file, "report -") == refusal(
    "the salvage of Cerro on 2026-12-01 is refused: the block isn't open, so a "
      + "harvest, a fire or a loss may be missing before this"
  )
}

test "a survey on the day of a loss is refused in words that include losses" with scenarios {
  file = example([on("2026-12-01", "Cerro", :loss), on("2026-12-01", "Cerro", survey_of(950, 28))])
  expect run_on(file, "report -") == refusal(
    "the survey of Cerro on 2026-12-01 is refused: a survey on the day of a "
      + "harvest, a fire or a loss can't show regrowth"
  )
}

const report_after_losses = """
  Standing on 2027-01-07, with openings limited to 50 ha

  Openings
    32.5 ha  Alto, Bajo
    12 ha    Ñirre
    64 ha    Pampa

  Overdue work
    Alto  replant by 2026-03-10

  Upcoming work
    Ñirre  replant by 2027-11-20
    Bajo   replant by 2028-02-03
    Pampa  replant by 2028-08-31

  May be felled, each on its own
    Estero  would make an opening of 41.75 ha

  Held back
    Cerro  would make an opening of 66.5 ha, held by Alto, Bajo, Ñirre
    Loma   would make an opening of 94 ha, held by Pampa

  Too large to fell whole
    none

  """

test "a loss opens a block over the limit, and fails a planting" with scenarios {
  file = example([
    on("2026-08-31", "Pampa", :loss),
    on("2026-08-31", "Pampa", :salvage),
    on("2026-08-31", "Ñirre", :loss),
  ])
  expect run_on(file, "report -") == printing(report_after_losses)
}

const report_on_the_deadline = """
  Standing on 2026-02-28, with openings limited to 50 ha

  Openings
    30 ha  Alto

  Overdue work
    none

  Upcoming work
    Alto  replant by 2026-02-28

  May be felled, each on its own
    none

  Held back
    Bajo  would make an opening of 60 ha, held by Alto

  Too large to fell whole
    none

  """

test "two failed plantings leave a leap day's deadline where it was" with scenarios {
  blocks = [
    BlockEntry { name: "Alto", area_ha: 30, neighbors: ["Bajo"] },
    BlockEntry { name: "Bajo", area_ha: 30 },
  ]

  file = estate_of(blocks, [
    on("2024-02-29", "Alto", :harvest),
    on("2024-07-01", "Alto", :planting),
    on("2025-05-01", "Alto", survey_of(899, 1.5)),
    on("2025-07-01", "Alto", :planting),
    on("2026-01-20", "Alto", :fire),
    on("2026-07-01", "Alto", :planting),
  ])
  today = day("2026-02-28")
  expect run_on(file, "report estate.json", today)
    == printing(report_on_the_deadline, left_out_warning("1 event", today))
}

const report_under_stricter_rules = """
  Standing on 2027-01-07, with openings limited to 25 ha

  Openings
    32.5 ha  Alto, Bajo
    12 ha    Ñirre

  Overdue work
    Alto  replant by 2026-03-10
    Bajo  replant by 2026-08-03

  Upcoming work
    Ñirre  survey by 2027-07-15

  May be felled, each on its own
    none

  Held back
    Cerro   would make an opening of 66.5 ha, held by Alto, Bajo, Ñirre
    Estero  would make an opening of 41.75 ha, held by Bajo

  Too large to fell whole
    Loma   30 ha
    Pampa  64 ha

  """

// Loma passed on the last day of the oldest rules, and Bajo burned on the first day of the newest.
test "stricter rules leave alone what was done under the earlier ones" with scenarios {
  var file = example()
  file.earlier_rules = [
    RulesEntry { until: day("2026-02-02"), opening_limit_ha: 20, standards: file.standards },
    RulesEntry { until: day("2022-05-16"), opening_limit_ha: 50 },
  ]
  file.opening_limit_ha = 25
  file.standards["radiata"] = Standard {
    ..radiata,
    replant_within_months: 6,
    min_stems_per_ha: 1200,
  }

  expect run_on(file, "report -") == printing(report_under_stricter_rules)
}

test "check uses an earlier limit through its last day, and no longer" with scenarios {
  var file = example()
  file.earlier_rules = [RulesEntry { until: day("2027-01-07"), opening_limit_ha: 70 }]
  expect run_on(file, "check - Cerro") == printing(
    "Cerro may be felled on 2027-01-07\n\nOpenings afterward\n"
      + "  66.5 ha  Alto, Bajo, Cerro, Ñirre\n"
  )

  expect run_on(file, "check - Cerro", day("2027-01-08")) == refusal(
    "the harvest of Cerro on 2027-01-08 is refused: with Alto, Bajo, Ñirre it "
      + "would make an opening of 66.5 ha, and the limit is 50 ha"
  )
}

test "two sets of rules that end on one day make a bad file" with scenarios {
  var file = example()
  file.earlier_rules = [
    RulesEntry { until: day("2020-12-31"), opening_limit_ha: 70 },
    RulesEntry { until: day("2020-12-31"), opening_limit_ha: 60 },
  ]
  expect run_on(file, "report -") == bad_input("two sets of earlier rules apply until 2020-12-31")
}

const estero_approved = "Estero may be felled on 2027-01-07\n\nOpenings afterward\n"
  + "  41.75 ha  Alto, Bajo, Estero\n  12 ha     Ñirre\n"

test "check shows the openings that a harvest would leave" with scenarios {
  expect run_on(example(), "check estate.json Estero") == printing(estero_approved)
}

test "report and check take a file with no growth" with scenarios {
  (arguments, expected) = each(("report -", example_report), ("check - Estero", estero_approved))
  expect run_as_typed(example_without("growth"), "{arguments} --on 2027-01-07")
    == printing(expected)
}

test "check refuses a harvest that would spoil a planned one" with scenarios {
  file = example([on("2027-02-01", "Loma", :harvest)])
  expect run_on(file, "check - Estero") == refusal(
    "the harvest of Loma on 2027-02-01 is refused: with Estero it would make an "
      + "opening of 71.75 ha, and the limit is 50 ha"
  )

  expect run_on(file, "report -") == printing(example_report, left_out_warning("1 event"))
}

test "check approves if a survey makes room in time, and shows its own day" with scenarios {
  file =
    example([on("2027-02-01", "Loma", :harvest), on("2027-01-20", "Bajo", survey_of(1000, 1.5))])
  expect run_on(file, "check - Estero")
    == printing(estero_approved, unforeseeable_warning("survey of Bajo on 2027-01-20"))
}

test "a fire that's mistyped as 2062 is named, and young trees may still be felled" with scenarios {
  var file = example([on("2062-02-03", "Loma", :fire)])
  file.block("Estero").planted = day("2024-07-01")
  expect run_on(file, "check - Estero") == printing(
    estero_approved,
    unforeseeable_warning("burning of Loma on 2062-02-03")
      + seedlings_warning("Estero", "2024-07-01"),
  )
}

test "an approval names the earliest fire, loss or survey that's still to come" with scenarios {
  file = example([
    on("2062-02-04", "Alto", :fire),
    on("2062-02-03", "Pampa", :loss),
    on("2062-02-03", "Loma", :fire),
    on("2027-02-01", "Bajo", :planting),
    on("2027-01-07", "Loma", survey_of(600, 12)),
  ])
  expect run_on(file, "check - Estero")
    == printing(estero_approved, unforeseeable_warning("loss of Pampa on 2062-02-03"))
  expect not run_on(file, "check - Cerro").stderr.contains("2062")
}

test "check names a later event that's refused anyway, unless the harvest mends it" with scenarios {
  file = example([on("9999-12-31", "Estero", :salvage)])
  ran = run_on(file, "check - Loma")
  expect ran.exit_code == 1 and ran.stdout == ""
  expect ran.stderr.starts_with("standing: the salvage of Estero on 9999-12-31 is refused")
  expect run_on(file, "check - Estero") == printing(estero_approved)
}

test "check refuses two blocks that only fit one at a time" with scenarios {
  expect run_on(example(), "check estate.json Estero Loma") == refusal(
    "the harvest of Loma on 2027-01-07 is refused: with Estero it would make an "
      + "opening of 71.75 ha, and the limit is 50 ha"
  )
}

test "check approves an opening of just the limit, and not a square meter more" with scenarios {
  file = estate_of([
    BlockEntry { name: "Alto", area_ha: 20, neighbors: ["Bajo", "Cerro"] },
    BlockEntry { name: "Bajo", area_ha: 20, neighbors: ["Cerro"] },
    BlockEntry { name: "Cerro", area_ha: 10, neighbors: ["Vega"] },
    BlockEntry { name: "Vega", area_ha: 0.0001 },
  ])
  expect run_on(file, "check - Cerro Alto Bajo") == printing(
    "Cerro, Alto, Bajo may be felled on 2027-01-07\n\n"
      + "Openings afterward\n  50 ha  Alto, Bajo, Cerro\n"
  )
  expect run_on(file, "check estate.json Cerro Alto Bajo Vega") == refusal(
    "the harvest of Vega on 2027-01-07 is refused: with Cerro it would make an opening of "
      + "50.0001 ha, and the limit is 50 ha"
  )
}

test "check refuses a block that's unknown, open or named twice" with scenarios {
  (blocks, reason) =
    each(("Lomo", "no such block"), ("Alto", "already open"), ("Loma Loma", "already open"))
  ran = run_on(example(), "check estate.json {blocks}")
  expect ran.exit_code == 1 and ran.stdout == "" and ran.stderr.ends_with("{reason}\n")
}

test "a file or an argument that can't be read exits with 2" with scenarios {
  expect run_as_typed(example_text(), "report x") == bad_input("\"x\": no such file or folder")

  var file = example()
  file.block("Estero").neighbors = ["Lomo"]
  expect run_on(file, "report -") == bad_input("block Estero has an unknown neighbor, Lomo")

  expect run_as_typed(example_text(), "check estate.json").exit_code == 2
  expect run_as_typed("", "report -").exit_code == 2
  expect run_as_typed(example_text(), "report estate.json --on 2027-02-30").exit_code == 2
}

test "two names that differ only in a space make a bad file" with scenarios {
  file = estate_of(["La Vega", "La  Vega"].map(name => BlockEntry { name, area_ha: 30 }))
  expect run_on(file, "report estate.json") == bad_input("there are two blocks named La  Vega")
}

test "a second --on or --yearly-ha is refused, even an equal one" with scenarios {
  (arguments, option) = each(
    ("plan estate.json --yearly-ha 10 --yearly-ha 100 --on 2027-01-07", "--yearly-ha"),
    ("plan estate.json --yearly-ha 10 Loma --yearly-ha=10", "--yearly-ha"),
    ("check estate.json Estero --on 2020-01-07 --on 2027-01-07", "--on"),
    ("report estate.json --on 2027-01-07 --on 2027-01-07", "--on"),
    ("--on 2027-01-07 report estate.json --on 2027-01-07", "--on"),
    ("--on 2027-01-07 --on=2028-01-07 plan estate.json", "--on"),
  )
  expect run_as_typed(example_text(), arguments)
    == bad_input("{option} was given twice (see --help)")
}

test "a second --json changes nothing" with scenarios {
  arguments = each("report", "plan") + " estate.json --on 2027-01-07 --json"
  expect run_as_typed(example_text(), "{arguments} --json")
    == printing(run_as_typed(example_text(), arguments).stdout)
}

test "a block's name can't add a line to the report or control the terminal" with scenarios {
  var file = example()
  file.rename_block("Pampa", "P\n\u{1b}")
  expect run_on(file, "report -").stdout.ends_with("  P��  64 ha\n")
}

// Changes one byte of the example, or truncates it there.
test "damaged input neither hangs nor panics" (position: u16, new_byte: u8?) {
  var input = example_text().into_bytes()
  index = Int(position) % input.size
  if new_byte is some(byte) { input[index] = byte } else { input.truncate(index) }
  today = day("2027-01-07")
  tasks.isolated(limits: tasks.Limits { cpu: :total(1s), memory: 1 << 28 }, () => {
    given = records.read(input) catch _ { return }
    replayed = estate.replay(given.land, given.limit, given.history, today) catch _ { return }
    _ = report.text(standing.of(replayed, today))
    crops = given.crops() catch _ { return }
    request = Request { date: today }
    made = plan.of(given.land, given.limit, given.history, crops, request) catch _ { return }
    _ = report.felling_plan(made)
  })
}

test "a reader that goes away ends the tool with 141" with scenarios {
  with_tool(example_text(), () => {
    process = start_command("report estate.json --on 2027-01-07")
    process.close_output()
    expect process.wait_for_exit(1m) == 141
  })
}
