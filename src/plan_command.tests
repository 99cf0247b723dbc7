// Runs the real main's `plan` on variants of the example.
import json
import server/scenarios
import ./estate_file { BlockEntry, RulesEntry, estate_of, example, example_text, example_without }
import ./growth { Growth }
import ./samples { day, on, radiata, radiata_growth, survey_of }
import ./tool {
  bad_input, printing, refusal, run_as_typed, run_on, unforeseeable_warning, warnings_of,
}

const named_blocks = """
  Felling plan from 2027-01-07

  Harvests
    2027-01-07  Estero  9.25 ha
    2030-01-07  Cerro   22 ha, waits for room
    2041-07-08  Loma    30 ha, waits for its trees

  Expected regrowth
    2029-07-15  Ñirre
    2030-01-07  Alto
    2030-01-07  Bajo
    2030-07-07  Estero
    2033-07-07  Cerro
    2045-01-08  Loma

  No day found
    Pampa  64 ha

  """

test "named blocks are placed, and every open block's pass is listed" with scenarios {
  expect run_on(example(), "plan - Estero Cerro Loma Pampa") == printing(named_blocks)
}

const whole_estate = """
  Felling plan from 2027-01-07

  Harvests
    2027-01-07  Estero  9.25 ha
    2030-01-07  Cerro   22 ha, waits for room
    2041-07-08  Loma    30 ha, waits for its trees
    2048-07-15  Ñirre   12 ha, waits for its trees
    2049-01-07  Alto    18.5 ha, waits for its trees
    2050-01-01  Bajo    14 ha, waits for the yearly cut

  Expected regrowth
    2029-07-15  Ñirre
    2030-01-07  Alto
    2030-01-07  Bajo
    2030-07-07  Estero
    2033-07-07  Cerro
    2045-01-08  Loma
    2052-01-15  Ñirre
    2052-07-07  Alto
    2053-07-01  Bajo

  No day found
    Pampa  64 ha

  """

test "with no names, the whole estate is placed within the yearly cut" with scenarios {
  var file = example()
  file.block("Cerro").planted = day("2003-07-01")
  file.block("Estero").planted = day("2004-06-30")
  file.block("Pampa").planted = day("2001-08-01")
  expect run_on(file, "plan - --yearly-ha 30") == printing(whole_estate)
}

const placed_first = """
  Felling plan from 2027-01-07

  Harvests
    2029-07-15  Cerro   22 ha, waits for room
    2029-08-31  Estero  9.25 ha, waits for room

  Expected regrowth
    2029-07-15  Ñirre
    2029-08-31  Bajo
    2033-01-15  Cerro
    2033-02-28  Estero

  No day found
    none

  """

test "a block that fits today waits, if it would spoil one that was placed first" with scenarios {
  var file =
    example([on("2026-08-31", "Bajo", :planting), on("2026-12-01", "Alto", survey_of(950, 1.6))])
  file.opening_limit_ha = 40
  file.block("Cerro").planted = day("2007-03-31")
  expect run_on(file, "plan - Cerro Estero") == printing(placed_first)
}

const already_entered = """
  Felling plan from 2027-01-07

  Harvests
    2033-02-01  Estero  9.25 ha, waits for room
    2033-02-01  Loma    30 ha, already entered

  Expected regrowth
    2029-07-15  Ñirre
    2030-01-07  Alto
    2030-01-07  Bajo
    2036-08-01  Estero
    2036-08-01  Loma

  No day found
    none

  """

test "an entered harvest is kept, and has to fit with no expected regrowth" with scenarios {
  file = example([on("2033-02-01", "Loma", :harvest), on("2033-03-01", "Loma", :salvage)])
  expect run_on(file, "plan - Estero Loma") == printing(already_entered)
}

const beside_a_burn = """
  Felling plan from 2027-01-07

  Harvests
    2031-01-15  Alto   10 ha, waits for room
    2031-01-15  Cerro  10 ha, already entered

  Expected regrowth
    2030-01-07  Bajo
    2034-07-15  Alto
    2034-07-15  Cerro

  No day found
    none

  """

test "a block waits for a harvest that's entered where a large burn has regrown" with scenarios {
  row: List<Text> = ["Alto", "Bajo", "Cerro", "Estero", "Loma", "Pampa", "Vega"]
  blocks = List.filled_by(row.size, at => BlockEntry {
    name: row[at],
    area_ha: 10,
    neighbors: row[at + 1..].first_items(1),
  })

  var file = estate_of(blocks, row[1..].map(name => on("2026-02-03", name, :fire)))
  file.enter(row[2..].map(name => on("2029-06-01", name, survey_of(1000, 1.6))))
  file.enter([on("2031-01-15", "Cerro", :harvest)])
  file.opening_limit_ha = 20
  expect run_on(file, "plan estate.json Alto Cerro")
    == printing(beside_a_burn, unforeseeable_warning("survey of Cerro on 2029-06-01"))
}

const plan_as_json = `{"date":"2027-01-07","harvests":[`
  + `{"date":"2027-09-15","block":"Estero","area_ha":9.2500,"reason":"trees"},`
  + `{"date":"2028-01-01","block":"Pampa","area_ha":64.0000,"reason":"room"},`
  + `{"date":"2030-01-07","block":"Cerro","area_ha":22.0000,"reason":"room"}],"regrowth":[`
  + `{"date":"2029-07-15","block":"Ñirre"},{"date":"2030-01-07","block":"Alto"},`
  + `{"date":"2030-01-07","block":"Bajo"},{"date":"2031-03-15","block":"Estero"},`
  + `{"date":"2031-07-01","block":"Pampa"},{"date":"2033-07-07","block":"Cerro"}],`
  + `"no_day":[{"block":"Vega","area_ha":64.5000}]}`

test "a large block is felled while the limit is higher, and the plan is JSON" with scenarios {
  var file = example()
  file.blocks.push(BlockEntry { name: "Vega", area_ha: 64.5 })
  file.block("Estero").planted = day("2005-09-15")
  file.earlier_rules = [
    RulesEntry { until: day("2027-12-31"), opening_limit_ha: 50 },
    RulesEntry { until: day("2028-12-31"), opening_limit_ha: 65 },
  ]
  expect run_on(file, "plan - Pampa Estero Vega Cerro --yearly-ha 64 --json")
    == printing(json.pretty(plan_as_json) + "\n")
}

const quick_regrowth = """
  Felling plan from 2027-01-07

  Harvests
    2027-10-07  Cerro  22 ha, waits for room
    2048-06-01  Bajo   14 ha, waits for its trees

  Expected regrowth
    2027-06-01  Bajo
    2027-10-07  Alto
    2027-11-30  Ñirre
    2030-07-07  Cerro
    2051-03-01  Bajo

  No day found
    none

  """

test "trees are expected by the deadline, and pass no sooner than their survey" with scenarios {
  var file = example([
    on("2026-11-30", "Ñirre", survey_of(1000, 0.2)),
    on("2026-06-01", "Bajo", survey_of(2000, 0.1)),
  ])
  file.growth["radiata"] = Growth {
    ..radiata_growth,
    planting_after_months: 40,
    regrowth_months: 9,
  }

  expect run_on(file, "plan - Cerro Bajo") == printing(quick_regrowth)
}

test "a plan names a fire that's still to come, on one line" with scenarios {
  var file = example([on("2062-02-03", "Pampa", :fire)])
  file.rename_block("Pampa", "La Ñ\n")
  expect warnings_of(run_on(file, "plan -"))
    == unforeseeable_warning(`burning of La Ñ\x0a on 2062-02-03`)
}

test "a refused event stops the plan, whenever it's dated" with scenarios {
  file = example([on("2063-01-01", "Nada", :fire), on("2062-01-01", "Alto", :harvest)])
  expect run_on(file, "plan - Estero")
    == refusal("the harvest of Alto on 2062-01-01 is refused: the block is already open")
}

test "a plan needs the growth of every block's standard, named or not" with scenarios {
  needs = "a plan needs the file to give growth for the standard"
  expect run_as_typed(example_without("growth"), "plan - Estero --on 2027-01-07")
    == bad_input("{needs} radiata")

  var file = example()
  file.standards["oregon"] = radiata
  file.block("Pampa").standard = "oregon"
  expect run_on(file, "plan - Estero") == bad_input("{needs} oregon")
}

test "an unknown or repeated block is a bad argument" with scenarios {
  expect run_on(example(), "plan - Loma Lomo") == bad_input("there's no block named Lomo")
  between = each("Alto", "Estero")
  expect run_on(example(), "plan - Loma {between} Loma") == bad_input("block Loma is named twice")
}

test "the yearly cut has to be positive" with scenarios {
  area = each("0", "-5")
  ran = run_as_typed(example_text(), "plan - --yearly-ha {area}")
  expect ran.exit_code == 2 and ran.stdout == ""
  expect ran.stderr.contains("--yearly-ha") and ran.stderr.contains("more than 0")
}

const closed_winter = """
  Felling plan from 2027-01-07

  Harvests
    2027-01-07  Estero  9.25 ha
    2030-01-07  Cerro   22 ha, waits for room
    2041-09-01  Loma    30 ha, waits for the season

  Expected regrowth
    2029-07-15  Ñirre
    2030-01-07  Alto
    2030-01-07  Bajo
    2030-07-07  Estero
    2033-07-07  Cerro
    2045-03-01  Loma

  No day found
    Pampa  64 ha

  """

test "trees that reach felling age in a closed month wait for the season" with scenarios {
  expect run_on(example(), "plan - Estero Cerro Loma Pampa --closed-months 6,7,8")
    == printing(closed_winter)
}

const asked_in_winter = """
  Felling plan from 2027-06-15

  Harvests
    2027-09-01  Estero  9.25 ha, waits for the season
    2030-09-01  Cerro   22 ha, waits for the season

  Expected regrowth
    2029-07-15  Ñirre
    2030-06-15  Alto
    2030-06-15  Bajo
    2031-03-01  Estero
    2034-03-01  Cerro

  No day found
    none

  """

test "nothing is felled on a closed day asked for, however the months are listed" with scenarios {
  months = each("8,6,7", "06,07,08", "6,7 --closed-months 8")
  expect run_on(example(), "plan - Estero Cerro --closed-months {months}", day("2027-06-15"))
    == printing(asked_in_winter)
}

const season_as_json = `{"date":"2027-12-10","harvests":[`
  + `{"date":"2028-03-01","block":"Estero","area_ha":9.2500,"reason":"season"},`
  + `{"date":"2041-07-08","block":"Loma","area_ha":30.0000,"reason":"trees"}],"regrowth":[`
  + `{"date":"2029-07-15","block":"Ñirre"},{"date":"2030-12-10","block":"Alto"},`
  + `{"date":"2030-12-10","block":"Bajo"},{"date":"2031-09-01","block":"Estero"},`
  + `{"date":"2045-01-08","block":"Loma"}],"no_day":[]}`

test "closed months run over the new year, and passes still fall in them" with scenarios {
  expect run_on(example(), "plan - Estero Loma --json --closed-months 12,1,2", day("2027-12-10"))
    == printing(json.pretty(season_as_json) + "\n")
}

const closed_new_year = """
  Felling plan from 2027-03-10

  Harvests
    2027-03-10  Estero  9.25 ha
    2030-03-10  Cerro   22 ha, waits for room
    2041-07-08  Loma    30 ha, waits for its trees
    2048-07-15  Ñirre   12 ha, waits for its trees
    2049-03-10  Alto    18.5 ha, waits for its trees
    2050-03-01  Bajo    14 ha, waits for the season

  Expected regrowth
    2029-07-15  Ñirre
    2030-03-10  Alto
    2030-03-10  Bajo
    2030-09-10  Estero
    2033-09-10  Cerro
    2045-01-08  Loma
    2052-01-15  Ñirre
    2052-09-10  Alto
    2053-09-01  Bajo

  No day found
    Pampa  64 ha

  """

test "a harvest that waits for a new year's cut then waits for the season" with scenarios {
  expect run_on(example(), "plan - --yearly-ha 30 --closed-months 1,2", day("2027-03-10"))
    == printing(closed_new_year)
}

const entered_in_winter = """
  Felling plan from 2027-01-07

  Harvests
    2027-05-31  Alto   18.5 ha, waits for its trees
    2027-07-12  Bajo   14 ha, already entered
    2027-09-01  Cerro  22 ha, waits for its trees
    2027-09-01  Loma   30 ha, waits for the season
    2031-03-01  Vega   25 ha, waits for room

  Expected regrowth
    2030-11-30  Alto
    2031-01-12  Bajo
    2031-03-01  Cerro
    2031-03-01  Loma
    2034-09-01  Vega

  No day found
    none

  """

test "an entered harvest keeps its closed day, and a moved one holds its neighbor" with scenarios {
  blocks = [
    BlockEntry { name: "Alto", area_ha: 18.5, planted: day("2005-05-31") },
    BlockEntry { name: "Bajo", area_ha: 14, planted: day("2004-07-01") },
    BlockEntry { name: "Cerro", area_ha: 22, planted: day("2005-09-01") },
    BlockEntry { name: "Loma", area_ha: 30, neighbors: ["Vega"], planted: day("2005-06-01") },
    BlockEntry { name: "Vega", area_ha: 25, planted: day("2005-07-20") },
  ]

  file = estate_of(blocks, [on("2027-07-12", "Bajo", :harvest)])
  expect run_on(file, "plan - --closed-months 6,7,8") == printing(entered_in_winter)
}

test "closed months have to be one to eleven different months' numbers" with scenarios {
  (months, problem) = each(
    ("", "no month is given"),
    ("6,13", `"13" isn't a month's number, from 1 to 12`),
    ("0", `"0" isn't a month's number, from 1 to 12`),
    ("-6", `"-6" isn't a month's number, from 1 to 12`),
    ("6-8", `"6-8" isn't a month's number, from 1 to 12`),
    ("june", `"june" isn't a month's number, from 1 to 12`),
    ("6, 7", `" 7" isn't a month's number, from 1 to 12`),
    ("6,", `"" isn't a month's number, from 1 to 12`),
    ("18446744073709551622", `"18446744073709551622" isn't a month's number, from 1 to 12`),
    ("6,7,6", "month 6 is given twice"),
    ("6,06", "month 6 is given twice"),
    ("1,2,3,4,5,6,7,8,9,10,11,12", "at least one month has to stay open"),
  )
  expect run_on(example(), "plan - --closed-months '{months}'")
    == bad_input("--closed-months: {problem}")
}

test "bad closed months are reported before the file is read" with scenarios {
  expect run_on(example(), "plan missing.json --closed-months 6 --closed-months 6")
    == bad_input("--closed-months: month 6 is given twice")
}

test "only plan takes closed months" with scenarios {
  arguments = each("report -", "check - Estero")
  expect run_as_typed(example_text(), "{arguments} --closed-months 6")
    == bad_input("unknown option --closed-months (see --help)")
}
