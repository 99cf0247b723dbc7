// Runs the real main on files in which a block has changed its standard.
import server/scenarios
import ./estate { Event }
import ./estate_file { BlockEntry, EstateFile, RulesEntry, StandardEntry, estate_of }
import ./growth { Growth }
import ./regrowth { Standard }
import ./samples { day, eucalyptus, on, survey_of }
import ./tool { bad_input, printing, refusal, run_on }

// The survey has too few stems for radiata, and enough for eucalyptus.
fn sparse_planting(block: Str) -> List<Event> {
  [
    on("2022-02-01", block, :harvest),
    on("2022-07-01", block, :planting),
    on("2024-05-01", block, survey_of(700, 1.6)),
  ]
}

fn until(date: Str, standard: Str) -> StandardEntry { StandardEntry { until: day(date), standard } }

fn alto_after(earlier_standards: [StandardEntry]) -> EstateFile {
  alto = BlockEntry { name: "Alto", area_ha: 30, standard: "eucalyptus", earlier_standards }
  bajo = BlockEntry { name: "Bajo", area_ha: 30, neighbors: ["Alto"] }
  estate_of([alto, bajo], sparse_planting("Alto"))
}

test "a survey that failed stays failed when its block gets a laxer standard" with scenarios {
  expect run_on(alto_after([until("2026-12-31", "radiata")]), "check - Bajo") == refusal(
    "the harvest of Bajo on 2027-01-07 is refused: with Alto it would make an "
      + "opening of 60 ha, and the limit is 50 ha"
  )
}

const report_after_changes = """
  Standing on 2027-01-07, with openings limited to 50 ha

  Openings
    30 ha  Alto
    12 ha  Loma
    8 ha   Vega

  Overdue work
    Alto  replant by 2024-02-01

  Upcoming work
    Vega  survey by 2027-02-28
    Loma  replant by 2027-04-15

  May be felled, each on its own
    Cerro  would make an opening of 10 ha, passed its survey on 2024-05-01

  Held back
    Bajo  would make an opening of 60 ha, held by Alto

  Too large to fell whole
    none

  """

// Alto was surveyed on the last day of its old standard, and Cerro on the first day of its new one.
test "an event has its own day's standard, with that day's figures" with scenarios {
  var file = alto_after([until("2024-05-01", "radiata")])
  file.blocks += [
    BlockEntry { name: "Cerro", area_ha: 10, standard: "eucalyptus" },
    BlockEntry { name: "Loma", area_ha: 12, standard: "radiata" },
    BlockEntry { name: "Vega", area_ha: 8, standard: "eucalyptus" },
  ]

  file.block("Cerro").earlier_standards = [until("2024-04-30", "radiata")]
  file.block("Loma").earlier_standards = [
    until("2026-06-30", "eucalyptus"),
    until("2020-12-31", "radiata"),
  ]
  file.block("Vega").earlier_standards = [until("2026-06-30", "radiata")]
  file.enter(sparse_planting("Cerro"))
  file.enter([
    on("2025-10-15", "Loma", :harvest),
    on("2026-02-01", "Vega", :fire),
    on("2026-08-31", "Vega", :planting),
  ])

  standards: Map<Text, Standard> =
    Map.of_pairs([("eucalyptus", Standard { ..eucalyptus, replant_within_months: 18 })])
  file.earlier_rules = [RulesEntry { until: day("2025-12-31"), opening_limit_ha: 50, standards }]
  expect run_on(file, "report -") == printing(report_after_changes)
}

const eucalyptus_plan = """
  Felling plan from 2027-01-07

  Harvests
    2028-07-07  Bajo  30 ha, waits for room
    2039-01-07  Alto  30 ha, waits for its trees

  Expected regrowth
    2028-07-07  Alto
    2030-07-07  Bajo
    2041-01-07  Alto

  No day found
    none

  """

test "a plan takes and needs only the growth of a block's own standard" with scenarios {
  var file = alto_after([until("2026-12-31", "radiata")])
  file.block("Bajo").standard = "eucalyptus"
  quick = Growth { planting_after_months: 6, regrowth_months: 18, felling_age_months: 144 }
  file.growth = Map.of_pairs([("eucalyptus", quick)])
  expect run_on(file, "plan -") == printing(eucalyptus_plan)
}

test "an unknown standard, or two that end on one day, make a bad file" with scenarios {
  (second, problem) = each(
    ("eucalyptus", "two earlier standards until 2026-12-31"),
    ("radiata", "two earlier standards until 2026-12-31"),
    ("oregon", "an unknown standard, oregon"),
  )
  file = alto_after([
    until("2026-12-31", "radiata"),
    until("2020-12-31", "radiata"),
    until("2026-12-31", second),
  ])
  expect run_on(file, "report -") == bad_input("block Alto has {problem}")
}

test "a repeated until is reported after a wrong name, and before a wrong border" with scenarios {
  var file = alto_after([until("2026-12-31", "radiata"), until("2026-12-31", "radiata")])
  file.block("Alto").neighbors = ["Nada"]
  expect run_on(file, "report -")
    == bad_input("block Alto has two earlier standards until 2026-12-31")

  file.blocks.push(BlockEntry { name: "Bajo", area_ha: 1 })
  expect run_on(file, "report -") == bad_input("there are two blocks named Bajo")

  file.block("Bajo").standard = "oregon"
  expect run_on(file, "report -") == bad_input("block Bajo has an unknown standard, oregon")
}
