// Runs the real main on files in which a block has changed its standard.
import server/scenarios
import ./samples {
  block_of, entry, estate_of, eucalyptus_entry, survey_entry, with_earlier_rules,
  with_earlier_standards,
}
import ./tool { bad_input, printing, refusal, run_on }

// The survey has too few stems for radiata, and enough for eucalyptus.
fn sparse_planting(block: Str) -> List<Text> {
  [
    entry("2022-02-01", block, "harvest"),
    entry("2022-07-01", block, "planting"),
    survey_entry("2024-05-01", block, 700, 1.6),
  ]
}

fn alto_after(earlier: [(Text, Text)], bajo_standard: Str = "radiata") -> Text {
  blocks = [block_of("Alto", 30, "eucalyptus", "Bajo"), block_of("Bajo", 30, bajo_standard)]
  with_earlier_standards(estate_of(blocks, sparse_planting("Alto")), "Alto", earlier)
}

test "a survey that failed stays failed when its block gets a laxer standard" with scenarios {
  expect run_on(alto_after([("2026-12-31", "radiata")]), "check - Bajo") == refusal(
    "the harvest of Bajo on 2027-01-07 is refused: with Alto it would make an "
      + "opening of 60 ha, and the limit is 50 ha"
  )
}

const report_after_changes = """
  Standing on 2027-01-07, with openings limited to 50 ha

  Openings
    30 ha  Alto
    12 ha  Loma
    8 ha   Vega

  Overdue work
    Alto  replant by 2024-02-01

  Upcoming work
    Vega  survey by 2027-02-28
    Loma  replant by 2027-04-15

  May be felled, each on its own
    Cerro  would make an opening of 10 ha, passed its survey on 2024-05-01

  Held back
    Bajo  would make an opening of 60 ha, held by Alto

  Too large to fell whole
    none

  """

// Alto was surveyed on the last day of its old standard, and Cerro on the first day of its new one.
test "an event has its own day's standard, with that day's figures" with scenarios {
  blocks = [
    block_of("Alto", 30, "eucalyptus", "Bajo"),
    block_of("Bajo", 30, "radiata"),
    block_of("Cerro", 10, "eucalyptus"),
    block_of("Loma", 12, "radiata"),
    block_of("Vega", 8, "eucalyptus"),
  ]

  var file = estate_of(
    blocks,
    sparse_planting("Alto") + sparse_planting("Cerro") + [
      entry("2025-10-15", "Loma", "harvest"),
      entry("2026-02-01", "Vega", "fire"),
      entry("2026-08-31", "Vega", "planting"),
    ],
  )
  file = with_earlier_standards(file, "Alto", [("2024-05-01", "radiata")])
  file = with_earlier_standards(file, "Cerro", [("2024-04-30", "radiata")])
  file =
    with_earlier_standards(file, "Loma", [("2026-06-30", "eucalyptus"), ("2020-12-31", "radiata")])
  file = with_earlier_standards(file, "Vega", [("2026-06-30", "radiata")])
  slower = eucalyptus_entry.replace(": 12", ": 18")
  file = with_earlier_rules(file, [
    `{"until": "2025-12-31", "opening_limit_ha": 50, "standards": {` + slower + "}}",
  ])
  expect run_on(file, "report -") == printing(report_after_changes)
}

const eucalyptus_plan = """
  Felling plan from 2027-01-07

  Harvests
    2028-07-07  Bajo  30 ha, waits for room
    2039-01-07  Alto  30 ha, waits for its trees

  Expected regrowth
    2028-07-07  Alto
    2030-07-07  Bajo
    2041-01-07  Alto

  No day found
    none

  """

test "a plan takes and needs only the growth of a block's own standard" with scenarios {
  file = alto_after([("2026-12-31", "radiata")], bajo_standard: "eucalyptus")
    .replace(`"radiata": {"planting`, `"eucalyptus": {"planting`)
    .replace(": 36,", ": 18,")
    .replace(": 264", ": 144")
  expect run_on(file, "plan -") == printing(eucalyptus_plan)
}

test "an unknown standard, or two that end on one day, make a bad file" with scenarios {
  (second, problem) = each(
    ("eucalyptus", "two earlier standards until 2026-12-31"),
    ("radiata", "two earlier standards until 2026-12-31"),
    ("oregon", "an unknown standard, oregon"),
  )
  file = alto_after([("2026-12-31", "radiata"), ("2020-12-31", "radiata"), ("2026-12-31", second)])
  expect run_on(file, "report -") == bad_input("block Alto has {problem}")
}
