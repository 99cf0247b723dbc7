import ./estate_file { example, example_text, example_without, mistyped }
import ./samples { day, on, radiata, radiata_growth }

test "the example's blocks and each kind of event are read" {
  records = read(example_text())
  expect records.limit == Timeline<Area>(50)
  expect records.land.blocks[3]
    == land.Block { name: "Estero", area: 9.25, standard: StandardChoice(Timeline(radiata)) }
  expect records.land.names_of(records.land.neighbors[3].keys()) == ["Bajo", "Loma"]
  expect records.history[5..] == [
    on("2025-11-20", "Ñirre", :harvest),
    on("2026-02-03", "Bajo", :fire),
    on("2026-04-20", "Alto", :survey(Survey { stems_per_ha: 420, height_m: 0.5 })),
    on("2026-07-15", "Ñirre", :planting),
  ]
}

// What's wrong with the example, once `right` is replaced by `wrong`.
fn complaint(right: Str, wrong: Str) -> Text {
  _ = read(mistyped(example_text(), right, wrong)) catch e { return "{e}" }
  "nothing"
}

// The same, for a slip in one field's value.
fn complaint_of(field: Str, right: Str, wrong: Str) -> Text {
  complaint("\"{field}\": {right}", "\"{field}\": {wrong}")
}

test "a value that's out of range is refused, with where it is" {
  expect complaint_of("area_ha", "18.5", "0") == `"blocks[0].area_ha": must be more than 0`
  expect complaint_of("area_ha", "18.5", "18.50001")
    .ends_with("must have at most 4 digits after the point")
  expect complaint_of("stems_per_ha", "420", "-1")
    == `"history[7].stems_per_ha": must be at least 0`
  expect complaint_of("min_stems_per_ha", "900", "0").ends_with("or bare ground would pass")
  expect complaint_of("replant_within_months", "24", "0")
    .ends_with(`replant_within_months, line 5": must be at least 1`)
  expect complaint_of("date", `"2026-02-03"`, `"2026-02-30"`)
    .starts_with(`"history[6].date": must be a date`)
  expect complaint_of("name", `"Alto"`, `" "`) == `"blocks[0].name": can't be blank`
}

test "an unknown or missing field is refused" {
  expect complaint_of("event", `"fire"`, `"flood"`)
    .ends_with("must be harvest, fire, loss, salvage, planting or survey")
  expect complaint_of("event", `"fire"`, `"survey"`) == `"history[6].stems_per_ha": is needed`
  expect complaint_of("event", `"fire"`, `"fire", "height_m": 1`).ends_with("isn't allowed here")
  expect complaint(`"neighbors": ["Loma"]`, `"neighbours": ["Loma"]`)
    .contains("neighbours isn't allowed here")
}

test "a name that stands for nothing is refused" {
  var file = example()
  file.standards = Map.of_pairs([("pino", radiata)])
  file.growth = Map.of_pairs([("pino", radiata_growth)])
  expect read(file.written()) fails e and "{e}" == "block Alto has an unknown standard, radiata"
  expect complaint_of("neighbors", `["Loma"]`, `["Lomo"]`)
    == "block Estero has an unknown neighbor, Lomo"
}

test "a key that's given twice is refused, since one of its values would be lost" {
  expect complaint(`"history": [`, `"history": [], "history": [`) == `"history": appears twice`
  expect complaint_of("neighbors", `["Loma"]`, `["Loma"], "neighbors": []`)
    == `"blocks[3].neighbors": appears twice`
  expect complaint_of("event", `"fire"`, `"fire", "event": "planting"`).ends_with("appears twice")
}

test "a forgotten history or list of neighbors isn't taken to be empty" {
  expect read(`{"opening_limit_ha": 50, "standards": {}, "blocks": []}`) fails e
    and "{e}" == `"history": is needed`
  expect complaint(`, "neighbors": ["Loma"]`, "") == `"blocks[3].neighbors": is needed`
}

test "a map that can't be right is refused in the forester's words" {
  expect complaint_of("name", `"Bajo"`, `"Alto"`) == "there are two blocks named Alto"
  expect complaint_of("neighbors", `["Loma"]`, `["Estero"]`)
    == "block Estero is listed as its own neighbor"
  expect complaint_of("area_ha", "18.5", "922337203685477")
    == "the blocks' areas are too large to add up"
}

const laxer = Standard { ..radiata, min_stems_per_ha: 700 }

test "a standard that's left out is as in the next rules, and not the previous ones" {
  var file = example()
  file.earlier_rules = [2023, 2020, 2022, 2021].map(year => estate_file.RulesEntry {
    until: day("{year}-01-01"),
    opening_limit_ha: 70,
    standards: if year == 2022 { Map.of_pairs([("radiata", laxer)]) } else { Map() },
  })

  records = read(file.written())
  alto = records.land.blocks[0]
  years = [2020, 2021, 2022, 2023, 2024]
  expect years.map(year => alto.standard_on(day("{year}-01-01")).min_stems_per_ha)
    == [700, 700, 700, 900, 900]
}

test "earlier rules may only have standards that the top has" {
  var file = example()
  standards: Map<Text, Standard> = Map.of_pairs([("pino", laxer)])
  file.earlier_rules = [
    estate_file.RulesEntry { until: day("2020-01-01"), opening_limit_ha: 70, standards },
  ]
  expect read(file.written()) fails e
    and "{e}" == "the rules until 2020-01-01 have a standard that the top of the file lacks, pino"
}

test "earlier rules need all their fields, and a limit above 0" {
  (entry, message) = each(
    (`{"opening_limit_ha": 70, "standards": {}}`, `"earlier_rules[0].until": is needed`),
    (`{"until": "2020-01-01", "standards": {}}`, `"earlier_rules[0].opening_limit_ha": is needed`),
    (`{"until": "2020-01-01", "opening_limit_ha": 70}`, `"earlier_rules[0].standards": is needed`),
    (
      `{"until": "2020-01-01", "opening_limit_ha": 0, "standards": {}}`,
      `"earlier_rules[0].opening_limit_ha": must be more than 0`,
    ),
  )
  expect complaint(`"blocks":`, "\"earlier_rules\": [{entry}], \"blocks\":") == message
}

test "each block's crop has its standard's growth, and its own planting date" {
  var file = example()
  file.block("Bajo").planted = day("2003-07-01")
  crops = read(file.written()).crops()
  expect crops.size == 7 and crops[0] == Crop { growth: radiata_growth }
  expect crops[1] == Crop { growth: radiata_growth, planted: day("2003-07-01") }
}

test "a file that lacks a block's growth is read, but has no crops" {
  var emptied = example()
  emptied.growth.clear()
  records = read(each(example_without("growth"), emptied.written()))
  expect records.crops() fails MissingGrowth { standard: "radiata" }
}

test "a standard that no block has needs no growth" {
  var file = example()
  file.standards["oregon"] = laxer
  expect read(file.written()).crops().size == 7
}

test "growth needs a known standard, and at least a month for each stage" {
  expect complaint(`"radiata": {"planting`, `"pino": {"planting`)
    == "growth is given for an unknown standard, pino"
  (field, months) =
    each(("planting_after_months", "6"), ("regrowth_months", "36"), ("felling_age_months", "264"))
  expect complaint_of(field, months, "0").ends_with("must be at least 1")
  expect complaint(`"regrowth_months": 36, `, "").ends_with("is needed")
  expect complaint_of("neighbors", `["Loma"]`, `["Loma"], "planted": "2003"`)
    .contains("must be a date")
}
