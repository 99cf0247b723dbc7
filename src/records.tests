import ./samples {
  day, los_robles, on, radiata, radiata_growth, with_earlier_rules, with_growth, with_planted,
}

test "the example's blocks and each kind of event are read" {
  records = read(los_robles())
  expect records.limit == Timeline<Area>(50)
  expect records.land.blocks[3]
    == land.Block { name: "Estero", area: 9.25, standards: Timeline(Timeline(radiata)) }
  expect records.land.names_of(records.land.neighbors[3].keys()) == ["Bajo", "Loma"]
  expect records.history[5..] == [
    on("2025-11-20", "Ñirre", :harvest),
    on("2026-02-03", "Bajo", :fire),
    on("2026-04-20", "Alto", :survey(Survey { stems_per_ha: 420, height_m: 0.5 })),
    on("2026-07-15", "Ñirre", :planting),
  ]
}

// What's wrong with the example, once `right` is replaced by `wrong`.
fn complaint(right: Str, wrong: Str) -> Text {
  _ = read(los_robles().replace(right, wrong)) catch e { return "{e}" }
  "nothing"
}

test "a value that's out of range is refused, with where it is" {
  expect complaint("18.5", "0") == `"blocks[0].area_ha": must be more than 0`
  expect complaint("18.5", "18.50001").ends_with("must have at most 4 digits after the point")
  expect complaint("420", "-1") == `"history[7].stems_per_ha": must be at least 0`
  expect complaint("900", "0").ends_with("or bare ground would pass")
  expect complaint(": 24", ": 0").ends_with(`replant_within_months, line 5": must be at least 1`)
  expect complaint("02-03", "02-30").starts_with(`"history[6].date": must be a date`)
  expect complaint(`"name": "Alto"`, `"name": " "`) == `"blocks[0].name": can't be blank`
}

test "an unknown or missing field is refused" {
  expect complaint(`"fire"`, `"flood"`)
    .ends_with("must be harvest, fire, loss, salvage, planting or survey")
  expect complaint(`"fire"`, `"survey"`) == `"history[6].stems_per_ha": is needed`
  expect complaint(`"fire"`, `"fire", "height_m": 1`).ends_with("isn't allowed here")
  expect complaint("neighbors", "neighbours").contains("neighbours isn't allowed here")
}

test "a name that stands for nothing is refused" {
  expect complaint(`"radiata": `, `"pino": `) == "block Alto has an unknown standard, radiata"
  expect complaint(`["Loma"]`, `["Lomo"]`) == "block Estero has an unknown neighbor, Lomo"
}

test "a key that's given twice is refused, since one of its values would be lost" {
  expect complaint(`"history": [`, `"history": [], "history": [`) == `"history": appears twice`
  expect complaint(`["Loma"]`, `["Loma"], "neighbors": []`)
    == `"blocks[3].neighbors": appears twice`
  expect complaint(`"fire"`, `"fire", "event": "planting"`).ends_with("appears twice")
}

test "a forgotten history or list of neighbors isn't taken to be empty" {
  expect read(`{"opening_limit_ha": 50, "standards": {}, "blocks": []}`) fails e
    and "{e}" == `"history": is needed`
  expect complaint(`, "neighbors": ["Loma"]`, "") == `"blocks[3].neighbors": is needed`
}

test "a map that can't be right is refused in the forester's words" {
  expect complaint(`"name": "Bajo"`, `"name": "Alto"`) == "there are two blocks named Alto"
  expect complaint(`["Loma"]`, `["Estero"]`) == "block Estero is listed as its own neighbor"
  expect complaint("18.5", "922337203685477") == "the blocks' areas are too large to add up"
}

fn rules_until(date: Str, standards: Str = "") -> Text {
  "\{\"until\": \"{date}\", \"opening_limit_ha\": 70, \"standards\": \{{standards}}}"
}

const laxer = `{"replant_within_months": 24, "survey_within_months": 12, `
  + `"min_stems_per_ha": 700, "min_height_m": 1.5}`

test "a standard that's left out is as in the next rules, and not the previous ones" {
  records = read(with_earlier_rules(los_robles(), [
    rules_until("2023-01-01"),
    rules_until("2020-01-01"),
    rules_until("2022-01-01", `"radiata": ` + laxer),
    rules_until("2021-01-01"),
  ]))
  alto = records.land.blocks[0]
  years = [2020, 2021, 2022, 2023, 2024]
  expect years.map(year => alto.standard_on(day("{year}-01-01")).min_stems_per_ha)
    == [700, 700, 700, 900, 900]
}

test "earlier rules need all their fields, and only standards that the top has" {
  (entry, message) = each(
    (
      rules_until("2020-01-01", `"pino": ` + laxer),
      "the rules until 2020-01-01 have a standard that the top of the file lacks, pino",
    ),
    (`{"opening_limit_ha": 70, "standards": {}}`, `"earlier_rules[0].until": is needed`),
    (`{"until": "2020-01-01", "standards": {}}`, `"earlier_rules[0].opening_limit_ha": is needed`),
    (`{"until": "2020-01-01", "opening_limit_ha": 70}`, `"earlier_rules[0].standards": is needed`),
    (
      rules_until("2020-01-01").replace("70", "0"),
      `"earlier_rules[0].opening_limit_ha": must be more than 0`,
    ),
  )
  expect read(with_earlier_rules(los_robles(), [entry])) fails e and "{e}" == message
}

test "each block's crop has its standard's growth, and its own planting date" {
  crops = read(with_planted(los_robles(), "Bajo", "2003-07-01")).crops()
  expect crops.size == 7 and crops[0] == Crop { growth: radiata_growth }
  expect crops[1] == Crop { growth: radiata_growth, planted: day("2003-07-01") }
}

test "a file that lacks a block's growth is read, but has no crops" {
  records = read(with_growth(each(none, "")))
  expect records.crops() fails MissingGrowth { standard: "radiata" }
}

test "a standard that no block has needs no growth" {
  file = los_robles().replace(`"standards": {`, `"standards": {"oregon": ` + laxer + ",")
  expect read(file).crops().size == 7
}

test "growth needs a known standard, and at least a month for each stage" {
  expect complaint(`"radiata": {"planting`, `"pino": {"planting`)
    == "growth is given for an unknown standard, pino"
  expect complaint(each(": 6,", ": 36,"), ": 0,").ends_with("must be at least 1")
  expect complaint(": 264", ": 0").ends_with("must be at least 1")
  expect complaint(`"regrowth_months": 36, `, "").ends_with("is needed")
  expect complaint(`["Loma"]`, `["Loma"], "planted": "2003"`).contains("must be a date")
}
