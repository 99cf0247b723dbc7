import ./growth { Growth }
import ./samples { block, day, on, passing, radiata_growth }

// Three blocks in a row, of which any two fit.
fn row() -> Land {
  Land([block("A", 20, "B"), block("B", 20, "C"), block("C", 20)])
}

const undated = List.filled(3, Crop { growth: radiata_growth })

fn plan_for(blocks: Str, history: [Event] = [], crops: [Crop] = undated) -> Plan {
  request = Request { date: day("2027-01-07"), blocks: blocks.words().map(word => "{word}") }
  of(row(), Timeline(50), history, crops, request)
}

fn Plan.days(self) -> List<Text> { @harvests.map(one => "{one.date} {one.block}") }

test "blocks are placed as they're named, and listed by date and then in the file's order" {
  expect plan_for("C B A").days() == ["2027-01-07 B", "2027-01-07 C", "2030-07-07 A"]
  expect plan_for("").days() == ["2027-01-07 A", "2027-01-07 B", "2030-07-07 C"]
}

test "with no names, undated trees go first, and the rest as they reach felling age" {
  quick = Growth { ..radiata_growth, felling_age_months: 12 }
  crops = [
    Crop { growth: radiata_growth, planted: day("1990-01-01") },
    Crop { growth: quick, planted: day("2000-01-01") },
    Crop { growth: radiata_growth },
  ]

  expect plan_for("", [], crops).days() == ["2027-01-07 B", "2027-01-07 C", "2030-07-07 A"]
}

test "a block keeps the first harvest that's entered after today, and gets no other" {
  plan = plan_for("A", [
    on("2040-01-01", "A", :harvest),
    on("2035-01-01", "A", passing),
    on("2030-01-01", "A", :harvest),
  ])
  expect plan.harvests
    == [Harvest { date: day("2030-01-01"), block: "A", area_ha: 20, reason: :entered }]
  expect plan.regrowth == [Pass { date: day("2043-07-01"), block: "A" }]
}

test "a block that was felled today is planned again, and passes twice" {
  plan = plan_for("A", [on("2027-01-07", "A", :harvest)])
  expect plan.days() == ["2049-07-07 A"]
  expect plan.regrowth.map(pass => pass.date) == [day("2030-07-07"), day("2053-01-07")]
}

test "a name has to be a block's, and be given once" {
  expect plan_for("A Z") fails WrongName(wrong) and wrong == :unknown("Z")
  expect plan_for("A B A") fails WrongName(wrong) and wrong == :repeated("A")
}

test "an estate with no blocks has an empty plan" {
  date = day("2027-01-07")
  expect of(Land([]), Timeline(50), [], [], Request { date })
    == Plan { date, harvests: [], regrowth: [], no_day: [] }
}

test "the last check refuses a harvest that comes a day early" {
  var plan = plan_for("A B C")
  plan.verify(row(), Timeline(50), [])
  plan.harvests[2].date = day("2030-07-06")
  expect plan.verify(row(), Timeline(50), []) fails refused and refused.event.block == "C"
}

test "the last check refuses a harvest of today that needs a neighbor to regrow" {
  history = [on("2020-01-01", "A", :fire), on("2060-01-01", "C", :harvest)]
  var plan = plan_for("B", history)
  plan.harvests[0].date = plan.date
  expect plan.verify(row(), Timeline(50), history) fails refused and refused.event == history[1]
}
