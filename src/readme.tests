// The examples of the library in README.md.
import time { Date }
import ./estate { Estate, Event }
import ./estate_file { example_text }
import ./land { Area, Land, Listing }
import ./plan { Request }
import ./records
import ./regrowth { Standard }
import ./samples { day }
import ./standard_choice { StandardChoice }
import ./standing
import ./timeline { Period, Timeline }

fn held_back_by_felling_alto(today: Date) -> List<Text> {
  radiata = Timeline(Standard {
    replant_within_months: 24,
    survey_within_months: 12,
    min_stems_per_ha: 900,
    min_height_m: 1.5,
  })

  // The limit is 50 ha, and was 70 ha until the end of 2020.
  former = Period<Area> { until: Date { year: 2020, month: 12, day: 31 }, rule: 70 }
  limit = Timeline<Area>(50, [former])

  standard = StandardChoice(radiata)
  alto = Listing { name: "Alto", area: 30, standard, neighbors: ["Bajo"] }
  bajo = Listing { name: "Bajo", area: 25, standard, neighbors: [] }
  var pines = Estate(Land([alto, bajo]), limit)
  pines.record(Event { date: today, block: "Alto", action: :harvest })
  standing.of(pines, today).held_back.map(held => held.block)  // ["Bajo"]
}

test "the README's example" {
  expect held_back_by_felling_alto(Date { year: 2027, month: 1, day: 7 }) == ["Bajo"]
}

fn felling_days(file: [u8], today: Date) -> List<Date> {
  given = records.read(file)
  request = Request { date: today, blocks: ["Estero", "Cerro"], yearly_ha: 30 }
  made = plan.of(given.land, given.limit, given.history, given.crops(), request)
  made.harvests.map(harvest => harvest.date)
}

test "the README's plan" {
  expect felling_days(example_text(), day("2027-01-07")) == [day("2027-01-07"), day("2030-01-07")]
}
