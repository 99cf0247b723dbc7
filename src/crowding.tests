import ./sample_forecasts { row, with_spells, year }

test "a block is crowded until some of the open ground that it would join stands again" {
  forecast = with_spells([
    (1, Spell { from: year(2020), until: year(2025) }),
    (2, Spell { from: year(2021), until: year(2023) }),
  ])
  expect room_at(forecast, row(), 0, 0, year(2020), 20) is :enough
  expect room_at(forecast, row(), 0, 0, year(2021), 20) == :lacking(year(2023))
  expect room_at(forecast, row(), 0, 0, year(2023), 20) is :enough
  expect room_at(forecast, row(), 0, 0, year(2023), 19) == :lacking(year(2025))
  expect room_at(forecast, row(), 0, 0, year(2030), 9) == :lacking(none)
}
