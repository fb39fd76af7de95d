expect [1, 2, 3, 11, 20, 21, 5000].map(trend) == [0, 31, 64, 400, 931, 931, 931]

test "the first year is ten degrees at the foot, and a degree cooler every hundred meters" {
  weather = Weather(7, 1)
  expect weather.temperature(Spot { x: 0, y: 0 }) == 1000
  expect weather.temperature(Spot { x: 0, y: 300 }) == 700
  expect (weather.heat_line(), weather.frost_line()) == (0, 200)
}

test "the summit has thawed by the time the warming stops" (number: u16, later: u8) {
  expect Weather(number, last_warming_year + Int(later)).frost_line() > summit_height
}

test "the wind blows at one to nine meters a second" (number: u16, year: u8) {
  expect 0.99 < Weather(number, Int(year) + 1).wind.length() < 9.01
}
