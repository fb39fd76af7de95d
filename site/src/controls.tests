import test_tabs { css }
import ./playing {
  burst, click_at, close_up, color_at, is_near, load, open_game, opening, point_at, settle,
}
import ./rules/meadow { Meadow }
import ./rules/players { Uphill }

with test_tabs

const light_seeds = "24 light seeds Fly far on the wind. Need deep soil and sun."
const heavy_seeds = "6 heavy seeds Fall short. Can take thin soil and half shade."

test "dragging aims the head, and letting go neither bursts it nor goes on aiming" {
  set_time_limit(120s)
  (tab, camera) = (open_game(), close_up(Meadow(1)))
  point_at(tab, camera, Point(0.0, 150.0))
  tab.pointer_down()

  // This is 102 meters left of the flower, out of the 170 that a light seed can fly.
  point_at(tab, camera, Point(-102.0, 100.0))
  tab.pointer_up()
  point_at(tab, camera, Point(50.0, 200.0))
  expect tab.texts(css(".sliders b")) == ["90° left", "60%"]
  expect tab.is_visible("Autumn of year 1, on mountain 1")
}

test "the ring and the outlook follow the controls" {
  set_time_limit(120s)
  (tab, meadow) = (open_game(), Meadow(1))
  tab.click(heavy_seeds)
  tab.type("Tilt", "180")
  tab.type("Burst", "100")

  // That's 105 meters down from 100, and then 2 meters for each of the wind's 4 m/s.
  expect tab.is_visible("Wind 4 m/s to the right")
  bearing = meadow.weather(1).wind.bearing()
  expect (tab.attribute(css(".wind span"), "style") else "").contains(" {bearing.to_fixed(0)}deg")
  expect is_near(color_at(tab, close_up(meadow), Point(8.0, -5.0)), 0x4a1730)
  expect meadow.weather(2).warming() == 13
  expect tab.texts(css(".outlook p"))
    == ["Deep soil, sun, 10.18 °C", "A seed would have no chance: too warm."]
  tab.click(light_seeds)
  tab.type("Tilt", "0")
  tab.type("Burst", "80")
  expect tab.is_visible("A seed would have its chance in year 3.")
}

test "the outlook gives the chance of a seed of the chosen kind, or says why it has none" {
  set_time_limit(120s)
  tab = open_game()
  tab.type("Burst", "100")
  expect tab.texts(css(".outlook b")) == ["A seed would have its chance in year 4."]
  tab.click(heavy_seeds)
  expect tab.texts(css(".outlook b")) == ["A seed would sprout next spring."]
  tab.type("Burst", "10")
  expect tab.texts(css(".outlook b")) == ["A seed would have no chance: no room."]
  load(tab, Uphill { mountain: 3, year: 3 }.journal())
  expect tab.texts(css(".outlook b")) == ["A seed would have its chance in year 8."]
  load(tab, Uphill { mountain: 9999, year: 11, burst: 40 }.journal())
  expect tab.texts(css(".outlook b")) == ["A seed would be lost, off dry land."]
}

test "the highest flower is offered, and a click or the arrows pick another" {
  set_time_limit(120s)
  tab = open_game()
  expect tab.is_disabled("Next flower")
  var meadow = Meadow(1)
  _ = meadow.pass_year(opening)
  burst(tab)
  settle()
  heights = meadow.plants.sorted_by(plant => plant.spot().x).map(plant => plant.spot().height())
  expect tab.is_visible("Seed head at {heights.max() else 0} m")
  click_at(tab, close_up(meadow), Point(0.0, 110.0))
  expect tab.is_visible("Seed head at 100 m")
  expect tab.texts(css(".sliders b")) == ["straight uphill", "50%"]
  place = heights.find(100) else panic("the first flower has gone")
  tab.click("Next flower")
  expect tab.is_visible("Seed head at {heights[place + 1]} m")
  for _ in 0..2 { tab.click("Previous flower") }
  expect tab.is_visible("Seed head at {heights[place - 1]} m")
}

test "a doomed meadow says when its last seed dies, and still waits for each spring" {
  set_time_limit(120s)
  tab = open_game()
  load(tab, Uphill { mountain: 9999, year: 14, burst: 40 }.journal())
  expect tab.texts(css(".census dd"))[..2] == ["0", "246"]
  expect tab.texts(css(".counts dt")) == ["Asleep with none"]
  for year in 14..18 {
    expect tab.is_visible("Autumn of year {year}, on mountain 9999")
    expect tab.texts(css(".waiting"))
      == ["Nothing is in flower, and no flower will bloom again. The last seed dies in year 18."]
    for step in ["Wait for spring", "Skip ahead"] { tab.click(step) }
  }

  expect tab.is_visible("The last seed has died")
}

test "a meadow that will wake says when, and does" {
  set_time_limit(120s)
  tab = open_game()
  load(tab, Uphill { mountain: 53, year: 15 }.journal())
  expect tab.texts(css(".census dd"))[..2] == ["0", "180"]
  expect tab.texts(css(".counts .hopeful dd")) == ["2 in year 17"]
  for _ in 0..2 {
    expect tab.texts(css(".waiting"))
      == ["Nothing is in flower. Next, 2 flowers will bloom in year 17."]
    for step in ["Wait for spring", "Skip ahead"] { tab.click(step) }
  }

  expect tab.texts(css(".census dd"))[0] == "2" and tab.count(css(".waiting")) == 0
}

test "a meadow that will wake says how many flowers will bloom, and just that many do" {
  set_time_limit(120s)
  tab = open_game()
  for (number, year, waits, flowers) in [(32, 8, 1, 7), (88, 10, 1, 5), (270, 16, 2, 3)] {
    load(tab, Uphill { mountain: number, year }.journal())
    for _ in 0..waits {
      expect tab.texts(css(".waiting"))
        == ["Nothing is in flower. Next, {flowers} flowers will bloom in year {year + waits}."]
      for step in ["Wait for spring", "Skip ahead"] { tab.click(step) }
    }

    expect tab.texts(css(".census dd"))[0] == "{flowers}"
  }
}
