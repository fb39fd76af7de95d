import test_tabs { css, wait }
import ./playing { burst, click_at, close_up, color_at, is_near, open_game, opening, settle }
import ./rules/meadow { Meadow }
import ./rules/spot { Point }

with test_tabs

test "every flower and sleeping seed is counted, and drawn where it is" {
  set_time_limit(120s)
  tab = open_game()
  expect tab.texts(css(".census dd")) == ["1", "0", "+0.00 °C"]
  var meadow = Meadow(1)
  _ = meadow.pass_year(opening)
  burst(tab)
  settle()
  expect tab.texts(css(".census dd"))
    == ["{meadow.plants.size}", "{meadow.sleeping.size}", "+0.13 °C"]

  // This moves the ring out of the way.
  tab.type("Tilt", "-90")
  tab.type("Burst", "100")
  click_at(tab, close_up(meadow), Point(0.0, 110.0))
  settle()
  for plant in meadow.plants[1..] {
    color = color_at(tab, close_up(meadow), plant.spot().point().plus(Point(0.0, 10.0)))
    expect color.r > 200
  }

  in_the_open = meadow.sleeping.filter(seed => {
    meadow.nearest(meadow.flowers(), seed.spot.point().minus(Point(0.0, 7.0)), 11.0) is none
  })

  expect not in_the_open.is_empty()
  for seed in in_the_open {
    expect is_near(color_at(tab, close_up(meadow), seed.spot.point()), 0xf2b63c)
  }
}

test "the land is scorched and snowy just where next spring will be too warm and too cold" {
  set_time_limit(120s)
  (tab, camera) = (open_game(), close_up(Meadow(1)))

  // The second year is mild from 13 meters up to 213.
  [scorched, low, high, snowy] =
    [9.0, 17.0, 209.0, 217.0].map(y => color_at(tab, camera, Point(0.0, y))) else panic("four")
  expect scorched.r > scorched.g and low.g > low.r
  expect high.b < 110 and snowy.b > 130
}

test "a year plays out by itself, and can't be re-aimed or started twice" {
  set_time_limit(120s)
  tab = open_game()
  tab.double_click("Burst the seed head")
  wait(1s)
  click_at(tab, close_up(Meadow(1)), Point(-100.0, 100.0))
  expect tab.is_disabled("Tilt") and tab.is_visible("Autumn of year 1, on mountain 1")
  wait(5s)
  expect tab.is_visible("Autumn of year 2, on mountain 1") and not tab.is_disabled("Tilt")
  expect tab.texts(css(".sliders b")) == ["straight uphill", "50%"]
  expect tab.texts(css(".census dd"))[..2] == ["12", "3"]
  expect tab.has_text(
    css(".report"),
    "Of 24 seeds last spring: 11 bloomed, 10 got crowded out, 3 slept.",
  )
}
