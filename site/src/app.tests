import test_tabs { css, wait }
import ./playing { burst, click_at, close_up, color_at, is_near, load, open_game, opening, settle }
import ./rules/meadow { Meadow }
import ./rules/players { Uphill }
import ./rules/spot { Point }

with test_tabs

test "every flower and sleeping seed is counted, and drawn where it is" {
  set_time_limit(120s)
  tab = open_game()
  expect tab.texts(css(".census dd")) == ["1", "0", "+0.00 °C"]
  var meadow = Meadow(1)
  _ = meadow.pass_year(opening)
  burst(tab)
  settle()
  expect tab.texts(css(".census dd"))
    == ["{meadow.plants.size}", "{meadow.sleeping.size}", "+0.13 °C"]

  // This moves the ring out of the way.
  tab.type("Tilt", "-90")
  tab.type("Burst", "100")
  click_at(tab, close_up(meadow), Point(0.0, 110.0))
  settle()
  for plant in meadow.plants[1..] {
    color = color_at(tab, close_up(meadow), plant.spot().point().plus(Point(0.0, 10.0)))
    expect color.r > 200
  }

  in_the_open = meadow.sleeping.filter(seed => {
    meadow.nearest(meadow.flowers(), seed.spot.point().minus(Point(0.0, 7.0)), 11.0) is none
  })

  expect not in_the_open.is_empty()
  for seed in in_the_open {
    expect is_near(color_at(tab, close_up(meadow), seed.spot.point()), 0xf2b63c)
  }
}

test "the land is scorched and snowy just where next spring will be too warm and too cold" {
  set_time_limit(120s)
  (tab, camera) = (open_game(), close_up(Meadow(1)))

  // The second year is mild from 13 meters up to 213.
  [scorched, low, high, snowy] =
    [9.0, 17.0, 209.0, 217.0].map(y => color_at(tab, camera, Point(0.0, y))) else panic("four")
  expect scorched.r > scorched.g and low.g > low.r
  expect high.b < 110 and snowy.b > 130
}

test "a year plays out by itself, and can't be re-aimed or started twice" {
  set_time_limit(120s)
  tab = open_game()
  tab.double_click("Burst the seed head")
  wait(1s)
  click_at(tab, close_up(Meadow(1)), Point(-100.0, 100.0))
  expect tab.is_disabled("Tilt") and tab.is_visible("Autumn of year 1, on mountain 1")
  wait(5s)
  expect tab.is_visible("Autumn of year 2, on mountain 1") and not tab.is_disabled("Tilt")
  expect tab.texts(css(".sliders b")) == ["straight uphill", "50%"]
  expect tab.texts(css(".census dd"))[..2] == ["12", "3"]
  expect tab.has_text(
    css(".report"),
    "Of 24 seeds last spring: 11 bloomed, 10 got crowded out, 3 slept.",
  )
}

test "the report begins with the aimed head's seeds, and says the same after a reload" {
  set_time_limit(120s)
  tab = open_game()
  tab.type("Burst", "100")
  burst(tab)
  report = tab.texts(css(".report"))
  expect report[0].starts_with(
    "Of your 24 seeds: 4 bloomed, 14 sleep with a chance, 6 sleep with no chance. Of 24 seeds last"
  )
  tab.reload()
  expect tab.texts(css(".report")) == report

  load(tab, Uphill { mountain: 1, year: 2, kind: :heavy }.journal())
  expect tab.texts(css(".throw"))
    == ["Of your 6 seeds: 4 bloomed, 1 got crowded out, 1 sleeps with a chance."]
  load(tab, Uphill { mountain: 1, year: 2, kind: :heavy, burst: 10 }.journal())
  expect tab.texts(css(".throw"))
    == ["Of your 6 seeds: 1 bloomed, 3 got crowded out, 2 sleep with no chance."]
}

test "the throw's line leaves out other heads' seeds, and is gone after a year with no throw" {
  set_time_limit(120s)
  tab = open_game()
  load(tab, Uphill { mountain: 9999, year: 11, burst: 40 }.journal())
  burst(tab)
  expect tab.texts(css(".throw")) == ["Of your 24 seeds: 1 sleeps with no chance, 23 were lost."]
  load(tab, Uphill { mountain: 9999, year: 14, burst: 40 }.journal())
  expect tab.count(css(".throw")) == 1
  tab.click("Wait for spring")
  tab.click("Skip ahead")
  expect tab.count(css(".throw")) == 0 and tab.has_text(css(".report"), "Of 246 seeds last spring")
  tab.reload()
  expect tab.count(css(".throw")) == 0 and tab.has_text(css(".report"), "Of 246 seeds last spring")
}

test "a first year goes as README.md's example says" {
  set_time_limit(120s)
  tab = open_game()
  tab.type("Burst", "100")
  tab.click("Burst the seed head")
  wait(7s)
  expect tab.is_visible("Autumn of year 2, on mountain 1")
  expect tab.texts(css(".census dd")) == ["5", "20", "+0.13 °C"]
  expect tab.texts(css(".report")) == [
    "Of your 24 seeds: 4 bloomed, 14 sleep with a chance, 6 sleep with no chance. "
      + "Of 24 seeds last spring: 4 bloomed, 20 slept. The main bar to sprouting was the cold.",
  ]
}
