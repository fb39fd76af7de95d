import test_tabs { BrowserTab, css, wait }
import ./paint/camera { Camera }
import ./playing { burst, close_up, color_at, is_near, load, open_game, open_saved }
import ./rules/flight { Throw }
import ./rules/forecast
import ./rules/players { Uphill }
import ./rules/spot { Point }

with test_tabs

test "the notebook counts the sleepers by the year of their chance, and the rest by reason" {
  set_time_limit(120s)
  tab = open_game()
  expect tab.count(css(".counts")) == 0
  tab.type("Burst", "100")
  burst(tab)
  expect tab.texts(css(".census dd"))[1] == "20"
  expect tab.texts(css(".counts :is(dt, dd)")) == [
    "Asleep with a chance", "7 in year 3", "(6 may bloom, 1 will be crowded out)",
    "6 in year 4", "1 in year 5",
    "Asleep with none", "3 poor soil", "3 shade",
  ]

  load(tab, Uphill { mountain: 3, year: 4 }.journal())
  expect tab.texts(css(".census dd"))[1] == "70"
  expect tab.texts(css(".counts dd"))
    == ["4 in year 6", "1 in year 8", "37 poor soil", "23 shade", "3 too cold", "2 too warm"]

  load(tab, Uphill { mountain: 9999, year: 12, burst: 40 }.journal())
  expect tab.texts(css(".census dd"))[1] == "237"
  expect tab.texts(css(".counts :is(dt, dd)"))
    == ["Asleep with none", "63 poor soil", "8 shade", "160 too warm", "6 no room"]
}

test "beside next spring's count is how many will bloom and be crowded out, without zeros" {
  set_time_limit(120s)
  (tab, hopeful) = (open_game(), css(".hopeful dd"))
  load(tab, Uphill { mountain: 32, year: 8 }.journal())
  expect tab.texts(hopeful)
    == ["8 in year 9", "(7 will bloom, 1 will be crowded out)", "11 in year 10"]
  load(tab, Uphill { mountain: 88, year: 10 }.journal())
  expect tab.texts(hopeful)[..2] == ["13 in year 11", "(5 will bloom, 8 will be crowded out)"]
  load(tab, Uphill { mountain: 53, year: 16 }.journal())
  expect tab.texts(hopeful) == ["2 in year 17", "(2 will bloom)"]
  load(tab, Uphill { mountain: 190, year: 10 }.journal())
  expect tab.texts(hopeful)[..2] == ["6 in year 11", "(4 will bloom, 2 will be crowded out)"]
  tab.reload()
  expect tab.texts(hopeful)[..2] == ["6 in year 11", "(4 will bloom, 2 will be crowded out)"]
}

test "each sleeper has the look of its prospect, and keeps it while the next seeds fly" {
  set_time_limit(120s)
  saved = Uphill { mountain: 1, year: 2 }.journal()
  (tab, meadow) = (open_saved(saved), saved.replay().meadow)
  tab.type("Tilt", "180")
  tab.type("Burst", "40")
  wait(500ms)
  (camera, prospects) = (close_up(meadow), forecast.of_sleepers(meadow))
  spots = meadow.sleeping.map(seed => seed.spot.point())
  in_the_open = List.filled_by(spots.size, i => i).filter(i => {
    spots.count(other => other.distance(spots[i]) < 10.0) == 1
      and meadow.nearest(meadow.flowers(), spots[i], 24.0) is none
  })

  expected = in_the_open.map(i => match prospects[i] {
    :chance(3) => "leaves"
    :chance(_) => "halo"
    :no_chance(_) => "cross"
  })

  expect Set.of(expected).size == 3
  expect in_the_open.map(i => shape_at(tab, camera, spots[i])) == expected

  // The camera cuts to take in where the new seeds will land.
  var after = copy meadow
  throw = Throw { kind: :light, tilt: 180, burst: 40 }
  turn = after.pass_year(players.from_highest(meadow, throw))
  landings = turn.flights.map(flight => flight.seed.spot.point())
  wider = playing.frame.close_up(meadow.extent() + landings, meadow.weather(3))
  tab.set_reduced_motion(true)
  tab.click("Burst the seed head")
  wait(500ms)
  expect tab.is_visible("Skip ahead")
  expect in_the_open.map(i => shape_at(tab, wider, spots[i])) == expected
}

// Tells which shape is drawn for a light seed that lies here.
fn shape_at(tab: BrowserTab, camera: Camera, at: Point) -> Str {
  middle = color_at(tab, camera, at)
  if not is_near(middle, 0xf2b63c) {
    beside = color_at(tab, camera, at.plus(Point(4.0, 0.0)))
    return if middle.g < beside.g - 15 or middle.r > beside.r + 15 { "cross" } else { "nothing" }
  }

  if is_near(color_at(tab, camera, at.plus(Point(1.8, 4.6))), 0xd9fb7c) { return "leaves" }
  if color_at(tab, camera, at.plus(Point(0.0, -2.45))).b > 200 { "halo" } else { "dot" }
}

test "the guide shows the three looks, and says what can spoil a chance" {
  set_time_limit(120s)
  tab = open_game()
  tab.click("How to play")
  expect tab.texts(css(".looks small")) == ["A chance next spring", "A later chance", "No chance"]
  expect is_near(tab.color_at(css(".looks li:first-child canvas"), 18.0, 20.0), 0xf2b63c)
  expect tab.has_text(
    css(".guide"),
    "A new flower may put off a chance or take it away, and a seedling may still be crowded out.",
  )
}

test "the guide gives each kind's food" {
  set_time_limit(120s)
  tab = open_game()
  tab.click("How to play")
  expect tab.has_text(css(".guide"), "A light seed has 1 to 4, and a heavy one 6 to 9.")
}
