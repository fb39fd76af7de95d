import test_tabs { BrowserTab, TestColor, becomes_true, css, wait }
import ./paint/camera { Camera, Frame }
import ./playing {
  burst, click_at, color_at, is_near, open_game, open_saved, open_saved_text, point_at, settle,
  whole_map,
}
import ./rules/lineage
import ./rules/mountain { home }
import ./rules/players { Player, Uphill }
import ./rules/journal { Journal }
import ./rules/saves
import ./rules/spot { Point }

with test_tabs

test "reaching the summit opens the final map, and the game can still go on" {
  set_time_limit(120s)
  meadow = Player.careful.play(1)
  tab = open_saved(Player.careful.record(1))
  expect tab.is_visible("The meadow has reached the summit")
  expect tab.has_text(css(".story"), "35 flowers trace back to the first, out of 275 that")
  expect meadow.plants.count(plant => plant.last_year >= 20) == 35
  tab.click("Keep sowing")
  burst(tab)
  expect tab.is_visible("Autumn of year 21, on mountain 1")
    and tab.is_visible("Burst the seed head")
}

test "a click traces a flower through each of its forebears, in the list and on the map" {
  set_time_limit(120s)
  meadow = Player.careful.play(1)
  camera = whole_map(meadow)
  tab = open_saved(Player.careful.record(1))
  wait(3s)
  var plant = meadow.plants[meadow.flowers().min_by(id => meadow.plants[id].spot().y) else 0]
  click_at(tab, camera, plant.spot().point())
  wait(500ms)
  var rows: List<Text> = ["Year {plant.first_year}, at {plant.spot().height()} m"]
  while plant.seed is some(seed) {
    plant = meadow.plants[seed.parent]
    rows.push("Year {plant.first_year}, at {plant.spot().height().with_commas()} m")
    is_under_blossoms = plant.seed is none or plant.spot().height() > 900
    expect is_under_blossoms or is_near(color_at(tab, camera, plant.spot().point()), 0xffffff)
  }

  expect rows.size > 10 and tab.texts(css(".forebears b")) == rows
}

test "choosing a year stops the replay there" {
  set_time_limit(120s)
  tab = open_saved(Player.careless.record(1))
  expect tab.is_visible("The last seed has died") and not tab.is_visible("Keep sowing")
  tab.type("Year", "1")
  wait(1s)
  expect tab.texts(css(".forebears b")) == ["Year 1, at 100 m"]
  tab.click("Replay the climb")
  wait(5s)
  expect tab.texts(css(".timeline b")) == ["Year 17"]
}

test "a new meadow that's planted during the replay starts in play" {
  set_time_limit(120s)
  tab = open_saved(Player.careless.record(1))
  tab.click("Next flower")
  tab.click("Try again")
  tab.click("Plant")
  wait(1s)
  burst(tab)
  tab.click("Map")
  expect tab.texts(css(".forebears b")) == ["Year 2, at 203 m", "Year 1, at 100 m"]
}

test "the map can be zoomed, dragged and saved, and none of that changes the aim" {
  set_time_limit(120s)
  tab = open_saved(Journal { moves: [playing.opening] })
  tab.click("Map")
  tab.click("Zoom in")
  settle()
  meadow = Journal { moves: [playing.opening] }.replay().meadow
  whole = whole_map(meadow)
  top = meadow.plants[meadow.highest_flower() else 0].spot().point()
  point_at(tab, whole, top)
  tab.pointer_down()
  point_at(tab, whole, Point(200.0, 700.0))
  tab.pointer_up()
  wait(500ms)
  expect is_near(color_at(tab, whole, Point(200.0, 700.0)), 0xfff3b8)

  tab.click("Save a picture")
  expect becomes_true(5s, () => tab.downloads().size == 1)
  tab.click("Close the map")
  expect tab.texts(css(".sliders b")) == ["straight uphill", "50%"]
}

test "the map draws every surviving flower, and each hop from it back to the first" {
  set_time_limit(120s)
  meadow = Player.careful.play(1)
  camera = whole_map(meadow)
  tab = open_saved(Player.careful.record(1))
  wait(3s)
  var hops = Set<Int>()
  for id in meadow.flowers() {
    expect is_lit(color_at(tab, camera, meadow.plants[id].spot().point()))
    for forebear in lineage.ancestry(meadow, id) { hops.add(forebear) }
  }

  // A blossom that no other overlaps shows its yellow middle.
  spots = meadow.flowers().map(id => meadow.plants[id].spot().point())
  apart = spots.filter(at => spots.count(other => other.distance(at) < 24.0) == 1)
  expect apart.size > 1 and apart.all(at => is_near(color_at(tab, camera, at), 0xfff3b8))

  for id in hops {
    seed = meadow.plants[id].seed else continue
    middle = halfway(meadow.plants[seed.parent].spot().point(), seed.spot.point())
    expect is_lit(color_at(tab, camera, middle))
  }
}

test "ten years past the summit, the map still draws every flower, and its hop from its parent" {
  set_time_limit(120s)
  meadow = saves.meadow_of(saves.past_the_summit)
  spots = meadow.sites()
  tab = open_saved_text(saves.past_the_summit)
  tab.set_reduced_motion(true)
  tab.click("Map")
  expect tab.has_text(css(".story"), "135 flowers trace back to the first, out of 706 that")

  // At the closest zoom no blossom hides another, but it takes four views to see them all.
  while not tab.is_disabled("Zoom in") { tab.click("Zoom in") }
  wait(500ms)
  whole = whole_map(meadow)
  top = whole.to_screen(spots[meadow.highest_flower() else 0])
  var camera = whole.moved(top, Point(0.0, 0.0), 100.0, whole)
  var seen = Set<Int>(), hops_seen = Set<Int>()
  for (x, y) in [(-130.0, 1100.0), (130.0, 1100.0), (130.0, 1000.0), (-130.0, 1000.0)] {
    camera = drag_map(tab, camera, Point(x, y))
    for id in meadow.flowers().filter(id => is_in_view(camera, spots[id])) {
      expect is_near(color_at(tab, camera, spots[id]), 0xfff3b8)
      seen.add(id)
      middle = halfway(spots[meadow.plants[id].parent() else 0], spots[id])
      if is_in_view(camera, middle) and meadow.nearest(meadow.flowers(), middle, 7.0) is none {
        // A living line is brighter than even a dead end on snow, which comes to 216.
        color = color_at(tab, camera, middle)
        expect max(color.r, max(color.g, color.b)) > 216
        hops_seen.add(id)
      }
    }
  }

  expect seen.size == 135 and hops_seen.size > 40
}

test "on a tablet, the map shows a flower that has strayed far to one side" {
  set_time_limit(120s)
  saved = players.wander(1, 80, 3)
  meadow = saved.replay().meadow
  tab = open_saved(saved)
  tab.resize(768, 1024)
  tab.click("Map")
  settle()
  camera = Frame { width: 428.0, height: 1024.0 }.whole_mountain(meadow.sites())
  stray = meadow.extent().max_by(point => point.x) else panic("no flower")
  expect stray.x > 600.0 and is_in_view(camera, stray)
  expect is_near(color_at(tab, camera, stray), 0xfff3b8)
}

test "once the traced flower has been dragged out of view, Zoom in stays on what's in view" {
  set_time_limit(120s)
  saved = Journal { moves: Player.careful.record(1).moves[..12] }
  (tab, meadow) = (open_saved(saved), saved.replay().meadow)
  tab.set_reduced_motion(true)
  tab.click("Map")
  tab.click("Zoom in")
  wait(500ms)
  (whole, top) = (whole_map(meadow), meadow.sites()[meadow.highest_flower() else 0])
  zoomed = whole.moved(whole.to_screen(top), Point(0.0, 0.0), 2.0, whole)
  camera = drag_map(tab, zoomed, Point(0.0, 150.0))
  camera_after = Camera { ..camera, scale: 2.0 * camera.scale }
  expect not is_in_view(camera, top)
  tab.click("Zoom in")
  wait(500ms)
  expect is_near(color_at(tab, camera_after, home.point()), 0xfff3b8)
}

test "the first year's map has one flower, and no years to choose from" {
  set_time_limit(120s)
  tab = open_game()
  tab.click("Map")
  expect tab.texts(css(".chronicle :is(h2, p)"))
    == ["The walk so far", "Only the first flower has bloomed.", "One line, of 1 generation"]
  expect tab.count(css(".chronicle input")) == 0 and tab.is_disabled("Next flower")
}

test "the wheel zooms the map until it's closed, and a picture is named for its mountain" {
  set_time_limit(120s)
  tab = open_saved(Uphill { mountain: 7, year: 5 }.journal())
  tab.click("Map")
  expect tab.is_disabled("Zoom out")
  tab.scroll_by(css("canvas"), 0.0, -100.0)
  expect tab.is_enabled("Zoom out")
  for step in ["Close the map", "Map"] { tab.click(step) }
  expect tab.is_disabled("Zoom out")
  tab.click("Save a picture")
  expect becomes_true(5s, () => tab.downloads().map(file => file.name) == ["meadow-7.png"])
}

test "a year with nothing in flower shows the line of the last year that had flowers" {
  set_time_limit(120s)
  (tab, line) = (open_saved(Uphill { mountain: 53, year: 17 }.journal()), css(".forebears li > *"))
  tab.click("Map")
  expect tab.is_visible("One line, of 5 generations")
  expect tab.texts(line)[..2] == ["Year 17, at 924 m", "A light seed went 325 m, and slept 3 years"]
  tab.type("Year", "16")
  in_year_16 = tab.texts(line)
  expect tab.is_visible("One line, of 4 generations") and in_year_16[0] == "Year 12, at 610 m"
  tab.type("Year", "14")
  expect tab.texts(css(".timeline b")) == ["Year 14"] and tab.texts(line) == in_year_16
}

test "once the meadow has died out, no button or key leaves its map" {
  set_time_limit(120s)
  tab = open_saved(Uphill { mountain: 9999, year: 18, burst: 40 }.journal())
  expect not tab.is_visible("Close the map")
  for key in ["m", "b", "r", "escape"] {
    tab.press(key)
    expect tab.is_visible("Autumn of year 18, on mountain 9999")
    expect tab.is_visible("The last seed has died") and tab.is_visible("Try again")
  }
}

// Drags the map until it's centered here.
fn drag_map(tab: BrowserTab, camera: Camera, center: Point) -> Camera {
  point_at(tab, camera, camera.center.blend(center, 0.5))
  tab.pointer_down()
  point_at(tab, camera, camera.center.blend(center, -0.5))
  tab.pointer_up()
  wait(500ms)
  Camera { ..camera, center }
}

fn is_in_view(camera: Camera, point: Point) -> Bool {
  pixel = camera.to_screen(point)
  1.0 < pixel.x < camera.frame.width - 1.0 and 1.0 < pixel.y < camera.frame.height - 1.0
}

// The point that's halfway along a hop's curve.
fn halfway(from: Point, to: Point) -> Point {
  Point(from.blend(to, 0.325).x, from.blend(to, 0.55).y)
}

// Whether this is brighter than the land is at night.
fn is_lit(color: TestColor) -> Bool { max(color.r, color.b) > 120 }
