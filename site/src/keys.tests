import test_tabs { BrowserTab, css, wait }
import ./paint/camera { Camera }
import ./playing { color_at, is_near, open_game, open_saved, whole_map }
import ./rules/meadow { Meadow }
import ./rules/mountain { home }
import ./rules/players
import ./rules/spot { Point }

with test_tabs

test "a year can be played by keyboard, and the keys rest while it passes" {
  set_time_limit(120s)
  tab = open_game()
  for key in ["left", "left", "right", "up", "up", "down", "s", "b", "b", "left", "m", "escape"] {
    tab.press(key)
  }

  expect tab.is_visible("Autumn of year 2, on mountain 1")
  expect tab.texts(css(".sliders b")) == ["5° left", "55%"]
  expect tab.has_text(css(".report"), "Of 6 seeds")
}

test "nothing bursts behind the map or the guide, and a slider keeps its own arrow keys" {
  set_time_limit(120s)
  tab = open_game()
  for key in ["m", "b"] { tab.press(key) }
  expect tab.is_visible("The walk so far")
  tab.press("m")
  tab.click("How to play")
  expect tab.is_visible("How a meadow walks")
  for key in ["b", "escape"] { tab.press(key) }
  expect tab.is_visible("Burst the seed head")
  tab.press_in("Burst", "right")
  expect tab.texts(css(".sliders b")) == ["straight uphill", "51%"]
}

test "an arrow key moves the zoomed map by a tenth of the view" {
  set_time_limit(120s)
  (tab, whole) = (open_game(), whole_map(Meadow(1)))
  tab.set_reduced_motion(true)
  tab.press("m")
  tab.press_in("Zoom in", "enter")
  tab.press("left")
  wait(500ms)
  pixel = whole.to_screen(home.point())
  expect is_near(tab.color_at(css("canvas"), pixel.x + 94.0, pixel.y), 0xfff3b8)
}

test "by keyboard alone, the flowers at each edge of a meadow can be seen at the closest zoom" {
  set_time_limit(120s)
  saved = players.wander(1, 80, 2)
  (tab, meadow) = (open_saved(saved), saved.replay().meadow)
  tab.set_reduced_motion(true)
  tab.press("m")
  while not tab.is_disabled("Zoom in") { tab.press_in("Zoom in", "enter") }
  whole = whole_map(meadow)
  top = meadow.sites()[meadow.highest_flower() else 0]
  var camera = whole.moved(whole.to_screen(top), Point(0.0, 0.0), 100.0, whole)
  for way in [180.0, 90.0, 0.0, -90.0] {
    flower = meadow.extent().max_by(at => at.dot(Point.toward(way, 1.0))) else panic("no flower")
    camera = steer_map(tab, camera, flower)
    expect is_near(color_at(tab, camera, flower), 0xfff3b8)
  }

  // The year's slider and the list keep their own arrow keys.
  tab.press_in("Year", "left")
  expect tab.texts(css(".timeline b")) == ["Year 2"]
  tab.press_in("This flower's line", "down")
  wait(500ms)
  expect is_near(color_at(tab, camera, home.point()), 0xfff3b8)
}

test "the guide lists every key" {
  set_time_limit(120s)
  tab = open_game()
  tab.click("How to play")
  tab.click("Keys")
  expect tab.texts(css(".guide dt"))
    == (commands + reading_commands + map_commands).map(command => command.label)
}

// Presses the arrow keys until the target is as near the middle as they can bring it.
fn steer_map(tab: BrowserTab, camera: Camera, target: Point) -> Camera {
  step = Point(camera.frame.width, camera.frame.height).times(0.1 / camera.scale)
  away = target.minus(camera.center)
  presses = Point(away.x / step.x, away.y / step.y).spot()
  for _ in 0..presses.x.abs() {
    tab.press(if presses.x < 0 { "left" } else { "right" })
  }

  for _ in 0..presses.y.abs() {
    tab.press(if presses.y < 0 { "down" } else { "up" })
  }

  wait(500ms)
  moved = Point(F64(presses.x) * step.x, F64(presses.y) * step.y)
  Camera { ..camera, center: camera.center.plus(moved) }
}

test "a right click doesn't aim, and the arrow keys stop at the limits of tilt and burst" {
  set_time_limit(120s)
  tab = open_game()
  tab.right_click(css("canvas"))
  expect tab.texts(css(".sliders b")) == ["straight uphill", "50%"]
  for key in List.filled(37, "left") + List.filled(11, "up") { tab.press(key) }
  expect tab.texts(css(".sliders b")) == ["straight downhill", "100%"]
  for key in List.filled(1, "right") + List.filled(19, "down") { tab.press(key) }
  expect tab.texts(css(".sliders b")) == ["175° left", "10%"]
}
