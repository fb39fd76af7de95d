import test_tabs { css, wait }
import ./playing { is_near, open_game, whole_map }
import ./rules/meadow { Meadow }
import ./rules/mountain { home }

with test_tabs

test "a year can be played by keyboard, and the keys rest while it passes" {
  set_time_limit(120s)
  tab = open_game()
  for key in ["left", "left", "right", "up", "up", "down", "s", "b", "b", "left", "m", "escape"] {
    tab.press(key)
  }

  expect tab.is_visible("Autumn of year 2, on mountain 1")
  expect tab.texts(css(".sliders b")) == ["5° left", "55%"]
  expect tab.has_text(css(".report"), "Of 6 seeds")
}

test "nothing bursts behind the map or the guide, and a slider keeps its own arrow keys" {
  set_time_limit(120s)
  tab = open_game()
  for key in ["m", "b"] { tab.press(key) }
  expect tab.is_visible("The walk so far")
  tab.press("m")
  tab.click("How to play")
  expect tab.is_visible("How a meadow walks")
  for key in ["b", "escape"] { tab.press(key) }
  expect tab.is_visible("Burst the seed head")
  tab.press_in("Burst", "right")
  expect tab.texts(css(".sliders b")) == ["straight uphill", "51%"]
}

test "an arrow key moves the zoomed map by a tenth of the view" {
  set_time_limit(120s)
  (tab, whole) = (open_game(), whole_map(Meadow(1)))
  tab.set_reduced_motion(true)
  tab.press("m")
  tab.press_in("Zoom in", "enter")
  tab.press("left")
  wait(500ms)
  pixel = whole.to_screen(home.point())
  expect is_near(tab.color_at(css("canvas"), pixel.x + 94.0, pixel.y), 0xfff3b8)
}
