import json
import test_tabs { BrowserTab, css, wait }
import ./playing { load, open_device, open_saved, shows_burst_button, windows }
import ./rules/journal { Journal }
import ./rules/players { Uphill }

with test_tabs

fn press_enter_twice(tab: BrowserTab, button: Str) {
  tab.press_in(button, "enter")
  wait(150ms)
  tab.press("enter")
}

test "a second Enter on New meadow leaves the game alone, but Enter after a number plants" {
  set_time_limit(120s)
  saved = Uphill { mountain: 1, year: 15 }.journal()
  tab = open_saved(saved)
  press_enter_twice(tab, "New meadow")
  expect tab.stored(:local, "journal") == json.encode(saved)
  expect tab.is_visible("This replaces your meadow and its map.")
  tab.reload()
  expect tab.is_visible("Autumn of year 15, on mountain 1")

  tab.press_in("New meadow", "enter")
  for key in ["7", "enter"] { tab.press(key) }
  expect tab.is_visible("Autumn of year 1, on mountain 7")
}

test "a second Enter on Try again leaves a dead meadow's map alone" {
  set_time_limit(120s)
  saved = Uphill { mountain: 9999, year: 18, burst: 40 }.journal()
  tab = open_saved(saved)
  press_enter_twice(tab, "Try again")
  expect tab.stored(:local, "journal") == json.encode(saved)
  tab.click("Cancel")
  expect tab.is_visible("Autumn of year 18, on mountain 9999")
  expect tab.is_visible("The last seed has died") and tab.count(css(".forebears li")) > 1
}

test "Enter on Surprise me leaves the game alone, and Enter in the field plants its number" {
  set_time_limit(120s)
  tab = open_saved(Uphill { mountain: 1, year: 3 }.journal())
  for step in ["New meadow", "Surprise me"] { tab.click(step) }
  expect tab.is_focused("Surprise me")
  tab.press("enter")
  expect tab.is_visible("Autumn of year 3, on mountain 1")
  number = tab.value("Mountain number")
  tab.press_in("Mountain number", "enter")
  expect number != "1" and tab.is_visible("Autumn of year 1, on mountain {number}")
}

const presses = ["enter", "shift+enter", "space"]

test "however the keys that open the dialog are repeated or held, the game is kept" {
  set_time_limit(180s)
  saved = Uphill { mountain: 9999, year: 18, burst: 40 }.journal()
  (tab, button) = (open_saved(saved), each("New meadow", "Try again"))
  for first in presses {
    for second in presses {
      tab.press_in(button, first)
      for key in [second, "enter", second] { tab.press(key) }
      expect tab.stored(:local, "journal") == json.encode(saved)
      tab.click("Cancel")
    }
  }

  tab.focus(button)
  tab.key_down("enter")
  for _ in 0..5 { tab.key_repeat("enter") }
  tab.key_up("enter")
  expect tab.stored(:local, "journal") == json.encode(saved) and tab.is_visible("Plant")
}

test "a double click keeps the game, even where Plant opens under the pointer" {
  set_time_limit(180s)
  (tab, saved) = (open_device(false), Uphill { mountain: 9999, year: 18, burst: 40 }.journal())
  load(tab, saved)
  var overlaps = 0
  for (width, height) in windows {
    tab.resize(width, height)
    for name in ["Try again", "New meadow"] {
      tab.click(name)
      (button, plant) = (tab.bounding_box(name), tab.bounding_box("Plant"))
      tab.click("Cancel")
      if not button.overlaps(plant) { continue }
      overlaps += 1
      tab.point_at(
        name,
        middle_of_both(button.x, button.width, plant.x, plant.width) - button.x,
        middle_of_both(button.y, button.height, plant.y, plant.height) - button.y,
      )
      tab.double_click(name)
      expect tab.stored(:local, "journal") == json.encode(saved)
      tab.click("Cancel")
    }
  }

  expect overlaps > 0
}

fn middle_of_both(start: F64, size: F64, other_start: F64, other_size: F64) -> F64 {
  (max(start, other_start) + min(start + size, other_start + other_size)) / 2.0
}

test "Plant plants however it's pressed, and so does Enter after typing the same number" {
  set_time_limit(120s)
  tab = open_device(true)
  for way in ["click", "double click", "tap", "enter", "space", "type"] {
    load(tab, Uphill { mountain: 5, year: 3 }.journal())
    tab.click("New meadow")
    match way {
      "click" => tab.click("Plant")
      "double click" => tab.double_click("Plant")
      "tap" => tab.tap("Plant")
      "type" => {
        tab.type("Mountain number", "5")
        tab.press("enter")
      }
      else => tab.press_in("Plant", way)
    }

    expect tab.stored(:local, "journal") == `{"mountain":5,"moves":[]}`
    expect not tab.is_visible("Plant")
  }
}

test "a number that was typed and then left doesn't let a later second Enter plant" {
  set_time_limit(120s)
  saved = Uphill { mountain: 1, year: 3 }.journal()
  tab = open_saved(saved)
  for is_reloaded in [false, true] {
    tab.click("New meadow")
    tab.type("Mountain number", "7")
    if is_reloaded { tab.reload() } else { tab.press("escape") }
    press_enter_twice(tab, "New meadow")
    expect tab.stored(:local, "journal") == json.encode(saved)
    tab.click("Cancel")
  }
}

fn scroll_to_the_end(tab: BrowserTab) { tab.scroll_by(css(".notebook"), 0.0, 2000.0) }

test "on a phone, a new meadow begins with the burst button in view, even after one in year 1" {
  set_time_limit(240s)
  tab = open_device(each(false, true))
  for (width, height) in [(360, 640), (390, 700), (667, 375), (844, 390)] {
    tab.resize(width, height)
    load(tab, Uphill { mountain: 1, year: 15 }.journal())
    for _ in 0..2 {
      scroll_to_the_end(tab)
      expect not shows_burst_button(tab, height)
      for step in ["New meadow", "Plant"] { tab.click(step) }
      wait(500ms)
      expect tab.is_visible("Autumn of year 1, on mountain 1") and shows_burst_button(tab, height)
    }
  }
}

test "whatever was on show, and whichever tab plants it, a new meadow begins ready to burst" {
  set_time_limit(240s)
  tab = open_device(each(false, true))
  tab.resize(320, 568)

  // Each has a mountain, a year, and a button to press first.
  scenes = [
    (1, 1, "Map"),
    (1, 1, "Burst the seed head"),
    (1, 3, "Map"),
    (1, 3, "Read seeds"),
    (9999, 18, "Replay the climb"),
  ]
  for (number, year, button) in scenes {
    for is_elsewhere in [false, true] {
      // Another tab that plants just what's saved already has changed nothing.
      if is_elsewhere and (year, button) == (1, "Map") { continue }
      load(tab, Uphill { mountain: number, year, burst: 40 }.journal())
      tab.click(button)
      scroll_to_the_end(tab)
      if is_elsewhere {
        load(tab, Journal { mountain: number })
      } else {
        tab.click(if year == 18 { "Try again" } else { "New meadow" })
        tab.click("Plant")
      }

      wait(500ms)
      expect tab.is_visible("Autumn of year 1, on mountain {number}")
      expect tab.is_visible("Burst the seed head") and shows_burst_button(tab, 568)
    }
  }
}
