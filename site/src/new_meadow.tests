import json
import test_tabs { BrowserTab, css, wait }
import ./playing { load, open_device, open_saved }
import ./rules/players

with test_tabs

fn press_enter_twice(tab: BrowserTab, button: Str) {
  tab.press_in(button, "enter")
  wait(150ms)
  tab.press("enter")
}

test "a second Enter on New meadow leaves the game alone, but Enter after a number plants" {
  set_time_limit(120s)
  saved = players.uphill_until(15, 1, :light, 100)
  tab = open_saved(saved)
  press_enter_twice(tab, "New meadow")
  expect tab.stored(:local, "journal") == json.encode(saved)
  expect tab.is_visible("This replaces your meadow and its map.")
  tab.reload()
  expect tab.is_visible("Autumn of year 15, on mountain 1")

  tab.press_in("New meadow", "enter")
  for key in ["7", "enter"] { tab.press(key) }
  expect tab.is_visible("Autumn of year 1, on mountain 7")
}

test "a second Enter on Try again leaves a dead meadow's map alone" {
  set_time_limit(120s)
  saved = players.uphill_until(18, 9999, :light, 40)
  tab = open_saved(saved)
  press_enter_twice(tab, "Try again")
  expect tab.stored(:local, "journal") == json.encode(saved)
  tab.click("Cancel")
  expect tab.is_visible("Autumn of year 18, on mountain 9999")
  expect tab.is_visible("The last seed has died") and tab.count(css(".forebears li")) > 1
}
