// Where style.css puts the buttons, the badge, the hint and the card, in each size of window. How
// the camera then keeps clear of them is for uncovered.tests.
import test_tabs { BrowserTab, css, wait }
import ./paint/camera { Frame }
import ./paint/zones
import ./playing { load, open_device, open_game, open_saved, shows_burst_button, windows }
import ./rules/journal { Journal }
import ./rules/meadow { Meadow }
import ./rules/players { Player, Uphill }

with test_tabs

test "on a phone, a finger aims and the button is in view" {
  set_time_limit(120s)
  tab = open_game()
  tab.resize(390, 700)
  wait(2s)
  expect not tab.overflows_horizontally(css("html"))
    and not tab.overflows_horizontally(css(".notebook"))

  // There are 55 pixels to spare below it.
  expect tab.is_visible("Burst the seed head") and shows_burst_button(tab, 700 - 55)
  tab.finger_down(css("canvas"), 100.0, 200.0)
  tab.finger_move(css("canvas"), 195.0, 2.0)
  tab.finger_up()
  expect tab.texts(css(".sliders b")) == ["straight uphill", "100%"]
}

test "the burst button is in view in a window of any size" {
  set_time_limit(180s)
  tab = open_saved(Uphill { mountain: 3, year: 4 }.journal())
  for (width, height) in windows {
    tab.resize(width, height)
    expect tab.is_visible("Burst the seed head") and shows_burst_button(tab, height)
    expect not tab.overflows_horizontally(css(".notebook"))
  }
}

test "the burst button and the whole of the longest card are in view together" {
  set_time_limit(180s)
  tab = open_device(each(false, true))

  // Above 1,000 m, a card's title can take two lines.
  game = each(Uphill { mountain: 1, year: 2 }, Uphill { mountain: 3, year: 18 })
  load(tab, game.journal())
  for (width, height) in windows {
    tab.resize(width, height)
    tab.click("Read seeds")
    expect tab.has_text(css(".seed-card"), "It may bloom")
    expect tab.is_visible("Burst the seed head") and shows_burst_button(tab, height)
    card = tab.bounding_box(css(".seed-card"))
    expect card.y > tab.bounding_box(css(".notebook")).y
      and (card.y + card.height).round() <= F64(height)
    tab.click("Stop reading")
  }
}

test "the hint is clear of the label below the heat line" {
  set_time_limit(180s)
  tab = open_game()
  for (width, height) in windows {
    tab.resize(width, height)
    canvas = tab.bounding_box(css("canvas"))
    camera = Frame { width: canvas.width, height: canvas.height }.close_up(
      Meadow(1).extent(),
      Meadow(1).weather(2),
    )

    // Next spring's heat line is at 13 meters, and its label is 20 pixels tall.
    label = zones.label_at(camera, 13.0, 13.0)
    expect label.y + 10.0 <= tab.bounding_box(css(".hint")).y
  }
}

// Whether the wind's badge covers any of "too warm" or "too cold", each 180 by 20 pixels at most.
fn is_a_label_under_the_badge(tab: BrowserTab, meadow: Meadow) -> Bool {
  (canvas, badge) = (tab.bounding_box(css("canvas")), tab.bounding_box(css(".wind")))
  spring = meadow.weather(meadow.year + 1)
  camera = Frame { width: canvas.width, height: canvas.height }.close_up(meadow.extent(), spring)
  [(spring.heat_line(), 13.0), (spring.frost_line(), -13.0)].any(((height, drop)) => {
    label = zones.label_at(camera, F64(height), drop)
    badge.x - 90.0 < label.x < badge.x + badge.width + 90.0
      and badge.y - 10.0 < label.y < badge.y + badge.height + 10.0
  })
}

test "the wind's badge is clear of the labels, the hint and the map's button in any window" {
  set_time_limit(180s)
  tab = open_game()
  for (width, height) in windows {
    tab.resize(width, height)
    expect not is_a_label_under_the_badge(tab, Meadow(1))
    (badge, button) = (tab.bounding_box(css(".wind")), tab.bounding_box("Map"))
    expect badge.y + badge.height <= tab.bounding_box(css(".hint")).y
    expect badge.x + badge.width <= button.x or badge.y >= button.y + button.height
  }
}

test "the longest wind's badge is clear of the buttons in any window, with touch or without" {
  set_time_limit(180s)
  tab = open_device(each(false, true))
  load(tab, Uphill { mountain: 1, year: 5 }.journal())
  expect tab.texts(css(".wind")) == ["Wind 1 m/s down and right"]
  for (width, height) in windows {
    tab.resize(width, height)
    badge = tab.bounding_box(css(".wind"))
    expect not tab.bounding_boxes(css(".stage button")).any(button => button.overlaps(badge))
  }
}

test "on a phone that's on its side, the badge stays clear of the labels all the way up" {
  set_time_limit(180s)
  (tab, moves) = (open_game(), Player.careful.record(1).moves)
  tab.resize(667, 375)
  for played in 1..moves.size by 3 {
    saved = Journal { moves: moves[..played] }
    load(tab, saved)
    expect not is_a_label_under_the_badge(tab, saved.replay().meadow)
  }
}
