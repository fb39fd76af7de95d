// How the reading view and the whole map move, so that no button or badge hides what a player has
// come to look at. Where the buttons themselves lie is for layout.tests.
import random
import test_tabs { BrowserTab, css, wait }
import ./paint/area { Area }
import ./paint/camera { Camera, Frame }
import ./paint/family_map
import ./paint/framing
import ./playing {
  color_at, controls, frame_of, is_near, load, open_device, shows_burst_button, tap_at, windows,
}
import ./rules/meadow { Meadow }
import ./rules/players { Player, Uphill }
import ./rules/spot { Point }

with test_tabs

fn load_meadow(tab: BrowserTab, game: Uphill) -> Meadow {
  load(tab, game.journal())
  game.meadow()
}

// Every autumn of games that climb, stray to either side, go downhill or stay past the summit.
fn many_meadows() -> List<Meadow> {
  var dice = random.new(1), meadows = List<Meadow>()
  tilts = [0, 0, 0, 0, -15, 15, -35, 35, -60, 60, -90, 90, 180]
  games = tilts.map(tilt => players.wander(dice.between(1, 9999), tilt, 22))
  for game in games + [Player.careful.record(1, until_year: 26)] {
    var meadow = Meadow(game.mountain)
    for move in game.moves {
      _ = meadow.pass_year(move)
      meadows.push(meadow)
    }
  }

  meadows
}

// Whether all of this is on the canvas, and under none of the controls.
fn is_clear(mark: Area, camera: Camera, covers: [Area]) -> Bool {
  0.0 <= mark.left
    and mark.right <= camera.frame.width
    and 0.0 <= mark.top
    and mark.bottom <= camera.frame.height
    and not covers.any(cover => cover.overlaps(mark))
}

// Any sleeper can be chosen, so each needs room for the ring.
fn hidden_sleepers(meadow: Meadow, camera: Camera, covers: [Area]) -> Int {
  ring = 23.0 * max(camera.scale, 1.3)
  meadow.sleeping.count(seed => {
    not is_clear(Area.around(camera.to_screen(seed.spot.point()), ring, ring), camera, covers)
  })
}

fn clear_labels(meadow: Meadow, camera: Camera, covers: [Area]) -> List<Text> {
  labels = framing.reading_labels(camera, F64(meadow.weather(meadow.year + 1).heat_line()))
  labels.filter(label => is_clear(label.area(), camera, covers)).map(label => label.text)
}

test "on a phone, the highest sleepers can be seen and tapped while reading" {
  set_time_limit(120s)
  has_touch = each(false, true)
  tab = open_device(has_touch)
  tab.resize(360, 640)
  meadow = load_meadow(tab, Uphill { mountain: 32, year: 16 })
  tab.click("Read seeds")
  wait(1s)
  camera = framing.for_reading(frame_of(tab), meadow)
  expect meadow.sleeping.size == 172 and hidden_sleepers(meadow, camera, controls(tab)) == 0

  seed = meadow.sleeping.first_where(seed => seed.spot.height() == 981) else panic("no seed")
  tap_at(tab, has_touch, camera, seed.spot.point())
  expect tab.texts(css(".seed-card h2")) == ["A light seed at 981 m"]
  expect tab.has_text(css(".seed-card"), "It fell in year 14.")
  expect tab.has_text(css(".seed-card"), "Its stored food is 3.")
  expect tab.texts(css(".hopeful dd:not(.verdicts)"))
    == ["16 in year 17", "17 in year 18", "3 in year 19"]

  wait(1s)
  rim = seed.spot.point().plus(Point(13.0 / camera.scale, 0.0))
  expect is_near(color_at(tab, camera, rim), 0xa8325e)
}

test "on a phone, the sleepers, the ring, the labels and the burst button show while reading" {
  set_time_limit(180s)
  tab = open_device(each(false, true))
  games = [(88, 10, 360, 640), (3, 16, 360, 640), (3, 18, 360, 640), (53, 16, 320, 568)]
  for (number, year, width, height) in games {
    tab.resize(width, height)
    meadow = load_meadow(tab, Uphill { mountain: number, year })
    tab.click("Read seeds")
    camera = framing.for_reading(frame_of(tab), meadow)
    expect hidden_sleepers(meadow, camera, controls(tab)) == 0 and shows_burst_button(tab, height)

    // In year 10, the summit is still far above the view.
    labels: List<Text> = ["↓ too warm next spring", "↑ too cold next spring", "summit"]
    expect clear_labels(meadow, camera, controls(tab)) == labels[..if year == 10 { 2 } else { 3 }]
  }
}

test "in any game and window, reading shows every sleeper and both lines' labels" {
  set_time_limit(180s)
  (tab, meadows) = (open_device(each(false, true)), many_meadows())

  // This year's wind has the longest name.
  load(tab, Uphill { mountain: 1, year: 5 }.journal())
  tab.click("Read seeds")
  expect tab.has_text(css(".wind"), "down and right")
  for (width, height) in windows {
    tab.resize(width, height)
    (frame, covers) = (frame_of(tab), controls(tab))
    for meadow in meadows.filter(meadow => not meadow.sleeping.is_empty()) {
      camera = framing.for_reading(frame, meadow)
      expect hidden_sleepers(meadow, camera, covers) == 0

      // It doesn't get there by shrinking the meadow to a dot.
      expect camera.scale >= 0.5 * framing.for_reading(Frame { ..frame, covers: [] }, meadow).scale

      // The summit's label may be out of view, but never under anything.
      labels = framing.reading_labels(camera, F64(meadow.weather(meadow.year + 1).heat_line()))
      expect labels[..2].all(label => is_clear(label.area(), camera, covers))
      expect not labels.any(label => covers.any(cover => cover.overlaps(label.area())))
    }
  }
}

fn hidden_plants(spots: [Point], camera: Camera, covers: [Area]) -> Int {
  // Any flower can be traced, and then it's this many pixels across.
  blossom = 27.6 * camera.scale.sqrt()
  spots.count(spot => {
    not is_clear(Area.around(camera.to_screen(spot), blossom, blossom), camera, covers)
  })
}

test "on a phone, the final map's flowers and its label can be seen, and a flower can be tapped" {
  set_time_limit(180s)
  has_touch = each(false, true)
  tab = open_device(has_touch)
  for (number, width, height, count) in [(53, 320, 568, 29), (190, 360, 640, 44)] {
    tab.resize(width, height)
    meadow = load_meadow(tab, Uphill { mountain: number, year: 20 })
    wait(6s)
    camera = framing.for_map(frame_of(tab), meadow.sites())
    expect meadow.extent().size == count
    expect hidden_plants(meadow.extent(), camera, controls(tab)) == 0
    expect is_clear(family_map.label(camera).area(), camera, controls(tab))

    top = meadow.plants[meadow.highest_flower() else 0].spot().point()
    expect is_near(color_at(tab, camera, top), 0xfff3b8)
    tap_at(tab, has_touch, camera, top)
  }

  expect tab.is_visible("Close the map") and tab.is_visible("One line, of 7 generations")
  expect tab.texts(css(".forebears b"))[0].ends_with("at 1,131 m")
}

test "in any game and window, the whole map shows every plant and the first one's label" {
  set_time_limit(180s)
  (tab, meadows) = (open_device(each(false, true)), many_meadows())
  tab.click("Map")
  for (width, height) in windows {
    tab.resize(width, height)
    (frame, covers) = (frame_of(tab), controls(tab))
    for meadow in meadows {
      // The timeline can go back to any year, so the plants that have died count too.
      camera = framing.for_map(frame, meadow.sites())
      expect hidden_plants(meadow.sites(), camera, covers) == 0
      expect is_clear(family_map.label(camera).area(), camera, covers)
      expect camera.scale >= 0.5 * frame.whole_mountain(meadow.sites()).scale
    }
  }
}
