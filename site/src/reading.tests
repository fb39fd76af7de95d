import test_tabs { BrowserTab, css, wait }
import ./paint/camera { Camera }
import ./paint/framing
import ./playing {
  burst, click_at, close_up, color_at, frame_of, is_near, load, open_game, open_saved, point_at,
  settle,
}
import ./rules/meadow { Meadow }
import ./rules/players { Uphill }
import ./rules/forecast

with test_tabs

fn card(tab: BrowserTab) -> List<Text> { tab.texts(css(".seed-card :is(h2, p)")) }

// The chosen head and the throw.
fn aim(tab: BrowserTab) -> List<Text> {
  tab.texts(css(`fieldset :is(h2, .sliders b, [aria-pressed="true"] strong)`))
}

fn reading_view(tab: BrowserTab, meadow: Meadow) -> Camera {
  framing.for_reading(frame_of(tab), meadow)
}

test "a sleeper tells its kind, height, years and chance, and leaves the aim as it was" {
  set_time_limit(120s)
  saved = Uphill { mountain: 1, year: 2, kind: :heavy }.journal()
  (tab, meadow) = (open_saved(saved), saved.replay().meadow)
  tab.click("Next flower")
  before = aim(tab)
  expect before[1..] == ["6 heavy seeds", "straight uphill", "100%"]
  tab.click("Read seeds")
  settle()
  (camera, at) = (reading_view(tab, meadow), meadow.sleeping[0].spot.point())
  click_at(tab, camera, at)
  expect card(tab) == [
    "A heavy seed at 234 m",
    "It fell in year 1. Its last spring is in year 4.",
    "Its chance is next spring, in year 3.",
    "Its stored food is 8. It may bloom, if no new seed beats it.",
  ]
  expect is_near(color_at(tab, camera, at.plus(Point(10.0, 0.0))), 0xa8325e)

  // Nor does a miss change it, whether that lands on a flower or slips into a drag.
  click_at(tab, camera, Point(0.0, 110.0))
  tab.pointer_down()
  point_at(tab, camera, Point(-100.0, 100.0))
  tab.pointer_up()
  tab.click("Stop reading")
  expect aim(tab) == before and card(tab) == []

  // Once the reading is over, a click chooses a flower or aims, even if it's on a sleeper.
  settle()
  click_at(tab, close_up(meadow), Point(0.0, 110.0))
  expect aim(tab)[0] == "Seed head at 100 m"
  load(tab, Uphill { mountain: 1, year: 2 }.journal())
  settle()
  sown = Uphill { mountain: 1, year: 2 }.meadow()
  westmost = sown.sleeping.min_by(seed => seed.spot.x) else panic("no seed")
  click_at(tab, close_up(sown), westmost.spot.point())
  expect aim(tab)[2].ends_with("° left") and card(tab) == []
}

test "the sliders change the throw while a seed is being read, and leave its card open" {
  set_time_limit(120s)
  tab = open_saved(Uphill { mountain: 1, year: 2 }.journal())
  tab.click("Read seeds")
  before = card(tab)
  expect before[0] == "A light seed at 223 m"
  tab.type("Tilt", "30")
  tab.type("Burst", "40")
  expect aim(tab)[2..] == ["30° right", "40%"]
  expect tab.is_visible("Stop reading") and card(tab) == before
}

test "a click or a finger chooses the sleeper that it's on, even one far below the flowers" {
  set_time_limit(180s)
  saved = Uphill { mountain: 9999, year: 12, burst: 40 }.journal()
  (tab, meadow) = (open_saved(saved), saved.replay().meadow)
  tab.set_reduced_motion(true)
  before = aim(tab)
  tab.click("Read seeds")
  for is_phone in [false, true] {
    if is_phone { tab.resize(390, 700) }
    wait(500ms)
    camera = reading_view(tab, meadow)
    for way in [0.0, 90.0, 180.0, 270.0] {
      seed = meadow.sleeping.max_by(seed => seed.spot.point().dot(Point.toward(way, 1.0)))
        else panic("no seed")
      pixel = camera.to_screen(seed.spot.point())
      if is_phone {
        tab.finger_down(css("canvas"), pixel.x, pixel.y)
        tab.finger_up()
      } else {
        click_at(tab, camera, seed.spot.point())
      }

      expect card(tab)[..2] == [
        "A light seed at {seed.spot.height()} m",
        "It fell in year {seed.fell}. Its last spring is in year {seed.fell + 5}.",
      ]
    }
  }

  box = tab.bounding_box(css(".seed-card"))
  expect aim(tab) == before and box.y + box.height <= 700.0
}

test "the card's buttons reach every sleeper" {
  set_time_limit(120s)
  tab = open_saved(Uphill { mountain: 1, year: 2 }.journal())
  tab.click("Read seeds")
  first = card(tab)
  var verdicts = List<Text>()
  for _ in 0..20 {
    verdicts.push(card(tab)[2])
    tab.click("Next seed")
  }

  expect card(tab) == first and first[2] == "Its chance is next spring, in year 3."
  others = [
    "Its chance is in year 4.",
    "Its chance is in year 5.",
    "It has no chance: poor soil.",
    "It has no chance: shade.",
  ]
  expect verdicts.count(verdict => verdict == first[2]) == 7
  expect others.map(text => verdicts.count(verdict => verdict == text)) == [6, 1, 3, 3]
}

test "the keys go through every sleeper, across and upward, and leave the aim as it was" {
  set_time_limit(120s)
  saved = Uphill { mountain: 1, year: 2 }.journal()
  (tab, seeds) = (open_saved(saved), saved.replay().meadow.sleeping)
  before = aim(tab)
  tab.press("r")
  across = seeds.sorted_by(seed => (seed.spot.x, seed.spot.y))
  upward = seeds.sorted_by(seed => (seed.spot.y, seed.spot.x))
  tours = [
    ("right", across), ("left", across.reversed()), ("n", across), ("p", across.reversed()),
    ("up", upward), ("down", upward.reversed()),
  ]
  for (key, in_line) in tours {
    var titles = ""
    for _ in seeds {
      tab.press(key)
      titles.add(tab.texts(css(".seed-card h2"))[0])
    }

    // A tour may begin anywhere, since it wraps round.
    tour = in_line.map(seed => "A light seed at {seed.spot.height()} m").join("")
    expect (titles + titles).contains(tour)
  }

  tab.press("escape")
  expect card(tab) == [] and aim(tab) == before
  tab.press("left")
  expect aim(tab)[2] == "5° left"
}

test "a burst, the map or another tab's move ends the reading" {
  set_time_limit(120s)
  tab = open_saved(Uphill { mountain: 1, year: 2 }.journal())
  tab.click("Read seeds")
  load(tab, Uphill { mountain: 1, year: 2, kind: :heavy, burst: 10 }.journal())
  expect card(tab) == []
  tab.click("Read seeds")
  expect card(tab)[2] == "It has no chance: no room."
  for step in ["Map", "Close the map"] { tab.click(step) }
  expect card(tab) == []
  tab.click("Read seeds")
  burst(tab)
  expect card(tab) == [] and tab.is_visible("Read seeds")
  load(tab, Uphill { mountain: 1, year: 1 }.journal())
  expect not tab.is_visible("Read seeds")
}

test "when nothing is in flower, a click on a sleeper reads it at once" {
  set_time_limit(120s)
  saved = Uphill { mountain: 53, year: 15 }.journal()
  (tab, meadow) = (open_saved(saved), saved.replay().meadow)
  place = forecast.of_sleepers(meadow).find(:chance(17)) else panic("no chance")
  click_at(tab, close_up(meadow), meadow.sleeping[place].spot.point())
  expect card(tab)[2] == "Its chance is in year 17."
}

// Opens the game, and clicks each sleeper at these heights. Returns what their cards say of chance
// and food.
fn read_at(tab: BrowserTab, game: Uphill, heights: [Int]) -> List<Text> {
  meadow = game.meadow()
  tab.set_reduced_motion(true)
  load(tab, game.journal())
  tab.click("Read seeds")
  wait(1s)
  heights.flat_map(height => {
    meadow.sleeping.filter(seed => seed.spot.height() == height).map(seed => {
      click_at(tab, reading_view(tab, meadow), seed.spot.point())
      card(tab)[2..].join(" ")
    })
  })
}

test "every card gives the food, and only one whose chance is next spring gives a verdict" {
  set_time_limit(120s)
  expect read_at(open_game(), Uphill { mountain: 1, year: 2 }, [256, 287, 333]) == [
    "Its chance is next spring, in year 3. Its stored food is 3. It will be crowded out.",
    "Its chance is in year 4. Its stored food is 3.",
    "It has no chance: poor soil. Its stored food is 1.",
  ]
}

test "when nothing is in flower, a card says for certain whether its seed will bloom" {
  set_time_limit(120s)
  tab = open_game()
  expect read_at(tab, Uphill { mountain: 32, year: 8 }, [489])
    == ["Its chance is next spring, in year 9. Its stored food is 1. It will bloom."]
  expect read_at(tab, Uphill { mountain: 88, year: 10 }, [613, 609]) == [
    "Its chance is next spring, in year 11. Its stored food is 4. It will bloom.",
    "Its chance is next spring, in year 11. Its stored food is 3. It will be crowded out.",
  ]

  pair: List<Text> = [
    "Its chance is next spring, in year 11. Its stored food is 1. It will be crowded out.",
    "Its chance is next spring, in year 11. Its stored food is 2. It will bloom.",
  ]
  expect read_at(tab, Uphill { mountain: 190, year: 10 }, [591]).sorted() == pair
  tab.reload()
  tab.set_frame_rate(2)
  expect read_at(tab, Uphill { mountain: 190, year: 10 }, [591]).sorted() == pair
}

test "of two that are equally fed, neither has a verdict until the autumn before its chance" {
  set_time_limit(120s)
  tab = open_game()
  expect read_at(tab, Uphill { mountain: 270, year: 16 }, [1001, 1000])
    == List.filled(2, "Its chance is in year 18. Its stored food is 4.")
  expect read_at(tab, Uphill { mountain: 270, year: 17 }, [1001, 1000]) == [
    "Its chance is next spring, in year 18. Its stored food is 4. It will bloom.",
    "Its chance is next spring, in year 18. Its stored food is 4. It will be crowded out.",
  ]
}

test "the notebook's verdicts are those on the cards" {
  set_time_limit(120s)
  tab = open_saved(Uphill { mountain: 224, year: 2, kind: :heavy }.journal())
  tab.click("Read seeds")
  var said = List<Text>()
  expect tab.texts(css(".census dd"))[1] == "6"
  for _ in 0..6 {
    said.push(card(tab)[3])
    tab.click("Next seed")
  }

  phrases = ["will bloom", "may bloom", "will be crowded out"]
  expect phrases.map(phrase => said.count(line => line.contains(phrase))) == [1, 1, 2]
  expect tab.texts(css(".hopeful dd"))[..2]
    == ["4 in year 3", "(1 will bloom, 1 may bloom, 2 will be crowded out)"]
}
