import json
import test_tabs { css, role, wait }
import ./playing { burst, close_up, color_at, open_game, open_saved, open_saved_text }
import ./rules/players { Player }
import ./rules/saves

with test_tabs

test "a burst is saved at once, so a reload in midair doesn't take it back" {
  set_time_limit(120s)
  tab = open_game()
  tab.click("Burst the seed head")
  tab.reload()
  expect tab.is_visible("Autumn of year 2, on mountain 1")
  expect tab.texts(css(".census dd")) == ["12", "3", "+0.13 °C"]
  expect tab.has_text(css(".report"), "Of 24 seeds last spring: 11 bloomed")
}

// The rules' own tests run as native code, and the page does its sums in JavaScript.
test "an old save opens in the browser as the meadow that it always was" {
  set_time_limit(120s)
  tab = open_saved_text(saves.past_the_summit)
  expect tab.is_visible("Autumn of year 30, on mountain 1")
  expect tab.texts(css(".census dd"))[..2] == ["135", "480"]
  expect tab.texts(css(".sliders b")) == ["106° right", "90%"]
  tab.store(:local, "journal", saves.died_out)
  tab.reload()
  expect tab.is_visible("Autumn of year 18, on mountain 9999")
  expect tab.has_text(css(".story"), "year 13. From that year, 17 flowers trace back")
  expect tab.has_text(css(".story"), "out of 227 that have bloomed")
}

test "another tab's move replaces this one's, even in midair" {
  set_time_limit(120s)
  tab = open_game()
  tab.click("Burst the seed head")
  tab.store(:local, "journal", `{"mountain":8,"moves":[]}`)
  wait(6s)
  expect tab.is_visible("Autumn of year 1, on mountain 8")
  burst(tab)
  tab.reload()
  expect tab.is_visible("Autumn of year 2, on mountain 8")
  tab.store(:local, "journal", "nonsense")
  tab.reload()
  expect tab.is_visible("Autumn of year 1, on mountain 1")
}

test "the head and the throw that were chosen are the ones that are played and saved" {
  set_time_limit(120s)
  tab = open_saved(Journal { moves: [playing.opening] })
  for key in ["n", "s", "left", "up", "b", "escape"] { tab.press(key) }
  before = Journal { moves: [playing.opening] }.replay().meadow
  in_line = before.flowers().sorted_by(id => before.plants[id].spot().x)
  place = in_line.find_where(id => id == before.highest_flower()) else panic("no flower")
  move = Aim { head: in_line[place + 1], throw: Throw { kind: :heavy, tilt: -5, burst: 55 } }
  expected = Journal { moves: [playing.opening, move] }
  expect tab.stored(:local, "journal") == json.encode(expected)
  after = expected.replay().meadow
  expect tab.texts(css(".census dd"))[..2] == ["{after.flowers().size}", "{after.sleeping.size}"]
}

test "two tabs that each burst while the other's seeds are in the air end up with one meadow" {
  set_time_limit(120s)
  (one, other) = (open_game(), open_game())
  one.click("Burst the seed head")
  other.type("Tilt", "40")
  other.click("Burst the seed head")
  burst(one)
  kept = json.decode<Journal>(one.stored(:local, "journal") else "")
  expect kept.moves.filter_map(move => move?.throw.tilt) == [0, 40, 40]
  expect one.is_visible("Autumn of year 4, on mountain 1")
  expect one.texts(css(".notebook")) == other.texts(css(".notebook"))
}

test "a tab that has missed another's moves catches up, and doesn't save over them" {
  set_time_limit(120s)
  tab = open_game()
  tab.store(:local, "journal", saves.past_the_summit, is_heard: false)
  tab.click("Burst the seed head")
  expect tab.stored(:local, "journal") == saves.past_the_summit
  expect tab.is_visible("Autumn of year 30, on mountain 1")
}

test "whatever was saved without this tab's hearing of it, playing on only adds to that" {
  set_time_limit(180s)
  other_move = Aim { ..playing.opening, throw: Throw { kind: :heavy, tilt: 20, burst: 70 } }
  elsewhere = each(
    Journal { moves: [playing.opening, other_move] },
    Journal { moves: [other_move] },
    Journal { mountain: 2, moves: [playing.opening] },
    Journal {},
  )
  tab = open_saved(Journal { moves: [playing.opening] })
  tab.store(:local, "journal", json.encode(elsewhere), is_heard: false)
  for key in ["b", "escape", "b", "escape"] { tab.press(key) }
  kept = json.decode<Journal>(tab.stored(:local, "journal") else "")
  expect kept.moves.size > elsewhere.moves.size
  expect Journal { ..kept, moves: kept.moves[..elsewhere.moves.size] } == elsewhere
  meadow = kept.replay().meadow
  expect tab.is_visible("Autumn of year {kept.moves.size + 1}, on mountain {kept.mountain}")
  expect tab.texts(css(".census dd"))[..2] == ["{meadow.flowers().size}", "{meadow.sleeping.size}"]
}

test "while storage is full the game goes on and says so, and it's all saved once there's room" {
  set_time_limit(120s)
  tab = open_saved(Journal { moves: [playing.opening] })
  tab.set_storage_full(true)
  for _ in 0..2 { burst(tab) }
  expect tab.is_visible("Autumn of year 4, on mountain 1")
  expect tab.has_text(css("body"), "couldn't be saved")
  tab.set_storage_full(false)
  burst(tab)
  tab.reload()
  expect tab.is_visible("Autumn of year 5, on mountain 1")
}

test "a save that can only be opened in part says so" {
  set_time_limit(120s)
  tab = open_saved_text(saves.past_the_summit.replace(`"head":38,`, `"head":0,`))
  expect tab.is_visible("Autumn of year 4, on mountain 1")
  expect tab.texts(role(:alert)) == [
    "Your meadow was saved in year 30, but could only be opened as far as year 4. "
      + "Playing on will replace that save.",
  ]
}

test "there's a warning just while playing on would replace a save that wasn't all opened" {
  set_time_limit(180s)
  whole = json.encode(Journal { moves: [playing.opening, playing.opening] })
  texts: List<Text> = [
    whole,
    "nonsense",
    whole[..whole.size - 1],
    whole.replace("light", "winged"),
    whole.replace(`"burst":50`, `"burst":500`),
    whole.replace(`"head":0`, `"head":1`),
    whole.replace("]", ",null]"),
  ]
  tab = open_game()
  expect tab.count(role(:alert)) == 0
  for save in texts {
    tab.store(:local, "journal", save)
    expect tab.count(role(:alert)) == Int(save != whole)
    tab.reload()
    expect tab.count(role(:alert)) == Int(save != whole) and tab.stored(:local, "journal") == save
    burst(tab)
    expect tab.count(role(:alert)) == 0
  }
}

test "with no flower left, the game goes on until the last sleeping seed dies" {
  set_time_limit(120s)
  whole = Player.contrary.record(1)
  tab = open_saved(Journal { moves: whole.moves[..whole.moves.size - 1] })
  expect tab.texts(css(".census dd"))[..2] == ["0", "6"]
  expect not tab.is_visible("The last seed has died")
  tab.click("Wait for spring")
  tab.click("Skip ahead")
  expect tab.is_visible("The last seed has died") and not tab.is_visible("Wait for spring")
}

test "a new meadow needs a valid number, can be called off, and gets its own land" {
  set_time_limit(120s)
  tab = open_game()
  burst(tab)
  tab.click("New meadow")
  tab.type("Mountain number", "0")
  expect tab.is_disabled("Plant")
  tab.click("Cancel")
  expect tab.is_visible("Autumn of year 2, on mountain 1")

  tab.click("Burst the seed head")
  tab.click("New meadow")
  tab.type("Mountain number", "2")
  tab.click("Plant")
  wait(6s)
  expect tab.is_visible("Autumn of year 1, on mountain 2")
  expect tab.texts(css(".census dd")) == ["1", "0", "+0.00 °C"]

  // On the first mountain, a tree shades this spot.
  spot = Point(-175.0, 135.0)
  expect [1, 2].map(number => Meadow(number).mountain.light(spot.spot())) == [:half_shade, :sun]
  expect color_at(tab, close_up(Meadow(2)), spot).g > 145
}
