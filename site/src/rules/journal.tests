import ./flight { Throw }
import ./players { Choices, Player }
import ./saves

test "a saved game comes back as the same meadow" {
  player = each(Player.careful, Player.careless)
  saved = json.encode(player.record(3))
  expect json.decode<Journal>(saved).replay().meadow == player.play(3)
}

// The claims only cover calls that return, so this is also where a panic would show.
test "any game on any mountain can be played, saved and played again" (
  number: MountainNumber,
  choices: Choices,
) {
  set_time_limit(120s)
  var meadow = Meadow(number), journal = Journal { mountain: number }, last_turn = Turn {}
  for choice in choices {
    if not meadow.has_living_seed() { break }
    move = players.chosen_move(meadow, choice)
    last_turn = meadow.pass_year(move)
    journal.moves.push(move)
  }

  expect json.decode<Journal>(json.encode(journal)).replay()
    == Replay { journal, meadow, last_turn }
}

test "a save with a number that's out of range can't be read" {
  (good, bad) = each(
    (`"mountain":1,`, `"mountain":10000,`),
    (`"tilt":30`, `"tilt":181`),
    (`"burst":50`, `"burst":9`),
  )
  expect json.try_decode<Journal>(saves.past_the_summit.replace(good, bad)) is none
}

test "a real save with one character changed is either refused or followed" (at: u16, pick: u8) {
  set_time_limit(120s)
  characters = `0123456789-,"]}`
  var damaged: List<u8> = copy saves.died_out.bytes
  damaged[Int(at) % damaged.size] = characters[Int(pick) % characters.size]
  saved = json.try_decode<Journal>(damaged.utf8_lossy()) else return
  replay = saved.replay()
  expect replay.journal.replay() == replay
}

test "a journal is only followed as far as the rules allow" {
  throw = Throw { kind: :light, tilt: 0, burst: 50 }
  moves = [0, 500, 0].map(head => some(Aim { head, throw }))
  replay = Journal { moves }.replay()
  expect replay.meadow.year == 2 and replay.journal.moves == moves[..1]
}
