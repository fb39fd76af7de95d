import ./flight { Throw }
import ./players { Player }

test "a saved game comes back as the same meadow" {
  player = each(Player.careful, Player.careless)
  saved = json.encode(player.record(3))
  expect json.decode<Journal>(saved).replay().meadow == player.play(3)
}

test "a journal is only followed as far as the rules allow" {
  throw = Throw { kind: :light, tilt: 0, burst: 50 }
  moves = [0, 500, 0].map(head => some(Aim { head, throw }))
  replay = Journal { moves }.replay()
  expect replay.meadow.year == 2 and replay.journal.moves == moves[..1]
}
