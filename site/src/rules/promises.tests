import ./players
import ./flight

// The proofs only cover calls that return, so this runs them on a real game.
test "the promises hold of every sleeper of a game that's sown into the snow" {
  moves = players.uphill_until(8, 1, :light, 100).moves
  now = players.uphill_until(2, 1, :light, 100).replay().meadow
  place = each(0..20)
  expect next_spring_is_as_foreseen(now, place, moves[1])
  expect verdict_comes_true(now, place, moves[1])
  expect nothing_sprouts_early(now, place, moves[1..])
}

test "the promise of a wait holds, whether it ends in a bloom or in the last seed's death" {
  saved =
    each(players.uphill_until(15, 53, :light, 100), players.uphill_until(14, 9999, :light, 40))
  expect waiting_ends_as_foreseen(saved.replay().meadow)
}

expect every_thrown_seed_is_reported(Meadow(1), Aim {
  head: 0,
  throw: flight.Throw { kind: :heavy, tilt: 0, burst: 10 },
})
