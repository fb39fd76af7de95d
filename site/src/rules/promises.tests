import ./players { Uphill }
import ./flight

// The proofs only cover calls that return, so this runs them on a real game.
test "the promises hold of every sleeper of a game that's sown into the snow" {
  moves = Uphill { mountain: 1, year: 8 }.journal().moves
  now = Uphill { mountain: 1, year: 2 }.meadow()
  place = each(0..20)
  expect next_spring_is_as_foreseen(now, place, moves[1])
  expect verdict_comes_true(now, place, moves[1])
  expect nothing_sprouts_early(now, place, moves[1..])
}

test "the promise of a wait holds, whether it ends in a bloom or in the last seed's death" {
  game = each(Uphill { mountain: 53, year: 15 }, Uphill { mountain: 9999, year: 14, burst: 40 })
  expect waiting_ends_as_foreseen(game.meadow())
}

expect every_thrown_seed_is_reported(Meadow(1), Aim {
  head: 0,
  throw: flight.Throw { kind: :heavy, tilt: 0, burst: 10 },
})
