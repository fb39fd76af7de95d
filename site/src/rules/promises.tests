import ./players

// The proofs only cover calls that return, so this runs them on a real game.
test "the promises hold of every sleeper of a game that's sown into the snow" {
  moves = players.uphill_until(8, 1, :light, 100).moves
  now = players.uphill_until(2, 1, :light, 100).replay().meadow
  place = each(0..20)
  expect next_spring_is_as_foreseen(now, place, moves[1])
  expect nothing_sprouts_early(now, place, moves[1..])
}
