import ./players { Uphill }

fn counts_in(game: Uphill) -> List<(Prospect, Int)> {
  of_prospects(forecast.of_sleepers(game.meadow()))
}

expect counts_in(Uphill { mountain: 1, year: 1 }) == []
expect counts_in(Uphill { mountain: 1, year: 2, kind: :heavy }) == [(:chance(3), 1)]

expect counts_in(Uphill { mountain: 1, year: 2, kind: :heavy, burst: 10 })
  == [(:no_chance(:room), 2)]

expect counts_in(Uphill { mountain: 1, year: 2 }) == [
  (:chance(3), 7), (:chance(4), 6), (:chance(5), 1), (:no_chance(:soil), 3),
  (:no_chance(:light), 3),
]

expect counts_in(Uphill { mountain: 3, year: 4 }) == [
  (:chance(6), 4), (:chance(8), 1),
  (:no_chance(:soil), 37), (:no_chance(:light), 23), (:no_chance(:warmth), 3),
  (:no_chance(:coolness), 2),
]

expect counts_in(Uphill { mountain: 9999, year: 12, burst: 40 }) == [
  (:no_chance(:soil), 63), (:no_chance(:light), 8), (:no_chance(:coolness), 160),
  (:no_chance(:room), 6),
]
