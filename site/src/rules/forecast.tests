import ./mountain { MountainNumber }
import ./players { Choices, Uphill }

fn outlook_in(game: Uphill) -> Prospect {
  now = game.meadow()
  root = now.sites()[now.highest_flower() else panic("no flower")]
  ring = game.throw().landing(root, now.weather(now.year).wind)
  of_spot(now, game.kind, ring.center.spot())
}

expect outlook_in(Uphill { mountain: 1, year: 1 }) == :chance(4)
expect outlook_in(Uphill { mountain: 1, year: 1, kind: :heavy }) == :chance(2)
expect outlook_in(Uphill { mountain: 3, year: 3 }) == :chance(8)
expect outlook_in(Uphill { mountain: 9999, year: 11, burst: 40 }) == :no_chance(:land)

// The first flower stands through year 3, and the spot is too warm in year 4.
expect outlook_in(Uphill { mountain: 1, year: 1, kind: :heavy, burst: 10 }) == :no_chance(:room)

test "in any game, each seed sprouts as every forecast of it allowed" (
  number: MountainNumber,
  choices: Choices,
) {
  set_time_limit(120s)
  var now = Meadow(number), foreseen = Map<Seed, List<Prospect>>()
  for choice in choices {
    if not now.has_living_seed() { break }
    prospects = of_sleepers(now)
    for i, seed in now.sleeping { foreseen.get_or_insert(seed, []).push(prospects[i]) }
    turn = now.pass_year(players.chosen_move(now, choice))
    for i, prospect in prospects {
      has_sprouted = turn.fates[i] is :blooms | :crowded_out
      expect has_sprouted == (prospect == :chance(now.year))
      for earlier in foreseen.get(turn.seeds[i]) else panic("never foreseen") {
        expect not has_sprouted or (earlier is :chance(year) and year <= now.year)
      }
    }
  }
}
