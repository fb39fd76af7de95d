import ./flight { Throw }
import ./mountain { MountainNumber }
import ./players { Choices, Uphill }

fn verdicts_of(now: Meadow) -> List<Verdict?> { of_sleepers(now, forecast.of_sleepers(now)) }

// How many will bloom, may bloom and will be crowded out.
fn verdict_counts(game: Uphill) -> List<Int> {
  found = verdicts_of(game.meadow())
  Verdict.all.map(verdict => found.count(other => other == verdict))
}

expect verdict_counts(Uphill { mountain: 1, year: 1 }) == [0, 0, 0]
expect verdict_counts(Uphill { mountain: 32, year: 8 }) == [7, 0, 1]
expect verdict_counts(Uphill { mountain: 190, year: 10 }) == [4, 0, 2]
expect verdict_counts(Uphill { mountain: 88, year: 10 }) == [5, 0, 8]
expect verdict_counts(Uphill { mountain: 270, year: 16 }) == [0, 0, 0]
expect verdict_counts(Uphill { mountain: 53, year: 16 }) == [2, 0, 0]

test "while a head is ripe, the throw decides whether the best fed of the sleepers blooms" {
  (now, place) = (Uphill { mountain: 1, year: 2 }.meadow(), 5)
  expect now.sleeping[place].food == 4 and verdicts_of(now)[place] == :may_bloom
  (tilt, fate) = each((-30, spring.Fate.crowded_out), (0, spring.Fate.blooms))
  var after = copy now
  throw = Throw { kind: :heavy, tilt, burst: 50 }
  turn = after.pass_year(players.from_highest(now, throw))
  expect turn.fates[place] == fate
}

test "while a head is ripe, only a sleeper with the most food that there is will surely bloom" {
  now = Uphill { mountain: 3, year: 2, kind: :heavy }.meadow()
  found = verdicts_of(now)
  fed = List.filled_by(found.size, i => (now.sleeping[i].food, found[i]))
  expect fed.filter(row => row.1 is not none)
    == [(7, some(:may_bloom)), (6, some(:may_bloom)), (9, some(:will_bloom))]
  expect verdicts_of(Uphill { mountain: 1, year: 2, kind: :heavy }.meadow()) == [some(:may_bloom)]
  expect Uphill { mountain: 1, year: 2, kind: :heavy }.meadow().sleeping[0].food == 8
}

test "in any game, each verdict comes true, and only a new seed can stop one that may bloom" (
  number: MountainNumber,
  choices: Choices,
) {
  set_time_limit(120s)
  var now = Meadow(number)
  for choice in choices {
    if not now.has_living_seed() { break }
    foretold = verdicts_of(now)
    turn = now.pass_year(players.chosen_move(now, choice))
    for i, verdict in foretold {
      (seed, fate) = (turn.seeds[i], turn.fates[i])
      is_outfed = List.filled_by(turn.flights.size, n => foretold.size + n).any(new => {
        turn.fates[new] is :blooms | :crowded_out
          and turn.seeds[new].food > seed.food
          and turn.seeds[new].spot.crowds(seed.spot)
      })

      expect match verdict {
        some(:will_bloom) => fate == :blooms
        some(:may_bloom) => fate == if is_outfed { :crowded_out } else { :blooms }
        some(:will_be_crowded_out) => fate == :crowded_out
        none => fate is :sleeps(_) | :dies(_)
      }
    }
  }
}
