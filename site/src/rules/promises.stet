// The forecast never lies. Each function here reads a forecast, plays the real game on, and returns
// whether it came true. The page calls none of them: they're here to be proved.
import ./autumn { Aim }
import ./forecast
import ./meadow { Meadow }
import ./spring { Fate }

fn has_sprouted(fate: Fate) -> Bool { fate is :blooms | :crowded_out }

// Whatever is thrown, a sleeper sprouts next spring just when that's its chance.
pub fn next_spring_is_as_foreseen(now: Meadow, place: Int, aim: Aim?) -> Bool {
  require 0 <= place < now.sleeping.size
  claim result

  prospect = forecast.of_sleepers(now)[place]
  var after = copy now
  turn = after.pass_year(aim) catch _ { return true }
  turn.seeds[place] == now.sleeping[place]
    and has_sprouted(turn.fates[place]) == (prospect == :chance(now.year + 1))
}

// Whatever is thrown in the years to come, it never sprouts before its chance, or if it has none.
pub fn nothing_sprouts_early(now: Meadow, place: Int, moves: [Aim?]) -> Bool {
  require 0 <= place < now.sleeping.size
  claim result

  (seed, prospect) = (now.sleeping[place], forecast.of_sleepers(now)[place])
  var later = copy now
  for move in moves {
    invariant later.year >= now.year and identical(later.mountain, now.mountain)
    invariant later.plants.size >= now.plants.size and later.plants[..now.plants.size] == now.plants

    spec before = later
    turn = later.pass_year(move) catch _ { return true }
    for i, other in turn.seeds {
      if other != seed or not has_sprouted(turn.fates[i]) { continue }
      prove i < before.sleeping.size
      prove later.year <= seed.last_spring()
      prove meadow.is_open_to(seed.kind, seed.spot, later.year, before.plants, now.mountain)
      prove meadow.is_open_to(seed.kind, seed.spot, later.year, now.plants, now.mountain)
      if not (prospect is :chance(year) and year <= later.year) { return false }
    }
  }

  true
}
