// The forecast never lies. Each function here reads a forecast, plays the real game on, and returns
// whether it came true. The page calls none of them: they're here to be proved.
import ./autumn { Aim }
import ./forecast { Prospect }
import ./meadow { Meadow }
import ./outcomes
import ./seed { Seed }
import ./spring { Fate }
import ./verdicts
import ./wait

part proofs/promises

fn has_sprouted(fate: Fate) -> Bool { fate is :blooms | :crowded_out }

// Whatever is thrown, a sleeper sprouts next spring just when that's its chance.
pub fn next_spring_is_as_foreseen(now: Meadow, place: Int, aim: Aim?) -> Bool {
  require 0 <= place < now.sleeping.size
  claim result

  prospect = forecast.of_sleepers(now)[place]
  var after = copy now
  turn = after.pass_year(aim) catch _ { return true }
  turn.seeds[place] == now.sleeping[place]
    and has_sprouted(turn.fates[place]) == (prospect == :chance(now.year + 1))
}

// Whatever is thrown, a verdict comes true. One that may bloom does, unless a new seed beats it.
pub fn verdict_comes_true(now: Meadow, place: Int, aim: Aim?) -> Bool {
  require 0 <= place < now.sleeping.size
  claim result

  prospects = forecast.of_sleepers(now)
  verdict = verdicts.of_sleepers(now, prospects)[place]
  var after = copy now
  turn = after.pass_year(aim) catch _ { return true }
  (seed, fate) = (now.sleeping[place], turn.fates[place])
  prove every i in 0..now.sleeping.size {
    turn.seeds[i] == now.sleeping[i]
      and has_sprouted(turn.fates[i]) == (prospects[i] == :chance(now.year + 1))
  }

  prove every i in now.sleeping.size..turn.seeds.size {
    turn.seeds[i] == turn.flights[i - now.sleeping.size].seed and turn.seeds[i].food <= 9
  }

  prove if fate == :crowded_out and verdict != :will_be_crowded_out {
    any i in now.sleeping.size..turn.seeds.size {
      turn.seeds[i].food > seed.food and turn.seeds[i].spot.crowds(seed.spot)
    }
  }

  match verdict {
    some(:will_bloom) => fate == :blooms
    some(:will_be_crowded_out) => fate == :crowded_out
    some(:may_bloom) => fate == :blooms
      or (fate == :crowded_out and turn.flights.any(flight => {
        flight.seed.food > seed.food and flight.seed.spot.crowds(seed.spot)
      }))
    none => not has_sprouted(fate)
  }
}

// Whatever is thrown in the years to come, it never sprouts before its chance, or if it has none.
pub fn nothing_sprouts_early(now: Meadow, place: Int, moves: [Aim?]) -> Bool {
  require 0 <= place < now.sleeping.size
  claim result

  (seed, prospect) = (now.sleeping[place], forecast.of_sleepers(now)[place])
  var later = copy now
  for move in moves {
    invariant later.year >= now.year and identical(later.mountain, now.mountain)

    // Every flower that the forecast counted is still there, so later ones can only take more room.
    invariant later.plants.size >= now.plants.size and later.plants[..now.plants.size] == now.plants

    spec before = later
    turn = later.pass_year(move) catch _ { return true }
    for i, other in turn.seeds {
      if other != seed or not has_sprouted(turn.fates[i]) { continue }
      prove i < before.sleeping.size
      prove later.year <= seed.last_spring()
      prove meadow.is_open_to(seed.kind, seed.spot, later.year, before.plants, now.mountain)
      prove meadow.is_open_to(seed.kind, seed.spot, later.year, now.plants, now.mountain)
      if not (prospect is :chance(year) and year <= later.year) { return false }
    }
  }

  true
}

// The report of a throw has one outcome for each of the head's 24 or 6 seeds.
pub fn every_thrown_seed_is_reported(now: Meadow, aim: Aim) -> Bool {
  claim result

  var after = copy now
  turn = after.pass_year(aim) catch _ { return true }
  outcomes.of_throw(after, turn, aim.head).size == if aim.throw.kind == :light { 24 } else { 6 }
}

// When nothing is in flower, waiting brings just what was foretold, in just that year.
pub fn waiting_ends_as_foreseen(now: Meadow) -> Bool {
  require now.flowers().is_empty() and now.has_living_seed()
  claim result

  ahead = wait.of_meadow(now) else return false
  year = match ahead {
    :next_bloom(when, _) | :last_seed_dies(when) => when
  }

  due = if ahead is :next_bloom(_, _) {
    list_due(year, now.sleeping, forecast.of_sleepers(now))
  } else {
    []
  }

  var later = copy now
  while later.year < year - 1 {
    invariant now.year <= later.year < year and is_only_older(later, now)
    invariant all_winners(later.sleeping, due) == all_winners(now.sleeping, due)

    if not sleep_a_year(edit later, now, due) { return false }
  }

  later.year + 1 == year and match ahead {
    :next_bloom(_, flowers) => blooms_next_spring(later, year, flowers, due)
    :last_seed_dies(_) => dies_out_next_spring(later)
  }
}

fn list_due(year: Int, seeds: [Seed], prospects: [Prospect]) -> List<Seed> {
  claim result == wait.due_in(year, seeds, prospects)

  var due = List<Seed>()
  for place, seed in seeds {
    invariant due == range_list(0, place)
      .filter(i => prospects.get(i) == :chance(year))
      .filter_map(i => seeds.get(i))

    if prospects.get(place) == :chance(year) { due.push(seed) }
  }

  due
}

fn blooms_next_spring(now: Meadow, year: Int, flowers: Int, due: [Seed]) -> Bool {
  proved require flowers == all_winners(now.sleeping, due)
  proved require every seed in now.sleeping {
    due.has(seed) == wait.could_sprout_in(year, seed, now)
  }

  proved require now.plants.all(plant => plant.last_year < now.year) and year == now.year + 1
  proved require any seed in now.sleeping {
    meadow.is_open_to(seed.kind, seed.spot, year, now.plants, now.mountain)
  }

  claim result

  var after = copy now
  turn = after.pass_year(none) catch _ { return false }

  proof one_seedling_always_wins(turn.seeds, turn.fates)
  prove every i, seed in now.sleeping { has_sprouted(turn.fates[i]) == due.has(seed) }
  proof just_the_winners_bloom(now.sleeping, turn.fates, now.sleeping.size, due)

  // Just the new plants are in flower. `pass_year` gives them as a list of the winners, and this
  // proof needs them as a count.
  spec (older, newer) = (after.plants[..now.plants.size], after.plants[now.plants.size..])
  prove newer.size == turn.fates.count(fate => fate == :blooms)
  prove older.count(plant => plant.blooms_in(year)) == 0
  prove every plant in newer { plant.blooms_in(year) }
  prove newer.count(plant => plant.blooms_in(year)) == flowers
  not after.flowers().is_empty() and after.flowers().size == flowers
}

fn dies_out_next_spring(now: Meadow) -> Bool {
  proved require now.plants.all(plant => plant.last_year < now.year) and not now.sleeping.is_empty()
  proved require every seed in now.sleeping {
    seed.last_spring() == now.year + 1
      and not meadow.is_open_to(seed.kind, seed.spot, now.year + 1, now.plants, now.mountain)
  }

  claim result

  var after = copy now
  turn = after.pass_year(none) catch _ { return false }
  prove every fate in turn.fates { fate is :dies(_) }
  not after.has_living_seed()
}

// Nothing has changed since `now`, except that the seeds whose springs are used up have gone.
spec fn is_only_older(later: Meadow, now: Meadow) -> Bool {
  identical(later.mountain, now.mountain)
    and later.plants == now.plants
    and (every plant in now.plants { plant.last_year < now.year })
    and (every seed in later.sleeping { now.sleeping.has(seed) })
    and every seed in now.sleeping {
      if seed.last_spring() > later.year { later.sleeping.has(seed) }
    }
}

// Waits for a spring, and returns whether the game goes on with still nothing in flower.
fn sleep_a_year(edit later: Meadow, now: Meadow, due: [Seed]) -> Bool {
  proved require is_only_older(later, now) and now.year <= later.year
  proved require every seed in now.sleeping {
    if later.year < seed.last_spring() {
      not meadow.is_open_to(seed.kind, seed.spot, later.year + 1, now.plants, now.mountain)
    }
  }

  proved require any seed in now.sleeping { seed.last_spring() > later.year + 1 }
  proved require every seed in now.sleeping {
    if due.has(seed) { seed.last_spring() > later.year + 1 }
  }

  claim result and later.year == old later.year + 1 and is_only_older(later, now)

  // The seeds that die meanwhile would have had no part in the contest of those that are due.
  claim all_winners(later.sleeping, due) == all_winners(old later.sleeping, due)

  turn = later.pass_year(none) catch _ { return false }
  prove turn.seeds == old later.sleeping
  prove every i in 0..turn.seeds.size { not has_sprouted(turn.fates[i]) }
  prove later.plants == now.plants
  prove every i, seed in turn.seeds {
    (turn.fates[i] is :sleeps(_)) == (seed.last_spring() > later.year)
  }

  prove every i, seed in turn.seeds {
    if turn.fates[i] is :sleeps(_) { later.sleeping.has(seed) }
  }

  proof the_dead_change_no_winner(turn.seeds, turn.fates, turn.seeds.size, due)
  later.flowers().is_empty() and later.has_living_seed()
}
