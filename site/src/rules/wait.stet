// How the wait will end, when nothing is in flower.
import ./forecast { Prospect }
import ./meadow { Meadow, is_open_to }
import ./seed { Seed }
import ./spring
import ./verdicts { has_a_rival, is_outdone }

// What waiting will bring, and in which year.
pub type Wait = next_bloom(year: Int, flowers: Int) | last_seed_dies(Int)

// None of the sleepers can sprout in any spring of its life, up to this one.
pub spec fn all_sleep_through(last: Int, now: Meadow) -> Bool {
  every seed in now.sleeping {
    every year: Int {
      if now.year < year <= last and year <= seed.last_spring() {
        not is_open_to(seed.kind, seed.spot, year, now.plants, now.mountain)
      }
    }
  }
}

pub spec fn could_sprout_in(year: Int, seed: Seed, now: Meadow) -> Bool {
  year <= seed.last_spring() and is_open_to(seed.kind, seed.spot, year, now.plants, now.mountain)
}

// The seeds whose chance is in this year.
pub spec fn due_in(year: Int, seeds: [Seed], prospects: [Prospect]) -> [Seed] {
  claim every i, seed in seeds {
    if prospects.get(i) == :chance(year) { result.has(seed) }
  }

  claim every seed in result {
    any i in 0..seeds.size { seeds[i] == seed and prospects.get(i) == :chance(year) }
  }

  range_list(0, seeds.size)
    .filter(i => prospects.get(i) == :chance(year))
    .filter_map(i => seeds.get(i))
}

// This seed is due to sprout, and outranks every other that's due and is near it.
pub spec fn wins(place: Int, seeds: [Seed], due: [Seed]) -> Bool {
  0 <= place < seeds.size and due.has(seeds[place]) and every rival in 0..seeds.size {
    if rival != place and due.has(seeds[rival]) {
      not (seeds[rival].spot.is_within_13_m(seeds[place].spot)
        and spring.outranks(seeds, rival, place))
    }
  }
}

// How many of the seeds before `end` win.
pub spec fn winners(end: Int, seeds: [Seed], due: [Seed]) -> Int {
  decreases max(end, 0)

  if end <= 0 { return 0 }
  winners(end - 1, seeds, due) + Int(wins(end - 1, seeds, due))
}

// This is for a meadow that has nothing in flower. It's none once the last seed has died.
pub fn of_meadow(now: Meadow) -> Wait? {
  claim (result is none) == now.sleeping.is_empty()
  claim if result is some(:next_bloom(year, _)) {
    year > now.year and all_sleep_through(year - 1, now) and any seed in now.sleeping {
      year <= seed.last_spring()
        and is_open_to(seed.kind, seed.spot, year, now.plants, now.mountain)
    }
  }

  claim if result is some(:next_bloom(year, flowers)) {
    due = due_in(year, now.sleeping, forecast.of_sleepers(now))
    flowers == winners(now.sleeping.size, now.sleeping, due)
      and every seed in now.sleeping { due.has(seed) == could_sprout_in(year, seed, now) }
  }

  claim if result is some(:last_seed_dies(year)) {
    all_sleep_through(year, now)
      and now.sleeping.all(seed => seed.last_spring() <= year)
      and now.sleeping.any(seed => seed.last_spring() == year)
  }

  prospects = forecast.of_sleepers(now)
  if prospects.filter_map(prospect => prospect.year()).min() is some(year) {
    prove every i, seed in now.sleeping {
      (prospects[i] == :chance(year)) == could_sprout_in(year, seed, now)
    }

    return :next_bloom(year, count_winners(year, now.sleeping, prospects))
  }

  :last_seed_dies(try now.sleeping.map(seed => seed.last_spring()).max())
}

// How many of the sleepers that have their chance in this year beat all the others near them.
fn count_winners(year: Int, seeds: [Seed], prospects: [Prospect]) -> Int {
  spec due = due_in(year, seeds, prospects)
  proved require prospects.size == seeds.size
    and every i, seed in seeds { due.has(seed) == (prospects[i] == :chance(year)) }

  claim result == winners(seeds.size, seeds, due)

  var count = 0
  for place, prospect in prospects {
    invariant count == winners(place, seeds, due)

    prove wins(place, seeds, due)
      == (prospect == :chance(year) and not has_a_rival(place, seeds, prospects))
    if prospect == :chance(year) and not is_outdone(place, seeds, prospects) { count += 1 }
  }

  count
}
