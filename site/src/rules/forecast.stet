// What lies ahead of a seed in the soil, as far as this autumn can tell.
import ./meadow { Meadow, is_open_to }
import ./plant { Plant }
import ./seed { Conditions, Kind, Lack, Seed }
import ./spot { Spot }
import ./spring

// The year of a seed's chance, or the reason that it has none. One that lacks land is lost.
pub type Prospect = chance(Int) | no_chance(Lack)

pub fn Prospect.year(self) -> Int? {
  if self is :chance(year) { year } else { none }
}

// The chances come first, by year, and then the reasons.
pub fn Prospect.rank(self) -> (Int, Int) {
  match self {
    :chance(year) => (0, year)
    :no_chance(reason) => (1, Int(reason))
  }
}

// A seed's chance is the first spring left in its life in which its spot is open to it.
pub spec fn is_foreseen(
  prospect: Prospect,
  kind: Kind,
  spot: Spot,
  fell: Int,
  now: Meadow,
) -> Bool {
  last = fell + if kind == :light { 5 } else { 3 }
  match prospect {
    :chance(year) => now.year < year <= last
      and is_open_to(kind, spot, year, now.plants, now.mountain)
      and is_shut_until(year - 1, kind, spot, now)
    :no_chance(reason) =>
      is_shut_until(last, kind, spot, now) and reason == first_reason(last, kind, spot, now)
  }
}

spec fn is_shut_until(last: Int, kind: Kind, spot: Spot, now: Meadow) -> Bool {
  every year: Int {
    if now.year < year <= last { not is_open_to(kind, spot, year, now.plants, now.mountain) }
  }
}

spec fn first_reason(last: Int, kind: Kind, spot: Spot, now: Meadow) -> Lack {
  (ground, light) = (now.mountain.ground(spot), now.mountain.light(spot))
  if ground is :water | :beyond { return :land }
  if ground != :deep_soil and (kind, ground) != (:heavy, :thin_soil) { return :soil }
  if light != :sun and (kind, light) != (:heavy, :half_shade) { return :light }
  is_always_cold = every year: Int {
    if now.year < year <= last { now.weather(year).temperature(spot) < 800 }
  }

  is_always_warm = every year: Int {
    if now.year < year <= last { now.weather(year).temperature(spot) > 1000 }
  }

  if is_always_cold { :warmth } else if is_always_warm { :coolness } else { :room }
}

// Returns each sleeper's prospect, in the same order.
pub fn of_sleepers(now: Meadow) -> List<Prospect> {
  claim result.size == now.sleeping.size
  claim every i, seed in now.sleeping {
    is_foreseen(result[i], seed.kind, seed.spot, seed.fell, now)
  }

  growing = growing_in(now)
  now.sleeping.map(seed => foresee(seed.kind, seed.spot, seed.fell, growing, now))
}

// The prospect of a seed that stopped here this autumn.
pub fn of_spot(now: Meadow, kind: Kind, spot: Spot) -> Prospect {
  claim is_foreseen(result, kind, spot, now.year, now)

  foresee(kind, spot, now.year, growing_in(now), now)
}

// The flowers that will see another spring.
pub fn growing_in(now: Meadow) -> List<Plant> {
  now.plants.filter(plant => plant.last_year > now.year)
}

// A seed's parent, food and color have no part in its prospect.
pub fn foresee(kind: Kind, spot: Spot, fell: Int, growing: [Plant], now: Meadow) -> Prospect {
  proved require growing == growing_in(now)
  require now.year < kind.last_spring(fell)
  claim is_foreseen(result, kind, spot, fell, now)

  neighbors = growing.filter(plant => plant.spot().crowds(spot))
  here = Conditions(now.mountain, now.weather(now.year + 1), spot)

  // A lack is the reason only if it's the same in every spring.
  var reason = here.lack(kind) else :room
  for year in now.year + 1..=kind.last_spring(fell) {
    invariant is_shut_until(year - 1, kind, spot, now)
    invariant reason == first_reason(max(year - 1, now.year + 1), kind, spot, now)

    temperature = now.weather(year).temperature(spot)
    lack = Conditions { ..here, temperature }.lack(kind)
    prove is_open_to(kind, spot, year, now.plants, now.mountain)
      == (lack is none and neighbors.all(plant => plant.last_year < year))
    if lack is none and neighbors.all(plant => plant.last_year < year) { return :chance(year) }
    if lack != reason { reason = :room }
  }

  :no_chance(reason)
}

// How a sleeper that sprouts next spring will fare. It only may bloom if it beats the other
// sleepers, but could still lose to a seed that falls this autumn.
pub type Verdict = will_bloom | may_bloom | will_be_crowded_out

// Takes the sleepers' prospects, and returns a verdict for each whose chance is next spring.
pub fn verdicts(now: Meadow, prospects: [Prospect]) -> List<Verdict?> {
  require prospects.size == now.sleeping.size
  claim result.size == prospects.size
  claim every i, seed in now.sleeping {
    is_safe = seed.food >= 9 or every plant in now.plants { not plant.blooms_in(now.year) }
    (result[i] is none) == (prospects[i] != :chance(now.year + 1)) and match result[i] {
      some(:will_bloom) => not has_a_rival(i, now.sleeping, prospects) and is_safe
      some(:may_bloom) => not has_a_rival(i, now.sleeping, prospects) and not is_safe
      some(:will_be_crowded_out) => has_a_rival(i, now.sleeping, prospects)
      none => true
    }
  }

  will_seeds_fall = not now.flowers().is_empty()
  List.filled_by(prospects.size, place => {
    if prospects[place] != :chance(now.year + 1) { return none }
    if is_outdone(place, now.sleeping, prospects) { return some(:will_be_crowded_out) }

    // A new seed loses a tie, so it would need more food.
    can_be_outfed = will_seeds_fall and now.sleeping[place].food < Kind.heavy.most_food
    some(if can_be_outfed { :may_bloom } else { :will_bloom })
  })
}

// Another sleeper has its chance in the same spring, is near enough to crowd it, and outranks it.
spec fn has_a_rival(place: Int, seeds: [Seed], prospects: [Prospect]) -> Bool {
  any rival in 0..seeds.size {
    rival != place
      and prospects[rival] == prospects[place]
      and seeds[rival].spot.crowds(seeds[place].spot)
      and spring.outranks(seeds, rival, place)
  }
}

fn is_outdone(place: Int, seeds: [Seed], prospects: [Prospect]) -> Bool {
  require prospects.size == seeds.size and 0 <= place < seeds.size
  claim result == has_a_rival(place, seeds, prospects)

  for rival, prospect in prospects {
    if prospect == prospects[place] and spring.beats(rival, place, seeds) { return true }
  }

  false
}

// What waiting will bring, and in which year.
pub type Wait = next_bloom(year: Int, flowers: Int) | last_seed_dies(Int)

// None of the sleepers can sprout in any spring of its life, up to this one.
pub spec fn all_sleep_through(last: Int, now: Meadow) -> Bool {
  every seed in now.sleeping {
    every year: Int {
      if now.year < year <= last and year <= seed.last_spring() {
        not is_open_to(seed.kind, seed.spot, year, now.plants, now.mountain)
      }
    }
  }
}

pub spec fn could_sprout_in(year: Int, seed: Seed, now: Meadow) -> Bool {
  year <= seed.last_spring() and is_open_to(seed.kind, seed.spot, year, now.plants, now.mountain)
}

// The seeds whose chance is in this year.
pub spec fn due_in(year: Int, seeds: [Seed], prospects: [Prospect]) -> [Seed] {
  claim every i, seed in seeds {
    if prospects.get(i) == :chance(year) { result.has(seed) }
  }

  claim every seed in result {
    any i in 0..seeds.size { seeds[i] == seed and prospects.get(i) == :chance(year) }
  }

  range_list(0, seeds.size)
    .filter(i => prospects.get(i) == :chance(year))
    .filter_map(i => seeds.get(i))
}

// This seed is due to sprout, and outranks every other that's due and is near it.
pub spec fn wins(place: Int, seeds: [Seed], due: [Seed]) -> Bool {
  0 <= place < seeds.size and due.has(seeds[place]) and every rival in 0..seeds.size {
    if rival != place and due.has(seeds[rival]) {
      not (seeds[rival].spot.is_within_13_m(seeds[place].spot)
        and spring.outranks(seeds, rival, place))
    }
  }
}

// How many of the seeds before `end` win.
pub spec fn winners(end: Int, seeds: [Seed], due: [Seed]) -> Int {
  decreases max(end, 0)

  if end <= 0 { return 0 }
  winners(end - 1, seeds, due) + Int(wins(end - 1, seeds, due))
}

// This is for a meadow that has nothing in flower. It's none once the last seed has died.
pub fn of_waiting(now: Meadow) -> Wait? {
  claim (result is none) == now.sleeping.is_empty()
  claim if result is some(:next_bloom(year, _)) {
    year > now.year and all_sleep_through(year - 1, now) and any seed in now.sleeping {
      year <= seed.last_spring()
        and is_open_to(seed.kind, seed.spot, year, now.plants, now.mountain)
    }
  }

  claim if result is some(:next_bloom(year, flowers)) {
    due = due_in(year, now.sleeping, of_sleepers(now))
    flowers == winners(now.sleeping.size, now.sleeping, due)
      and every seed in now.sleeping { due.has(seed) == could_sprout_in(year, seed, now) }
  }

  claim if result is some(:last_seed_dies(year)) {
    all_sleep_through(year, now)
      and now.sleeping.all(seed => seed.last_spring() <= year)
      and now.sleeping.any(seed => seed.last_spring() == year)
  }

  prospects = of_sleepers(now)
  if prospects.filter_map(prospect => prospect.year()).min() is some(year) {
    prove every i, seed in now.sleeping {
      (prospects[i] == :chance(year)) == could_sprout_in(year, seed, now)
    }

    return :next_bloom(year, count_winners(year, now.sleeping, prospects))
  }

  :last_seed_dies(try now.sleeping.map(seed => seed.last_spring()).max())
}

// How many of the sleepers that have their chance in this year beat all the others near them.
fn count_winners(year: Int, seeds: [Seed], prospects: [Prospect]) -> Int {
  spec due = due_in(year, seeds, prospects)
  proved require prospects.size == seeds.size
    and every i, seed in seeds { due.has(seed) == (prospects[i] == :chance(year)) }

  claim result == winners(seeds.size, seeds, due)

  var count = 0
  for place, prospect in prospects {
    invariant count == winners(place, seeds, due)

    prove wins(place, seeds, due)
      == (prospect == :chance(year) and not has_a_rival(place, seeds, prospects))
    if prospect == :chance(year) and not is_outdone(place, seeds, prospects) { count += 1 }
  }

  count
}
