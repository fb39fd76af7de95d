// In which spring a seed in the soil has its chance to sprout, as far as this autumn can tell.
import ./meadow { Meadow, is_open_to }
import ./plant { Plant }
import ./seed { Conditions, Kind, Lack, Seed }
import ./spot { Spot }

// The year of a seed's chance, or the reason that it has none. One that lacks land is lost.
pub type Prospect = chance(Int) | no_chance(Lack)

pub fn Prospect.year(self) -> Int? {
  if self is :chance(year) { year } else { none }
}

// The chances come first, by year, and then the reasons.
pub fn Prospect.rank(self) -> (Int, Int) {
  match self {
    :chance(year) => (0, year)
    :no_chance(reason) => (1, Int(reason))
  }
}

// A seed's chance is the first spring left in its life in which its spot is open to it.
pub spec fn is_foreseen(
  prospect: Prospect,
  kind: Kind,
  spot: Spot,
  fell: Int,
  now: Meadow,
) -> Bool {
  last = fell + if kind == :light { 5 } else { 3 }
  match prospect {
    :chance(year) => now.year < year <= last
      and is_open_to(kind, spot, year, now.plants, now.mountain)
      and is_shut_until(year - 1, kind, spot, now)
    :no_chance(reason) =>
      is_shut_until(last, kind, spot, now) and reason == first_reason(last, kind, spot, now)
  }
}

spec fn is_shut_until(last: Int, kind: Kind, spot: Spot, now: Meadow) -> Bool {
  every year: Int {
    if now.year < year <= last { not is_open_to(kind, spot, year, now.plants, now.mountain) }
  }
}

spec fn first_reason(last: Int, kind: Kind, spot: Spot, now: Meadow) -> Lack {
  (ground, light) = (now.mountain.ground(spot), now.mountain.light(spot))
  if ground is :water | :beyond { return :land }
  if ground != :deep_soil and (kind, ground) != (:heavy, :thin_soil) { return :soil }
  if light != :sun and (kind, light) != (:heavy, :half_shade) { return :light }
  is_always_cold = every year: Int {
    if now.year < year <= last { now.weather(year).temperature(spot) < 800 }
  }

  is_always_warm = every year: Int {
    if now.year < year <= last { now.weather(year).temperature(spot) > 1000 }
  }

  if is_always_cold { :warmth } else if is_always_warm { :coolness } else { :room }
}

// Returns each sleeper's prospect, in the same order.
pub fn of_sleepers(now: Meadow) -> List<Prospect> {
  claim result.size == now.sleeping.size
  claim every i, seed in now.sleeping {
    is_foreseen(result[i], seed.kind, seed.spot, seed.fell, now)
  }

  growing = growing_in(now)
  now.sleeping.map(seed => foresee(seed.kind, seed.spot, seed.fell, growing, now))
}

// The prospect of a seed that stopped here this autumn.
pub fn of_spot(now: Meadow, kind: Kind, spot: Spot) -> Prospect {
  claim is_foreseen(result, kind, spot, now.year, now)

  foresee(kind, spot, now.year, growing_in(now), now)
}

// The flowers that will see another spring.
pub fn growing_in(now: Meadow) -> List<Plant> {
  now.plants.filter(plant => plant.last_year > now.year)
}

// A seed's parent, food and color have no part in its prospect.
pub fn foresee(kind: Kind, spot: Spot, fell: Int, growing: [Plant], now: Meadow) -> Prospect {
  proved require growing == growing_in(now)
  require now.year < kind.last_spring(fell)
  claim is_foreseen(result, kind, spot, fell, now)

  neighbors = growing.filter(plant => plant.spot().crowds(spot))
  here = Conditions(now.mountain, now.weather(now.year + 1), spot)

  // A lack is the reason only if it's the same in every spring.
  var reason = here.lack(kind) else :room
  for year in now.year + 1..=kind.last_spring(fell) {
    invariant is_shut_until(year - 1, kind, spot, now)
    invariant reason == first_reason(max(year - 1, now.year + 1), kind, spot, now)

    temperature = now.weather(year).temperature(spot)
    lack = Conditions { ..here, temperature }.lack(kind)
    prove is_open_to(kind, spot, year, now.plants, now.mountain)
      == (lack is none and neighbors.all(plant => plant.last_year < year))
    if lack is none and neighbors.all(plant => plant.last_year < year) { return :chance(year) }
    if lack != reason { reason = :room }
  }

  :no_chance(reason)
}
