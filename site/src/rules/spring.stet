// What spring does with each seed in the soil.
import ./climate { Weather }
import ./mountain { Mountain }
import ./seed { Conditions, Lack, Seed, meets_needs }
import ./spot { Spot }

pub type Fate = blooms | crowded_out | sleeps(Lack) | dies(Lack)

// Whether the seed's spot meets its needs, and is clear of the plants that are `standing`.
pub spec fn can_sprout(seed: Seed, standing: [Spot], mountain: Mountain, weather: Weather) -> Bool {
  meets_needs(Conditions(mountain, weather, seed.spot), seed.kind)
    and every spot in standing { not spot.crowds(seed.spot) }
}

// More food wins. The seeds are listed as they were released, and a tie goes to the earlier.
pub spec fn outranks(seeds: [Seed], one: Int, other: Int) -> Bool {
  if one < other {
    seeds[one].food >= seeds[other].food
  } else {
    seeds[one].food > seeds[other].food
  }
}

// A seedling that blooms has beaten every seedling near it, and outranks them all.
pub spec fn winners_are_best_fed(seeds: [Seed], fates: [Fate]) -> Bool {
  fates.size == seeds.size and every i in 0..seeds.size {
    every j in 0..seeds.size {
      if i != j and fates[i] == :blooms and seeds[j].spot.crowds(seeds[i].spot) {
        fates[j] != :blooms and (fates[j] != :crowded_out or outranks(seeds, i, j))
      }
    }
  }
}

// A seedling is only ever lost to a neighbor that outranks it.
pub spec fn losers_had_a_rival(seeds: [Seed], fates: [Fate]) -> Bool {
  fates.size == seeds.size and every i in 0..seeds.size {
    if fates[i] == :crowded_out {
      any j in 0..seeds.size {
        j != i
          and fates[j] is :blooms | :crowded_out
          and seeds[j].spot.crowds(seeds[i].spot)
          and outranks(seeds, j, i)
      }
    }
  }
}

// A seed on dry land has five springs in which to sprout, or three if it's heavy.
pub spec fn has_a_spring_after(year: Int, seed: Seed, mountain: Mountain) -> Bool {
  mountain.ground(seed.spot) is :deep_soil | :thin_soil | :scree and match seed.kind {
    :light => year < seed.fell + 5
    :heavy => year < seed.fell + 3
  }
}

// A seed that doesn't sprout sleeps if it has another spring to come, and otherwise dies.
pub spec fn seeds_last_their_springs(
  seeds: [Seed],
  fates: [Fate],
  mountain: Mountain,
  year: Int,
) -> Bool {
  fates.size == seeds.size and every i in 0..seeds.size {
    if fates[i] is :sleeps(_) | :dies(_) {
      (fates[i] is :sleeps(_)) == has_a_spring_after(year, seeds[i], mountain)
    }
  }
}

// Returns each seed's fate, in the same order.
pub fn decide(seeds: [Seed], standing: [Spot], mountain: Mountain, weather: Weather) -> List<Fate> {
  claim result.size == seeds.size
  claim every i in 0..seeds.size {
    (result[i] is :blooms | :crowded_out) == can_sprout(seeds[i], standing, mountain, weather)
  }

  claim winners_are_best_fed(seeds, result) and losers_had_a_rival(seeds, result)
  claim seeds_last_their_springs(seeds, result, mountain, weather.year)

  // A seed on dry land never dies before its springs are used up.
  claim every i in 0..seeds.size {
    if result[i] is :dies(lack) {
      lack == :land or weather.year - seeds[i].fell >= seeds[i].kind.springs
    }
  }

  lacks = seeds.map(seed => lack_of(seed, standing, mountain, weather))
  List.filled_by(seeds.size, i => fate_of(i, seeds, lacks, weather.year))
}

fn lack_of(seed: Seed, standing: [Spot], mountain: Mountain, weather: Weather) -> Lack? {
  claim (result is none) == can_sprout(seed, standing, mountain, weather)
  claim (result == :land) == (mountain.ground(seed.spot) is :water | :beyond)

  if Conditions(mountain, weather, seed.spot).lack(seed.kind) is some(lack) { return lack }
  if standing.any(spot => spot.crowds(seed.spot)) { :room } else { none }
}

fn fate_of(index: Int, seeds: [Seed], lacks: [Lack?], year: Int) -> Fate {
  seed = seeds[index]
  if lacks[index] is some(lack) {
    can_wait = lack != :land and year - seed.fell < seed.kind.springs
    return if can_wait { :sleeps(lack) } else { :dies(lack) }
  }

  if is_beaten(index, seeds, lacks) { :crowded_out } else { :blooms }
}

fn is_beaten(index: Int, seeds: [Seed], lacks: [Lack?]) -> Bool {
  require lacks.size == seeds.size and 0 <= index < seeds.size
  claim result == any rival in 0..seeds.size { lacks[rival] is none and beats(rival, index, seeds) }

  for rival in 0..seeds.size {
    if lacks[rival] is none and beats(rival, index, seeds) { return true }
  }

  false
}

// Between equals, the seed that fell first wins.
pub fn beats(rival: Int, index: Int, seeds: [Seed]) -> Bool {
  (theirs, ours) = (seeds[rival].food, seeds[index].food)
  (theirs > ours or (theirs == ours and rival < index))
    and seeds[rival].spot.crowds(seeds[index].spot)
}
