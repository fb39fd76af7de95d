// What spring does with each seed in the soil.
import ./climate { Weather }
import ./mountain { Mountain }
import ./seed { Conditions, Lack, Seed, meets_needs }
import ./spot { Spot }

pub type Fate = blooms | crowded_out | sleeps(Lack) | dies(Lack)

// Whether the seed's spot meets its needs, and is clear of the plants that are `standing`.
pub spec fn can_sprout(seed: Seed, standing: [Spot], mountain: Mountain, weather: Weather) -> Bool {
  meets_needs(Conditions(mountain, weather, seed.spot), seed.kind)
    and every spot in standing { not spot.crowds(seed.spot) }
}

// A seedling that blooms has beaten every seedling near it, and none of those had more food.
pub spec fn winners_are_best_fed(seeds: [Seed], fates: [Fate]) -> Bool {
  fates.size == seeds.size and every i in 0..seeds.size {
    every j in 0..seeds.size {
      if i != j and fates[i] == :blooms and seeds[j].spot.crowds(seeds[i].spot) {
        fates[j] != :blooms and (fates[j] != :crowded_out or seeds[j].food <= seeds[i].food)
      }
    }
  }
}

// A seedling is only ever lost to a neighbor that has at least as much food.
pub spec fn losers_had_a_rival(seeds: [Seed], fates: [Fate]) -> Bool {
  fates.size == seeds.size and every i in 0..seeds.size {
    if fates[i] == :crowded_out {
      any j in 0..seeds.size {
        j != i
          and fates[j] is :blooms | :crowded_out
          and seeds[j].spot.crowds(seeds[i].spot)
          and seeds[j].food >= seeds[i].food
      }
    }
  }
}

// Returns each seed's fate, in the same order.
pub fn decide(seeds: [Seed], standing: [Spot], mountain: Mountain, weather: Weather) -> List<Fate> {
  claim result.size == seeds.size
  claim every i in 0..seeds.size {
    (result[i] is :blooms | :crowded_out) == can_sprout(seeds[i], standing, mountain, weather)
  }

  claim winners_are_best_fed(seeds, result) and losers_had_a_rival(seeds, result)

  // A seed on dry land never dies before its springs are used up.
  claim every i in 0..seeds.size {
    if result[i] is :dies(lack) {
      lack == :land or weather.year - seeds[i].fell >= seeds[i].kind.springs
    }
  }

  lacks = seeds.map(seed => lack_of(seed, standing, mountain, weather))
  List.filled_by(seeds.size, i => fate_of(i, seeds, lacks, weather.year))
}

pub fn lack_of(seed: Seed, standing: [Spot], mountain: Mountain, weather: Weather) -> Lack? {
  claim (result is none) == can_sprout(seed, standing, mountain, weather)

  if Conditions(mountain, weather, seed.spot).lack(seed.kind) is some(lack) { return lack }
  if standing.any(spot => spot.crowds(seed.spot)) { :room } else { none }
}

fn fate_of(index: Int, seeds: [Seed], lacks: [Lack?], year: Int) -> Fate {
  seed = seeds[index]
  if lacks[index] is some(lack) {
    can_wait = lack != :land and year - seed.fell < seed.kind.springs
    return if can_wait { :sleeps(lack) } else { :dies(lack) }
  }

  if is_beaten(index, seeds, lacks) { :crowded_out } else { :blooms }
}

fn is_beaten(index: Int, seeds: [Seed], lacks: [Lack?]) -> Bool {
  require lacks.size == seeds.size and 0 <= index < seeds.size
  claim result == any rival in 0..seeds.size { lacks[rival] is none and beats(rival, index, seeds) }

  for rival in 0..seeds.size {
    if lacks[rival] is none and beats(rival, index, seeds) { return true }
  }

  false
}

// Between equals, the seed that fell first wins.
fn beats(rival: Int, index: Int, seeds: [Seed]) -> Bool {
  (theirs, ours) = (seeds[rival].food, seeds[index].food)
  (theirs > ours or (theirs == ours and rival < index))
    and seeds[rival].spot.crowds(seeds[index].spot)
}
