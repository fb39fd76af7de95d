// Which of next spring's sleepers will win their contest for room.
import ./forecast { Prospect }
import ./meadow { Meadow }
import ./seed { Kind, Seed }
import ./spring

// How a sleeper that sprouts next spring will fare. It only may bloom if it beats the other
// sleepers, but could still lose to a seed that falls this autumn.
pub type Verdict = will_bloom | may_bloom | will_be_crowded_out

// Takes the sleepers' prospects, and returns a verdict for each whose chance is next spring.
pub fn of_sleepers(now: Meadow, prospects: [Prospect]) -> List<Verdict?> {
  require prospects.size == now.sleeping.size
  claim result.size == prospects.size
  claim every i, seed in now.sleeping {
    is_safe = seed.food >= 9 or every plant in now.plants { not plant.blooms_in(now.year) }
    (result[i] is none) == (prospects[i] != :chance(now.year + 1)) and match result[i] {
      some(:will_bloom) => not has_a_rival(i, now.sleeping, prospects) and is_safe
      some(:may_bloom) => not has_a_rival(i, now.sleeping, prospects) and not is_safe
      some(:will_be_crowded_out) => has_a_rival(i, now.sleeping, prospects)
      none => true
    }
  }

  will_seeds_fall = not now.flowers().is_empty()
  List.filled_by(prospects.size, place => {
    if prospects[place] != :chance(now.year + 1) { return none }
    if is_outdone(place, now.sleeping, prospects) { return some(:will_be_crowded_out) }

    // A new seed loses a tie, so it would need more food.
    can_be_outfed = will_seeds_fall and now.sleeping[place].food < Kind.heavy.most_food
    some(if can_be_outfed { :may_bloom } else { :will_bloom })
  })
}

// Another sleeper has its chance in the same spring, is near enough to crowd it, and outranks it.
pub spec fn has_a_rival(place: Int, seeds: [Seed], prospects: [Prospect]) -> Bool {
  any rival in 0..seeds.size {
    rival != place
      and prospects[rival] == prospects[place]
      and seeds[rival].spot.crowds(seeds[place].spot)
      and spring.outranks(seeds, rival, place)
  }
}

pub fn is_outdone(place: Int, seeds: [Seed], prospects: [Prospect]) -> Bool {
  require prospects.size == seeds.size and 0 <= place < seeds.size
  claim result == has_a_rival(place, seeds, prospects)

  for rival, prospect in prospects {
    if prospect == prospects[place] and spring.beats(rival, place, seeds) { return true }
  }

  false
}
