// The whole population, and how it passes from one autumn to the next.
import ./autumn { Aim, Flight }
import ./climate { Weather, summit_height }
import ./mountain { Mountain, MountainNumber }
import ./plant { Plant, lives_its_span }
import ./seed { Conditions, Kind, Seed, meets_needs }
import ./spot { Point, Spot }
import ./spring { Fate }

pub type Refusal = died_out | not_ripe

// A meadow in autumn. It keeps every plant that ever grew, and a plant's id is its position.
pub type Meadow {
  pub readonly mountain: Mountain,
  pub readonly year: Int,
  pub readonly plants: List<Plant>,
  pub readonly sleeping: List<Seed>,
}
  claim not @plants.is_empty()
  // Every plant but the first grew from a seed, and so has exactly one parent.
  claim every id in 0..@plants.size { (@plants[id].seed is none) == (id == 0) }
  // That parent came before it, and was in flower when the seed fell.
  claim every id in 0..@plants.size {
    if @plants[id].seed is some(seed) {
      seed.parent < id and fell_from(@plants, seed) and seed.fell < @plants[id].first_year
    }
  }
  claim every seed in @sleeping { fell_from(@plants, seed) and seed.fell < @year }
  // The seeds are kept in the order that they fell, which settles a tie between seedlings.
  claim are_oldest_first(@sleeping)
  // No seed outstays its springs, or sleeps anywhere but on dry land.
  claim every seed in @sleeping { spring.has_a_spring_after(@year, seed, @mountain) }
  // Nothing ever sprouted where its needs weren't met that spring.
  claim every plant in @plants { had_its_needs_met(plant, @mountain) }
  // No two flowers are ever crowded, whichever years they sprouted in.
  claim have_elbow_room(@plants)
  // Each blooms for three years, unless the heat catches it first.
  claim every plant in @plants { lives_its_span(plant, @mountain.number) }
  // The plants are in the order that they sprouted, from the first year to this one.
  claim @plants[0].first_year == 1
  claim every plant in @plants { 1 <= plant.first_year <= @year }
  claim every later in 0..@plants.size {
    every earlier in 0..later { @plants[earlier].first_year <= @plants[later].first_year }
  }

spec fn fell_from(plants: [Plant], seed: Seed) -> Bool {
  0 <= seed.parent < plants.size and plants[seed.parent].blooms_in(seed.fell)
}

spec fn are_oldest_first(seeds: [Seed]) -> Bool {
  every later in 0..seeds.size {
    every earlier in 0..later { seeds[earlier].fell <= seeds[later].fell }
  }
}

spec fn had_its_needs_met(plant: Plant, mountain: Mountain) -> Bool {
  seed = plant.seed else return true
  weather = Weather(mountain.number, plant.first_year)
  meets_needs(Conditions(mountain, weather, seed.spot), seed.kind)
}

spec fn have_elbow_room(plants: [Plant]) -> Bool {
  every later in 0..plants.size {
    every earlier in 0..later {
      plants[earlier].last_year < plants[later].first_year
        or not plants[earlier].spot().crowds(plants[later].spot())
    }
  }
}

// The spot meets the seed's needs this spring, and no plant that's still alive then is too near.
pub spec fn is_open_to(
  kind: Kind,
  spot: Spot,
  year: Int,
  plants: [Plant],
  mountain: Mountain,
) -> Bool {
  meets_needs(Conditions(mountain, Weather(mountain.number, year), spot), kind)
    and every plant in plants { not (plant.blooms_in(year) and plant.spot().crowds(spot)) }
}

pub fn Meadow.new(number: MountainNumber) -> Meadow {
  Meadow { mountain: Mountain(number), year: 1, plants: [Plant(none, 1, number)], sleeping: [] }
}

pub fn Meadow.weather(self, year: Int) -> Weather { Weather(@mountain.number, year) }

// The ids of the plants that flower in this year.
pub fn Meadow.flowers_in(self, year: Int) -> List<Int> {
  claim every id in result { 0 <= id < @plants.size and @plants[id].blooms_in(year) }
  claim every id in 0..@plants.size {
    if @plants[id].blooms_in(year) { result.has(id) }
  }

  claim every id in 0..@plants.size {
    result.count(other => other == id) == Int(@plants[id].blooms_in(year))
  }

  claim result.size == @plants.count(plant => plant.blooms_in(year))

  var ids = List<Int>()
  for id, plant in @plants {
    if plant.blooms_in(year) { ids.push(id) }
  }

  ids
}

pub fn Meadow.flowers(self) -> List<Int> { @flowers_in(@year) }

pub fn Meadow.highest_flower(self) -> Int? { @flowers().max_by(id => @plants[id].spot().height()) }

// The one of these plants that's nearest to the point, unless that's out of reach.
pub fn Meadow.nearest(self, ids: [Int], point: Point, reach: F64) -> Int? {
  nearest = try ids.min_by(id => @plants[id].spot().point().distance(point))
  if @plants[nearest].spot().point().distance(point) <= reach { nearest } else { none }
}

// The next of these plants to the east, or with a step of -1 to the west. It wraps round.
pub fn Meadow.next_along(self, ids: [Int], from: Int, step: Int) -> Int? {
  in_line = ids.sorted_by(id => @plants[id].spot().x)
  place = try in_line.find(from)
  in_line[(place + step).floor_mod(in_line.size)]
}

// Where each plant grew, by its id.
pub fn Meadow.sites(self) -> List<Point> { @plants.map(plant => plant.spot().point()) }

// Where the flowers are, or if there are none, where the seeds sleep.
pub fn Meadow.extent(self) -> List<Point> {
  flowers = @flowers().map(id => @plants[id].spot().point())
  if flowers.is_empty() { @sleeping.map(seed => seed.spot.point()) } else { flowers }
}

// The spots of the plants that will still be there next spring.
fn Meadow.standing(self) -> List<Spot> {
  claim every plant in @plants {
    if plant.blooms_in(@year + 1) { result.has(plant.spot()) }
  }

  claim every spot in result {
    any plant in @plants { plant.blooms_in(@year + 1) and plant.spot() == spot }
  }

  @flowers_in(@year + 1).map(id => @plants[id].spot())
}

// A seed is alive in every ripe head, and wherever one sleeps in the soil.
pub fn Meadow.has_living_seed(self) -> Bool {
  claim result == (@sleeping.size > 0 or any plant in @plants { plant.blooms_in(@year) })

  not @sleeping.is_empty() or @plants.any(plant => plant.blooms_in(@year))
}

// The first year in which a flower bloomed on the summit.
pub fn Meadow.arrival(self) -> Int? {
  claim every plant in @plants {
    if plant.spot().height() >= summit_height { result is some(year) and year <= plant.first_year }
  }

  claim if result is some(year) {
    any plant in @plants {
      plant.spot().height() >= summit_height and plant.first_year == year
    }
  }

  @plants.first_where(plant => plant.spot().height() >= summit_height)?.first_year
}

// What happened between two autumns. The seeds are those that were asleep and then those that
// flew, and each has a fate.
pub data Turn { flights: List<Flight> = [], seeds: List<Seed> = [], fates: List<Fate> = [] }

// The aim has to name a ripe head, unless there's none and the meadow can only wait.
pub fn Meadow.pass_year(edit self, aim: Aim?) -> Turn {
  // The game goes on for just as long as a living seed remains.
  claim succeeds == (old @has_living_seed() and old @allows(aim))
  claim if fails { identical(self, old self) } else { @year == old @year + 1 }
  claim identical(@mountain, old @mountain)
  claim terminates

  // Every flower lets go of its seeds, and no other plant has any.
  claim if succeeds and aim is none { result.flights.is_empty() }
  claim if succeeds and aim is some(chosen) {
    every id, plant in old @plants {
      autumn.count_from(id, result.flights)
        == if plant.blooms_in(old @year) { autumn.seeds_in_head(id, chosen) } else { 0 }
    }
  }

  claim if succeeds and aim is some(chosen) {
    every flight in result.flights {
      autumn.left_its_parent(flight, old @plants, chosen) and flight.seed.fell == old @year
    }
  }

  // The past is never rewritten, and the spring's seeds are just those that slept or flew.
  claim @plants.size >= old @plants.size and @plants[..old @plants.size] == old @plants
  claim if succeeds {
    result.seeds == old @sleeping + result.flights.map(flight => flight.seed)
  }

  // A seed sprouts just when it can. If it can't, it sleeps until its springs are used up.
  claim if succeeds {
    every i, seed in result.seeds {
      (result.fates[i] is :blooms | :crowded_out)
        == is_open_to(seed.kind, seed.spot, @year, old @plants, @mountain)
    }
  }

  claim if succeeds {
    spring.seeds_last_their_springs(result.seeds, result.fates, @mountain, @year)
  }

  // Crowded seedlings compete by food, and a tie goes to the seed that was released first.
  claim if succeeds { are_oldest_first(result.seeds) }
  claim if succeeds { spring.winners_are_best_fed(result.seeds, result.fates) }
  claim if succeeds { spring.losers_had_a_rival(result.seeds, result.fates) }

  // Each winner becomes one plant, and each sleeper is kept once, in the same order.
  claim if succeeds {
    @plants[old @plants.size..].map(plant => plant.seed)
      == winners_among(result.seeds, result.fates)
  }

  claim every id in old @plants.size..@plants.size { @plants[id].first_year == @year }
  claim if succeeds { @sleeping == sleepers_among(result.seeds, result.fates) }

  if not @has_living_seed() { fail Refusal.died_out }
  if not @allows(aim) { fail Refusal.not_ripe }
  flights = match aim {
    some(chosen) => autumn.scatter(@plants, @flowers(), chosen, @mountain, @year)
    none => List<Flight>()
  }

  year = @year + 1
  seeds = @sleeping + flights.map(flight => flight.seed)
  fates = spring.decide(seeds, @standing(), @mountain, @weather(year))
  (seedlings, sleepers) = sort_out(seeds, fates, year, @mountain.number)

  // `winners_among` implies this, but the proof of each plant's parent is slow without it.
  prove every seedling in seedlings {
    any i in 0..seeds.size { fates[i] == :blooms and seedling.seed == seeds[i] }
  }

  prove every seedling in seedlings {
    every plant in @plants {
      plant.last_year < year or not plant.spot().crowds(seedling.spot())
    }
  }

  prove have_elbow_room(seedlings)
  prove have_elbow_room(@plants + seedlings)
  @plants += seedlings
  @sleeping = sleepers
  @year = year
  Turn { flights, seeds, fates }
}

pub fn Meadow.allows(self, aim: Aim?) -> Bool {
  // Any flower can be burst in any way, and with no flower the player can wait, so is never stuck.
  claim result == match aim {
    some(move) => @flowers_in(@year).has(move.head)
    none => @flowers_in(@year).is_empty()
  }

  chosen = aim else return not @plants.any(plant => plant.blooms_in(@year))
  0 <= chosen.head < @plants.size and @plants[chosen.head].blooms_in(@year)
}

spec fn winners_among(seeds: [Seed], fates: [Fate]) -> [Seed?] {
  range_list(0, seeds.size).filter(i => fates.get(i) == :blooms).map(i => seeds.get(i))
}

spec fn sleepers_among(seeds: [Seed], fates: [Fate]) -> [Seed] {
  range_list(0, seeds.size)
    .filter(i => fates.get(i) is some(:sleeps(_)))
    .filter_map(i => seeds.get(i))
}

// Returns the new plants, and the seeds that sleep on.
fn sort_out(seeds: [Seed], fates: [Fate], year: Int, number: Int) -> (List<Plant>, List<Seed>) {
  require seeds.size == fates.size
  claim result.0.map(plant => plant.seed) == winners_among(seeds, fates)
  claim result.1 == sleepers_among(seeds, fates)

  // The rest are steps toward the claims of `pass_year`, and of the meadow that it leaves.
  claim if spring.winners_are_best_fed(seeds, fates) { have_elbow_room(result.0) }
  claim if are_oldest_first(seeds) { are_oldest_first(result.1) }
  claim every plant in result.0 { lives_its_span(plant, number) }
  claim every plant in result.0 { plant.first_year == year }

  var seedlings = List<Plant>(), sleepers = List<Seed>()
  for i, seed in seeds {
    invariant every plant in seedlings {
      any j in 0..i { fates[j] == :blooms and plant.seed == seeds[j] }
    }

    invariant if spring.winners_are_best_fed(seeds, fates) { have_elbow_room(seedlings) }
    invariant sleepers == range_list(0, i)
      .filter(j => fates.get(j) is some(:sleeps(_)))
      .filter_map(j => seeds.get(j))

    if fates[i] == :blooms { seedlings.push(Plant(seed, year, number)) }
    if fates[i] is :sleeps(_) { sleepers.push(seed) }
  }

  (seedlings, sleepers)
}
