// A plant, which never changes once it has sprouted.
import ./climate { Weather, warmest }
import ./mountain { home }
import ./seed { Kind, Seed }
import ./spot { Spot }

pub const lifespan = 3

const first_hue = 335

// It flowers in each year from its first to its last. Only the first flower has no seed.
pub data Plant { seed: Seed?, first_year: Int, last_year: Int }

// It blooms for three years, unless the heat catches it first.
pub spec fn lives_its_span(plant: Plant, mountain_number: Int) -> Bool {
  years = if is_too_warm(plant.spot(), plant.first_year + 1, mountain_number) {
    1
  } else if is_too_warm(plant.spot(), plant.first_year + 2, mountain_number) {
    2
  } else {
    3
  }

  plant.last_year == plant.first_year + years - 1
}

spec fn is_too_warm(spot: Spot, year: Int, mountain_number: Int) -> Bool {
  Int.min_value() <= year <= Int.max_value()
    and Weather(mountain_number, year).temperature(spot) > 1000
}

// The weather is known ahead, so a plant's last year is too: it dies of age or of the heat.
pub fn Plant.new(seed: Seed?, year: Int, mountain_number: Int) -> Plant {
  claim result.seed == seed and result.first_year == year
  claim lives_its_span(result, mountain_number)

  spot = seed?.spot else home
  var years = 1
  while years < lifespan and Weather(mountain_number, year + years).temperature(spot) <= warmest {
    years += 1
  }

  Plant { seed, first_year: year, last_year: year + years - 1 }
}

// A plant has no spot or parent of its own to get wrong. They're its seed's.
pub fn Plant.spot(self) -> Spot { @seed?.spot else home }
pub fn Plant.parent(self) -> Int? { @seed?.parent }
pub fn Plant.hue(self) -> Int { @seed?.hue else first_hue }
pub fn Plant.kind(self) -> Kind { @seed?.kind else :light }

pub fn Plant.blooms_in(self, year: Int) -> Bool { @first_year <= year <= @last_year }

// The other claims rely on these methods, so this says what they mean.
pub proof fn a_plant_is_as_it_sprouted(seed: Seed, first_year: Int, last_year: Int, year: Int) {
  spec plant = Plant { seed, first_year, last_year }
  claim plant.spot() == seed.spot and plant.parent() == seed.parent and plant.kind() == seed.kind
  claim plant.blooms_in(year) == not (year < first_year or year > last_year)
}
