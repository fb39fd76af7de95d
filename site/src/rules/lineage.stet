// Tracing flowers back to the first.
import ./meadow { Meadow }
import ./plant { Plant }

part proofs/lineage

// Whether this plant is the flower itself, or its parent, or its parent's parent, and so on.
pub spec fn runs_through(plants: [Plant], flower: Int, id: Int) -> Bool {
  decreases max(flower, 0)

  if flower == id { return true }
  parent = plants.get(flower)?.parent() else return false
  0 <= parent < flower and runs_through(plants, parent, id)
}

// Returns this plant, then its parent, and so on back to the first flower.
pub fn ancestry(meadow: Meadow, id: Int) -> List<Int> {
  require 0 <= id < meadow.plants.size
  claim terminates
  claim result.first() == id and result.last() == 0
  claim every i in 0..result.size { 0 <= result[i] < meadow.plants.size }
  claim every i in 1..result.size { meadow.plants[result[i - 1]].parent() == result[i] }

  var line: List<Int> = [id], at = id
  while meadow.plants[at].parent() is some(parent) {
    invariant line.last() == at

    line.push(parent)
    at = parent
  }

  line
}

// The flowers of one year. For each plant, `heirs` counts those whose line runs through it.
pub data Family { year: Int, flowers: List<Int>, heirs: List<Int> }

// If nothing flowered in this year, the family is that of the last flowers before it.
pub fn Family.new(meadow: Meadow, asked_year: Int) -> Family {
  claim terminates

  // It has every flower of its year once, and no later year up to the one asked for had any.
  claim result.flowers == meadow.flowers_in(result.year)
  claim result.year <= asked_year
  claim every year in result.year + 1..=asked_year {
    every plant in meadow.plants { not plant.blooms_in(year) }
  }

  claim if asked_year >= 1 { not result.flowers.is_empty() }
  claim counts_the_heirs(result.heirs, meadow.plants, result.flowers)

  // The map joins each plant that has heirs to its parent, so no flower is left hanging.
  claim has_no_loose_end(result.heirs, meadow.plants, result.flowers) by {
    counting_leaves_no_loose_end(result.heirs, meadow, result.flowers)
  }

  var year = asked_year
  while year > 1 and meadow.flowers_in(year).is_empty() { year -= 1 }
  flowers = meadow.flowers_in(year)
  Family { year, flowers, heirs: count_heirs(meadow, flowers) }
}

pub spec fn counts_the_heirs(heirs: [Int], plants: [Plant], flowers: [Int]) -> Bool {
  heirs.size == plants.size and every id in 0..plants.size {
    heirs[id] == flowers.count(flower => runs_through(plants, flower, id))
  }
}

pub spec fn has_no_loose_end(heirs: [Int], plants: [Plant], flowers: [Int]) -> Bool {
  heirs.size == plants.size and every id in 0..plants.size {
    (if flowers.has(id) { heirs[id] > 0 })
      and if heirs[id] > 0 and plants[id].parent() is some(parent) {
        (heirs.get(parent) else 0) > 0
      }
  }
}

// A parent always comes before its children, so one pass from the youngest adds them all up.
fn count_heirs(meadow: Meadow, flowers: [Int]) -> List<Int> {
  claim counts_the_heirs(result, meadow.plants, flowers)

  plants = meadow.plants
  var heirs = List.filled(plants.size, 0)
  for at, flower in flowers {
    invariant every id in 0..plants.size { heirs[id] == flowers[..at].count(other => other == id) }

    heirs[flower] += 1
  }

  prove every id in 0..plants.size { heirs[id] == counted(plants, flowers, id, plants.size) } by {
    count_same(flowers, other => other == id, flower => is_counted(plants, flower, id, plants.size))
  }

  for child, plant in reverse plants {
    invariant every id in 0..plants.size { heirs[id] == counted(plants, flowers, id, child) }

    if plant.parent() is some(parent) { heirs[parent] += heirs[child] }
    prove every id in 0..plants.size { heirs[id] == counted(plants, flowers, id, child) } by {
      all_are_handed_on(plants, flowers, id, child)
    }
  }

  prove every id in 0..plants.size {
    heirs[id] == flowers.count(flower => runs_through(plants, flower, id))
  } by {
    prove every flower in flowers {
      is_counted(plants, flower, id, 0) == runs_through(plants, flower, id)
    } by {
      a_whole_pass_misses_none(plants, flower, id)
    }
  }

  heirs
}
