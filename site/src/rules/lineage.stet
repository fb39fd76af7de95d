// Tracing flowers back to the first.
import ./meadow { Meadow }

// Returns this plant, then its parent, and so on back to the first flower.
pub fn ancestry(meadow: Meadow, id: Int) -> List<Int> {
  require 0 <= id < meadow.plants.size
  claim terminates
  claim result.first() == id and result.last() == 0
  claim every i in 0..result.size { 0 <= result[i] < meadow.plants.size }
  claim every i in 1..result.size { meadow.plants[result[i - 1]].parent() == result[i] }

  var line: List<Int> = [id], at = id
  while meadow.plants[at].parent() is some(parent) {
    invariant line.last() == at

    line.push(parent)
    at = parent
  }

  line
}

// The flowers of one year. For each plant, `heirs` counts those whose line runs through it.
pub data Family { year: Int, flowers: List<Int>, heirs: List<Int> }

// If nothing flowered in this year, the family is that of the last flowers before it.
pub fn Family.new(meadow: Meadow, asked_year: Int) -> Family {
  var year = asked_year
  while year > 1 and meadow.flowers_in(year).is_empty() { year -= 1 }
  flowers = meadow.flowers_in(year)
  Family { year, flowers, heirs: count_heirs(meadow, flowers) }
}

// A parent always comes before its children, so one pass from the youngest adds them all up.
fn count_heirs(meadow: Meadow, flowers: [Int]) -> List<Int> {
  var heirs = List.filled(meadow.plants.size, 0)
  for id in flowers { heirs[id] = 1 }
  for id, plant in reverse meadow.plants {
    if plant.parent() is some(parent) { heirs[parent] += heirs[id] }
  }

  heirs
}
