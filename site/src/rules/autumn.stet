// In autumn one head bursts where it's aimed, and each of the others drops seeds beside itself.
import json { Json }
import random
import ./climate { Weather }
import ./flight { Step, Throw }
import ./mountain { Circle, Mountain }
import ./plant { Plant }
import ./seed { Seed }
import ./spot { Point }

// The wind on the day can differ from the steady wind that the page shows by this share of it.
const gustiness = 0.35

const seeds_dropped = 2

// A flower's color is within this many degrees of its parent's.
const hue_drift = 24

// The head is the id of the plant to burst.
pub data Aim { head: Int, throw: Throw }
pub Aim is Json

pub type Flight { pub readonly seed: Seed, pub readonly path: List<Step> }
  // A seed lies where its path ends.
  claim not @path.is_empty() and @seed.spot == @path[@path.size - 1].point.spot()
  // A heavy seed always has more food than a light one.
  claim if @seed.kind == :light { 1 <= @seed.food <= 4 } else { 6 <= @seed.food <= 9 }

// The aimed head lets go of 24 light seeds or 6 heavy ones, and any other head of two.
pub spec fn seeds_in_head(id: Int, aim: Aim) -> Int {
  if id != aim.head { 2 } else if aim.throw.kind == :light { 24 } else { 6 }
}

pub spec fn count_from(parent: Int, flights: [Flight]) -> Int {
  flights.count(flight => flight.seed.parent == parent)
}

// A seed sets out from its parent. It's of the kind that was chosen if that head was aimed, and
// otherwise of its parent's kind.
pub spec fn left_its_parent(flight: Flight, plants: [Plant], aim: Aim) -> Bool {
  parent = plants.get(flight.seed.parent) else return false
  kind = if flight.seed.parent == aim.head { aim.throw.kind } else { parent.kind() }
  identical(flight.path[0].point, parent.spot().point()) and flight.seed.kind == kind
}

// Returns the flight of each seed that the `ripe` plants let go.
pub fn scatter(
  plants: [Plant],
  ripe: [Int],
  aim: Aim,
  mountain: Mountain,
  year: Int,
) -> List<Flight> {
  claim every flight in result { ripe.has(flight.seed.parent) and flight.seed.fell == year }
  claim every flight in result { left_its_parent(flight, plants, aim) }
  claim every id in 0..plants.size {
    count_from(id, result) == ripe.count(head => head == id) * seeds_in_head(id, aim)
  }

  var dice = random.stream(mountain.number, 2 * year + 1)
  steady_wind = Weather(mountain.number, year).wind
  gust = Point.toward(360.0 * dice.float(), gustiness * steady_wind.length() * dice.float())
  day = Day { year, wind: steady_wind.plus(gust), stones: mountain.stones }
  var flights = List<Flight>()
  for id in ripe {
    drop = Throw { kind: plants[id].kind(), tilt: dice.between(-180, 180), burst: 14 }
    (throw, count) = if id == aim.head {
      (aim.throw, aim.throw.kind.count)
    } else {
      (drop, seeds_dropped)
    }

    spec before = flights
    for released in 0..count {
      invariant every other in 0..plants.size {
        count_from(other, flights)
          == count_from(other, before) + if other == id { released } else { 0 }
      }

      flights.push(day.release(id, plants[id], throw, edit dice))
    }
  }

  flights
}

type Day { year: Int, wind: Point, stones: [Circle] }

fn Day.release(self, id: Int, parent: Plant, throw: Throw, edit dice: random.Rng) -> Flight {
  claim result.seed.parent == id and result.seed.fell == @year and result.seed.kind == throw.kind
  claim identical(result.path[0].point, parent.spot().point())

  path = throw.fly(parent.spot().point(), @wind, @stones, edit dice)
  seed = Seed {
    parent: id,
    kind: throw.kind,
    food: dice.between(throw.kind.least_food, throw.kind.most_food),
    hue: (parent.hue() + dice.between(-hue_drift, hue_drift)).floor_mod(360),
    fell: @year,
    spot: path[path.size - 1].point.spot(),
  }

  Flight { seed, path }
}
