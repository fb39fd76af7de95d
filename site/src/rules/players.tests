// Ways to play a whole game, for other tests to use.
import ./autumn { Aim }
import ./flight { Burst, Throw, Tilt }
import ./journal { Journal }
import ./meadow { Meadow }
import ./seed { Conditions, Kind }
import ./spot { Point }

// A careless player always throws straight uphill, and a contrary one always downhill. A careful
// one looks at what lies in the landing ring, as a person would.
pub type Player = contrary | careless | careful

pub fn Player.choose(self, meadow: Meadow) -> Aim? {
  head = try meadow.highest_flower()
  throw = match self {
    :contrary => Throw { kind: :heavy, tilt: 180, burst: 100 }
    :careless => Throw { kind: :light, tilt: 0, burst: 40 }
    :careful => try throws().max_by(throw => promise(meadow, head, throw))
  }

  Aim { head, throw }
}

pub fn Player.play(self, number: Int) -> Meadow { @play_out(number).0 }
pub fn Player.record(self, number: Int) -> Journal { @play_out(number).1 }

// Plays until the meadow arrives or dies out, or for thirty years.
fn Player.play_out(self, number: Int) -> (Meadow, Journal) {
  var meadow = Meadow(number), journal = Journal { mountain: number }
  while meadow.has_living_seed() and meadow.arrival() is none and meadow.year < 30 {
    move = @choose(meadow)
    _ = meadow.pass_year(move)
    journal.moves.push(move)
  }

  (meadow, journal)
}

// Plays on to this year's autumn, even past the summit.
pub fn Player.record_until(self, year: Int, number: Int) -> Journal {
  var (meadow, journal) = @play_out(number)
  while meadow.year < year {
    move = @choose(meadow)
    _ = meadow.pass_year(move)
    journal.moves.push(move)
  }

  journal
}

// A game in which each throw is a full one at this tilt, from the flower that's farthest that way.
pub fn wander(number: Int, tilt: Tilt, years: Int) -> Journal {
  var meadow = Meadow(number), journal = Journal { mountain: number }
  throw = Throw { kind: :light, tilt, burst: 100 }
  while meadow.has_living_seed() and meadow.year <= years {
    head = meadow.flowers().max_by(id => meadow.plants[id].spot().point().dot(throw.carry()))
    move = head.map(id => Aim { head: id, throw })
    _ = meadow.pass_year(move)
    journal.moves.push(move)
  }

  journal
}

// The game up to this year's autumn, if every throw is straight uphill from the highest flower.
pub fn uphill_until(year: Int, number: Int, kind: Kind, burst: Burst) -> Journal {
  var meadow = Meadow(number), journal = Journal { mountain: number }
  throw = Throw { kind, tilt: 0, burst }
  while meadow.year < year {
    move = meadow.highest_flower().map(head => Aim { head, throw })
    _ = meadow.pass_year(move)
    journal.moves.push(move)
  }

  journal
}

fn throws() -> List<Throw> {
  var all = List<Throw>()
  for kind in Kind.all {
    for tilt in -90..=90 by 30 {
      for burst in 25..=100 by 25 { all.push(Throw { kind, tilt, burst }) }
    }
  }

  all
}

// Scores the places in the ring where a seed could sprout next spring. Higher is much better.
fn promise(meadow: Meadow, head: Int, throw: Throw) -> Int {
  ring = throw.landing(meadow.plants[head].spot().point(), meadow.weather(meadow.year).wind)
  next = meadow.weather(meadow.year + 1)
  var score = 0
  for sample in 0..12 {
    offset = Point.toward(137.5 * F64(sample), ring.radius * (F64(sample) / 12.0).sqrt())
    spot = ring.center.plus(offset).spot()
    if Conditions(meadow.mountain, next, spot).lack(throw.kind) is none {
      score += max(spot.height() - next.heat_line() - spot.x.abs() / 8, 1).pow(2)
    }
  }

  score * if throw.kind == :light { 2 } else { 1 }
}
