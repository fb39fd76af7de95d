// Ways to play a whole game, for other tests to use.
import ./autumn { Aim }
import ./flight { Burst, Throw, Tilt }
import ./journal { Journal }
import ./meadow { Meadow }
import ./seed { Conditions, Kind }
import ./spot { Point }

// A careless player always throws straight uphill, and a contrary one always downhill. A careful
// one looks at what lies in the landing ring, as a person would.
pub type Player = contrary | careless | careful

pub fn Player.choose(self, meadow: Meadow) -> Aim? {
  head = try meadow.highest_flower()
  throw = match self {
    :contrary => Throw { kind: :heavy, tilt: 180, burst: 100 }
    :careless => Throw { kind: :light, tilt: 0, burst: 40 }
    :careful => try throws().max_by(throw => ring_score(meadow, head, throw))
  }

  Aim { head, throw }
}

pub fn Player.play(self, number: Int) -> Meadow {
  play_while(number, is_undecided, meadow => @choose(meadow)).0
}

// With `until_year`, it plays on to that year's autumn, even past the summit.
pub fn Player.record(self, number: Int, until_year: Int = 1) -> Journal {
  play_while(number, now => is_undecided(now) or now.year < until_year, now => @choose(now)).1
}

// A player stops when the meadow arrives or dies out, or after thirty years.
fn is_undecided(meadow: Meadow) -> Bool {
  meadow.has_living_seed() and meadow.arrival() is none and meadow.year < 30
}

// A game in which each throw is a full one at this tilt, from the flower that's farthest that way.
pub fn wander(number: Int, tilt: Tilt, years: Int) -> Journal {
  throw = Throw { kind: :light, tilt, burst: 100 }
  play_while(
    number,
    meadow => meadow.has_living_seed() and meadow.year <= years,
    meadow => {
      head = meadow.flowers().max_by(id => meadow.plants[id].spot().point().dot(throw.carry()))
      head.map(id => Aim { head: id, throw })
    },
  ).1
}

// The game up to this year's autumn, if every throw is straight uphill from the highest flower.
pub data Uphill { mountain: Int, year: Int, kind: Kind = :light, burst: Burst = 100 }

pub fn Uphill.throw(self) -> Throw { Throw { kind: @kind, tilt: 0, burst: @burst } }
pub fn Uphill.meadow(self) -> Meadow { @play().0 }
pub fn Uphill.journal(self) -> Journal { @play().1 }

fn Uphill.play(self) -> (Meadow, Journal) {
  play_while(@mountain, meadow => meadow.year < @year, meadow => from_highest(meadow, @throw()))
}

// Plays a new meadow, and records each move.
fn play_while(
  number: Int,
  goes_on: fn(Meadow) -> Bool,
  choose: fn(Meadow) -> Aim?,
) -> (Meadow, Journal) {
  var meadow = Meadow(number), journal = Journal { mountain: number }
  while goes_on(meadow) {
    move = choose(meadow)
    _ = meadow.pass_year(move)
    journal.moves.push(move)
  }

  (meadow, journal)
}

// Throws from the head that the page offers, or waits if nothing is in flower.
pub fn from_highest(meadow: Meadow, throw: Throw) -> Aim? {
  meadow.highest_flower().map(head => Aim { head, throw })
}

// A generated game. Each year's choice is a flower, by its place among that year's, and a throw.
pub type Choices = List<(u8, Throw)> where it.size <= 25

// The move that a choice stands for. It's a wait if nothing is in flower.
pub fn chosen_move(meadow: Meadow, choice: (u8, Throw)) -> Aim? {
  (place, throw) = choice
  ripe = meadow.flowers()
  ripe.get(Int(place) % max(ripe.size, 1)).map(head => Aim { head, throw })
}

fn throws() -> List<Throw> {
  var all = List<Throw>()
  for kind in Kind.all {
    for tilt in -90..=90 by 30 {
      for burst in 25..=100 by 25 { all.push(Throw { kind, tilt, burst }) }
    }
  }

  all
}

// Scores the places in the ring where a seed could sprout next spring. Higher is much better.
fn ring_score(meadow: Meadow, head: Int, throw: Throw) -> Int {
  ring = throw.landing(meadow.plants[head].spot().point(), meadow.weather(meadow.year).wind)
  next = meadow.weather(meadow.year + 1)
  var score = 0
  for sample in 0..12 {
    offset = Point.toward(137.5 * F64(sample), ring.radius * (F64(sample) / 12.0).sqrt())
    spot = ring.center.plus(offset).spot()
    if Conditions(meadow.mountain, next, spot).lack(throw.kind) is none {
      score += max(spot.height() - next.heat_line() - spot.x.abs() / 8, 1).pow(2)
    }
  }

  score * if throw.kind == :light { 2 } else { 1 }
}
