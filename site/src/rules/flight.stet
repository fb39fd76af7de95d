// How a seed flies through the wind, bounces off stones and rolls to a stop.
import json { Json }
import random
import ./mountain { Circle }
import ./seed { Kind }
import ./spot { Point }

pub const steps_a_second = 30.0

pub const most_tilt = 180
pub const least_burst = 10
pub const most_burst = 100

// A tilt is in degrees clockwise from straight uphill, and a burst is a percentage.
pub type Tilt = Int where -most_tilt <= it <= most_tilt
pub type Burst = Int where least_burst <= it <= most_burst

pub data Throw { kind: Kind, tilt: Tilt, burst: Burst }
pub Throw is Json

// Where a seed is at one step, and how many meters it's off the ground.
pub data Step { point: Point, lift: F64, has_hit_stone: Bool = false }

// How a kind of seed moves at full burst. It flies `reach` meters in still air, and the wind moves
// it by `sail` meters for each meter a second. `scatter` is a share of the reach.
type Build { reach: F64, seconds: F64, lift: F64, sail: F64, scatter: F64, rolling_steps: Int }

table build_of(kind: Kind) -> Build {
  :light => Build { reach: 170.0, seconds: 2.2, lift: 58.0, sail: 13.0, scatter: 0.4, rolling_steps: 2 }
  :heavy => Build { reach: 105.0, seconds: 1.0, lift: 24.0, sail: 2.0, scatter: 0.26, rolling_steps: 12 }
}

// The share of its speed that a seed keeps from one step to the next.
const kept_in_air = 0.97
const kept_on_ground = 0.7

const downhill_pull = Point(0.0, -0.1)

// A seed that's penned in by stones stops after this many steps. That's three times the longest
// roll that has been seen on any mountain.
const longest_roll = 90

// The throw that comes nearest to carrying this far, and this way, in still air.
pub fn Throw.carrying(kind: Kind, carry: Point) -> Throw {
  percent = 100.0 * carry.length() / build_of(kind).reach
  tilt = carry.bearing().round().to_int_clamped(-most_tilt, most_tilt)
  burst = percent.round().to_int_clamped(least_burst, most_burst)
  Throw { kind, tilt, burst }
}

// These two change a throw by a step, and stop at its limits.
pub fn Throw.tilted(self, step: Int) -> Throw {
  Throw { ..self, tilt: (@tilt + step).clamp(-most_tilt, most_tilt) }
}

pub fn Throw.strengthened(self, step: Int) -> Throw {
  Throw { ..self, burst: (@burst + step).clamp(least_burst, most_burst) }
}

// How far the throw carries in still air, and which way.
pub fn Throw.carry(self) -> Point {
  Point.toward(F64(@tilt), build_of(@kind).reach * F64(@burst) / 100.0)
}

// A gentler throw is lower and sooner over, by this factor.
fn Throw.loft(self) -> F64 { 0.25 + 0.0075 * F64(@burst) }

fn Throw.drift(self, wind: Point) -> Point { wind.times(build_of(@kind).sail * @loft()) }

// Where most of the seeds come down, if the wind is steady and no stone is in the way.
pub fn Throw.landing(self, from: Point, wind: Point) -> Circle {
  Circle { center: from.plus(@carry()).plus(@drift(wind)), radius: @scatter() }
}

fn Throw.scatter(self) -> F64 { 8.0 + @carry().length() * build_of(@kind).scatter }

// Returns one seed's path, from the head to where it stops.
pub fn Throw.fly(
  self,
  from: Point,
  wind: Point,
  stones: [Circle],
  edit dice: random.Rng,
) -> List<Step> {
  claim not result.is_empty() and identical(result[0].point, from)

  // Every seed stops, wherever the stones are.
  claim terminates

  build = build_of(@kind)
  steps_aloft = (build.seconds * @loft() * (0.8 + 0.4 * dice.float()) * steps_a_second).ceil()
  stray = Point.toward(360.0 * dice.float(), @scatter() * dice.float().sqrt())
  breeze = @drift(wind).times(1.0 / steps_aloft)

  // The speed fades as a geometric series, whose sum is the whole carry.
  first_share = (1.0 - kept_in_air) / (1.0 - kept_in_air.pow(steps_aloft))
  var body = Body { point: from, velocity: @carry().plus(stray).times(first_share).plus(breeze) }
  var path: List<Step> = [Step { point: from, lift: 0.0 }]
  for step in 1..=steps_aloft.to_int_clamped() {
    share = F64(step) / steps_aloft
    path.push(body.advance(4.0 * share * (1.0 - share) * build.lift * @loft(), stones))
    body.velocity = breeze.blend(body.velocity, kept_in_air)
  }

  path + body.roll(build.rolling_steps, stones)
}

type Body { point: Point, velocity: Point }

// Rolls until the seed has gone this many steps without touching a stone, or its time is up.
fn Body.roll(edit self, steps: Int, stones: [Circle]) -> List<Step> {
  // No roll lasts more than three seconds.
  claim result.size <= 3 * 30 and steps_a_second == 30.0

  var path = List<Step>(), steps_left = steps
  while steps_left > 0 and path.size < longest_roll {
    // The slope only pulls at first, or it could hold a seed against a stone for ever.
    if path.size < steps { @velocity = @velocity.plus(downhill_pull) }
    @velocity = @velocity.times(kept_on_ground)
    step = @advance(0.0, stones)
    steps_left = if step.has_hit_stone { steps } else { steps_left - 1 }
    path.push(step)
  }

  path
}

fn Body.advance(edit self, lift: F64, stones: [Circle]) -> Step {
  point = @point.plus(@velocity)
  @point = point

  // The extra meter keeps a seed off the stone when its spot is rounded.
  hit = stones.first_where(
    stone => lift < stone.radius and stone.center.distance(point) < stone.radius + 1.0
  )
  if hit is some(stone) { @bounce_off(stone) }
  Step { point, lift, has_hit_stone: hit is not none }
}

// Turns the seed outward. Even one that drops on top of a stone is given enough speed to slide off.
fn Body.bounce_off(edit self, stone: Circle) {
  outward = Point.toward(@point.minus(stone.center).bearing(), 1.0)
  speed = @velocity.dot(outward)
  @velocity = @velocity.plus(outward.times(max(0.8 * speed.abs(), 1.0) - speed))
}
