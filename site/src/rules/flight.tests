import ./mountain { Mountain, MountainNumber }

const origin = Point(0.0, 0.0)
const calm = Point(0.0, 0.0)

fn stops(throw: Throw, wind: Point, stones: [Circle] = [], from: Point = origin) -> List<Point> {
  var dice = random.new(1)
  List.filled_by(
    60,
    _ => (throw.fly(from, wind, stones, edit dice).last() else panic("no path")).point,
  )
}

test "in the open, seeds stop within a short roll of the landing ring" (throw: Throw) {
  wind = Point(each(-6.0, 0.0), 3.0)
  ring = throw.landing(origin, wind)
  expect stops(throw, wind).all(stop => stop.distance(ring.center) < ring.radius + 12.0)
}

test "the wind carries light seeds much farther than heavy ones" {
  wind = Point(5.0, 0.0)
  light = Throw { kind: :light, tilt: 0, burst: 100 }
  expect light.landing(origin, wind).center == Point(65.0, 170.0)
  expect Throw { ..light, kind: :heavy }.landing(origin, wind).center == Point(10.0, 105.0)
}

test "heavy seeds bounce back from a boulder that light ones clear" {
  boulder = [Circle { center: Point(0.0, 85.0), radius: 28.0 }]
  heavy = Throw { kind: :heavy, tilt: 0, burst: 100 }
  expect stops(heavy, calm).count(stop => stop.y < 60.0) == 0
  expect stops(heavy, calm, stones: boulder).count(stop => stop.y < 60.0) > 30
  expect stops(Throw { ..heavy, kind: :light }, calm, stones: boulder).count(stop => stop.y > 113.0)
    > 30
}

test "no seed comes to rest in a stone" (throw: Throw) {
  stones = boulder_field
  from = stones[0].center.plus(Point(0.0, -stones[0].radius - 2.0))
  for stop in stops(throw, Point(3.0, 2.0), stones: stones, from: from) {
    expect not stones.any(stone => stone.covers(stop.spot().point()))
  }
}

const boulder_field =
  Mountain(1).stones.filter(stone => stone.center.distance(Point(0.0, 550.0)) < 250.0)

test "from beside each stone of any mountain, a seed stops by itself, and not in a stone" (
  number: MountainNumber,
  throw: Throw,
) {
  set_time_limit(120s)
  stones = Mountain(number).stones
  var dice = random.new(number)
  for stone in stones {
    from = stone.center.plus(Point.toward(360.0 * dice.float(), stone.radius + 3.0 * dice.float()))

    // The strongest wind, with its gust, is just over 12 meters a second.
    wind = Point.toward(360.0 * dice.float(), 12.2 * dice.float())
    path = throw.fly(from, wind, stones, edit dice)
    expect path.count(step => step.lift == 0.0) < longest_roll
    expect not stones.any(other => other.covers(path[path.size - 1].point.spot().point()))
  }
}

test "a seed that's penned in by stones stops after three seconds" {
  pen = [0.0, 120.0, 240.0].map(way => Circle { center: Point.toward(way, 20.0), radius: 20.0 })
  var body = Body { point: origin, velocity: Point(1.0, 0.0) }
  expect body.roll(12, pen).size == 90
  expect stops(Throw { kind: :heavy, tilt: 0, burst: 10 }, calm, stones: pen).size == 60
}

test "pointing at the tip of a throw's arrow gives that throw" (throw: Throw) {
  expect Throw.carrying(throw.kind, throw.carry()) == throw
}
