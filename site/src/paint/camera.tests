import ../rules/flight { Tilt }
import ../rules/mountain { MountainNumber }
import ../rules/players

const frame = Frame { width: 800.0, height: 600.0 }

test "uphill is up the screen" {
  camera = Camera { frame, center: Point(10.0, 100.0), scale: 2.0 }
  expect camera.to_screen(Point(20.0, 150.0)) == Point(420.0, 200.0)
  expect camera.to_mountain(420.0, 200.0) == Point(20.0, 150.0)
}

test "a close-up leaves nothing out" (places: List<(i8, u8)>, year: u8) {
  points = places.map(on_the_slope)
  camera = frame.close_up(points, Weather(1, Int(year) + 1))
  for point in points { expect is_on_screen(camera.to_screen(point)) }
}

type Side = Int where 150 <= it <= 2500

test "in any window, the map has room for every plant, and can be zoomed and dragged to each" (
  number: MountainNumber,
  tilt: Tilt,
  width: Side,
  height: Side,
) {
  set_time_limit(120s)
  spots = players.wander(number, tilt, 5).replay().meadow.sites()
  whole = Frame { width: F64(width), height: F64(height) }.whole_mountain(spots)
  middle = whole.to_screen(whole.center)
  for spot in spots {
    // A blossom reaches this far from its spot.
    for rim in [-90.0, 0.0, 90.0, 180.0].map(way => spot.plus(Point.toward(way, 20.0))) {
      pixel = whole.to_screen(rim)
      expect 0.0 < pixel.x < F64(width) and 0.0 < pixel.y < F64(height)
    }

    closest = whole.moved(middle, middle.minus(whole.to_screen(spot)), 100.0, whole)
    expect closest.scale == closest_scale and closest.center.distance(spot) < 0.001
  }
}

test "zooming keeps the point under the pointer, and stops at the whole mountain" {
  (whole, pixel, still) = (frame.whole_mountain([]), Point(450.0, 100.0), Point(0.0, 0.0))
  closer = whole.moved(pixel, still, 2.0, whole)
  expect closer.to_screen(whole.to_mountain(450.0, 100.0)).distance(pixel) < 0.001
  expect closer.scale == 2.0 * whole.scale and closer.moved(pixel, still, 0.1, whole) == whole
}

test "zooming in shows only land that was in view, and keeps the flower if that was" (
  center: (i8, u8),
  flower: (i8, u8),
) {
  (whole, still) = (frame.whole_mountain([]), Point(0.0, 0.0))
  before = Camera { frame, center: on_the_slope(center), scale: each(0.5, 1.0, 2.0) }
  point = on_the_slope(flower)
  after = before.moved(before.pivot(point), still, 2.0, whole)
  expect after.scale > before.scale
  for corner in [after.to_mountain(1.0, 1.0), after.to_mountain(799.0, 599.0)] {
    expect is_on_screen(before.to_screen(corner))
  }

  if is_on_screen(before.to_screen(point)) {
    expect after.to_screen(point).distance(before.to_screen(point)) < 0.001
  }
}

fn on_the_slope(place: (i8, u8)) -> Point { Point(5.0 * F64(place.0), 4.0 * F64(place.1)) }

fn is_on_screen(pixel: Point) -> Bool { 0.0 < pixel.x < 800.0 and 0.0 < pixel.y < 600.0 }
