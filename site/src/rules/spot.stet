// Places on the face of the mountain, which is seen from the front.

// The face bulges toward the viewer, so a line of equal height curves up at both sides.
pub const bulge = 5000

// Two plants can't both grow within this many meters of each other.
pub const elbow_room = 13

// A place in whole meters: x is east of the peak, and y is up the face from its foot.
pub data Spot { x: Int, y: Int }

// How many meters this is above the foot of the mountain.
pub fn Spot.height(self) -> Int { @y - @x * @x / bulge }

pub spec fn Spot.is_within_13_m(self, other: Spot) -> Bool {
  (@x - other.x) * (@x - other.x) + (@y - other.y) * (@y - other.y) < 13 * 13
}

pub fn Spot.crowds(self, other: Spot) -> Bool {
  claim result == @is_within_13_m(other)

  (across, up) = ((@x - other.x).abs(), (@y - other.y).abs())
  across * across + up * up < elbow_room * elbow_room
}

pub fn Spot.point(self) -> Point {
  claim result.x == F64(@x) and result.y == F64(@y)

  Point(F64(@x), F64(@y))
}

// A place or a velocity that needn't be in whole meters.
pub data Point { x: F64, y: F64 }

pub fn Point.new(x: F64, y: F64) -> Point { Point { x, y } }

// The step of this length toward a bearing, in degrees clockwise from straight uphill.
pub fn Point.toward(degrees: F64, length: F64) -> Point {
  Point(degrees.to_radians().sin() * length, degrees.to_radians().cos() * length)
}

pub fn Point.plus(self, other: Point) -> Point { Point(@x + other.x, @y + other.y) }
pub fn Point.minus(self, other: Point) -> Point { Point(@x - other.x, @y - other.y) }
pub fn Point.times(self, factor: F64) -> Point { Point(@x * factor, @y * factor) }
pub fn Point.dot(self, other: Point) -> F64 { @x * other.x + @y * other.y }
pub fn Point.length(self) -> F64 { @dot(self).sqrt() }
pub fn Point.distance(self, other: Point) -> F64 { @minus(other).length() }
pub fn Point.bearing(self) -> F64 { @x.atan2(@y).to_degrees() }

// The point that is this share of the way to the other.
pub fn Point.blend(self, other: Point, share: F64) -> Point {
  @plus(other.minus(self).times(share))
}

pub fn Point.spot(self) -> Spot {
  // It's the nearest whole meter, for any point within a thousand kilometers.
  claim if @x.abs() <= 1e6 { (F64(result.x) - @x).abs() <= 0.501 }
  claim if @y.abs() <= 1e6 { (F64(result.y) - @y).abs() <= 0.501 }

  Spot { x: @x.round().to_int_clamped(), y: @y.round().to_int_clamped() }
}
