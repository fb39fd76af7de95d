// Which part of the mountain is on the canvas.
import ../rules/climate { Weather }
import ../rules/mountain { half_width, peak }
import ../rules/spot { Point }
import ./area { Area }

pub const closest_scale = 3.0

// The canvas's size in CSS pixels, and the buttons and badges over it that a view has to avoid.
pub data Frame { width: F64, height: F64, covers: List<Area> = [] }

pub fn Frame.area(self) -> Area { Area { left: 0.0, top: 0.0, right: @width, bottom: @height } }

pub fn Frame.shows(self, marks: [Area]) -> Bool {
  marks.all(mark => @area().holds(mark) and not @covers.any(cover => cover.overlaps(mark)))
}

// The areas that nothing covers. Whatever the frame shows is inside one of them.
pub fn Frame.rooms(self) -> List<Area> {
  var rooms: List<Area> = [@area()]
  for cover in @covers { rooms = rooms.flat_map(room => room.without(cover)) }
  rooms
}

// The smallest rectangle of land that holds some points. It's in meters, with y upward.
pub data Bounds { left: F64, bottom: F64, right: F64, top: F64 }

pub fn Bounds.new(points: [Point], if_empty: Point = Point { x: 0.0, y: 0.0 }) -> Bounds {
  (xs, ys) = (points.map(point => point.x), points.map(point => point.y))
  Bounds {
    left: xs.min() else if_empty.x,
    bottom: ys.min() else if_empty.y,
    right: xs.max() else if_empty.x,
    top: ys.max() else if_empty.y,
  }
}

// The scale is in pixels to the meter.
pub data Camera { frame: Frame, center: Point, scale: F64 }

pub fn Camera.to_screen(self, point: Point) -> Point {
  offset = point.minus(@center).times(@scale)
  Point(@frame.width / 2.0 + offset.x, @frame.height / 2.0 - offset.y)
}

pub fn Camera.to_mountain(self, x: F64, y: F64) -> Point {
  @center.plus(Point(x - @frame.width / 2.0, @frame.height / 2.0 - y).times(1.0 / @scale))
}

pub fn Camera.area_of(self, bounds: Bounds) -> Area {
  from = @to_screen(Point(bounds.left, bounds.top))
  to = @to_screen(Point(bounds.right, bounds.bottom))
  Area { left: from.x, top: from.y, right: to.x, bottom: to.y }
}

// Moves the picture by so many pixels.
pub fn Camera.slid(self, pixels: Point) -> Camera {
  Camera { ..self, center: @center.plus(Point(-pixels.x, pixels.y).times(1.0 / @scale)) }
}

// The camera that has moved this share of the way to the other. Once it's near, it comes to rest.
pub fn Camera.blend(self, other: Camera, share: F64) -> Camera {
  is_nearly_there =
    @center.distance(other.center) < 0.3 and (@scale / other.scale).is_near(1.0, 0.001)
  if is_nearly_there { return other }
  meters_a_pixel = (1.0 - share) / @scale + share / other.scale
  Camera { ..other, center: @center.blend(other.center, share), scale: 1.0 / meters_a_pixel }
}

// Slides what's under a pixel along by `shift`, and magnifies it. The mountain can't be lost,
// and the view is never wider than `whole`.
pub fn Camera.moved(self, pixel: Point, shift: Point, factor: F64, whole: Camera) -> Camera {
  scale = min(@scale * factor, closest_scale)
  if scale <= whole.scale { return whole }
  held = @to_mountain(pixel.x - shift.x, pixel.y - shift.y)
  slipped = Camera { ..self, scale }.to_mountain(pixel.x, pixel.y)
  center = @center.plus(held.minus(slipped))
  bounded = Point(center.x.clamp(-half_width, half_width), center.y.clamp(0.0, peak))
  Camera { ..self, scale, center: bounded }
}

// The pixel to hold still in a zoom. It's this point's, or the middle if that's out of view.
pub fn Camera.pivot(self, point: Point) -> Point {
  pixel = @to_screen(point)
  is_in_view = 0.0 < pixel.x < @frame.width and 0.0 < pixel.y < @frame.height
  if is_in_view { pixel } else { @to_screen(@center) }
}

// Shows the mountain from foot to peak, with enough of its flanks to take in these points.
pub fn Frame.whole_mountain(self, points: [Point]) -> Camera {
  farthest = points.map(point => point.x.abs()).max() else 0.0
  @fit(Point(0.0, peak / 2.0), 2.0 * max(farthest + 50.0, 500.0), peak + 150.0)
}

// Shows these points and the band where seeds can sprout, with room to aim beyond it.
pub fn Frame.close_up(self, points: [Point], weather: Weather) -> Camera {
  heat_line = F64(weather.heat_line())
  bounds = Bounds(points, if_empty: Point(0.0, heat_line))
  (left, right) = (bounds.left - 50.0, bounds.right + 50.0)
  bottom = min(bounds.bottom, heat_line) - 60.0
  top = max(bounds.top + 40.0, F64(weather.frost_line()) + 170.0)
  @fit(Point((left + right) / 2.0, (bottom + top) / 2.0), max(right - left, 380.0), top - bottom)
}

fn Frame.fit(self, center: Point, across: F64, up: F64) -> Camera {
  Camera { frame: self, center, scale: min(@width / across, @height / up) }
}
