// Rectangles on the screen.
import ../rules/spot { Point }

// It's in CSS pixels from the canvas's top left corner.
pub data Area { left: F64, top: F64, right: F64, bottom: F64 }

pub fn Area.around(center: Point, width: F64, height: F64) -> Area {
  (left, top) = (center.x - width / 2.0, center.y - height / 2.0)
  Area { left, top, right: left + width, bottom: top + height }
}

pub fn Area.overlaps(self, other: Area) -> Bool {
  @left < other.right and other.left < @right and @top < other.bottom and other.top < @bottom
}

pub fn Area.holds(self, other: Area) -> Bool {
  @left <= other.left and other.right <= @right and @top <= other.top and other.bottom <= @bottom
}

pub fn Area.grown(self, by: F64) -> Area {
  Area { left: @left - by, top: @top - by, right: @right + by, bottom: @bottom + by }
}

// The smallest area that holds them all.
pub fn around_all(areas: [Area]) -> Area? {
  Area {
    left: try areas.map(area => area.left).min(),
    top: try areas.map(area => area.top).min(),
    right: try areas.map(area => area.right).max(),
    bottom: try areas.map(area => area.bottom).max(),
  }
}

// The largest parts of this that are clear of the other. They overlap at the corners.
pub fn Area.without(self, other: Area) -> List<Area> {
  if not @overlaps(other) { return [self] }
  sides = [
    Area { ..self, right: other.left },
    Area { ..self, bottom: other.top },
    Area { ..self, left: other.right },
    Area { ..self, top: other.bottom },
  ]

  sides.filter(side => side.left < side.right and side.top < side.bottom)
}

// The shortest slide that brings this inside a room that's large enough.
pub fn Area.slide_into(self, room: Area) -> Point {
  Point(
    max(room.left - @left, 0.0) - max(@right - room.right, 0.0),
    max(room.top - @top, 0.0) - max(@bottom - room.bottom, 0.0),
  )
}
