// Rectangles on the screen.
import ../rules/spot { Point }

// It's in CSS pixels from the canvas's top left corner.
pub data Area { left: F64, top: F64, right: F64, bottom: F64 }

pub fn Area.around(center: Point, width: F64, height: F64) -> Area {
  (left, top) = (center.x - width / 2.0, center.y - height / 2.0)
  Area { left, top, right: left + width, bottom: top + height }
}

pub fn Area.overlaps(self, other: Area) -> Bool {
  @left < other.right and other.left < @right and @top < other.bottom and other.top < @bottom
}
