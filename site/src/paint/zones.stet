// The scorched land below the meadow, the snow above it, and the lines between them.
import browser
import ../rules/climate { coldest, summit_height, warmest }
import ../rules/mountain { half_width }
import ../rules/spot { Point, bulge }
import ./brush { Brush, Label, label_height }
import ./camera { Camera }

const below_all = -600.0
const above_all = 1400.0

// The middle of a line's label is this many pixels from it, which leaves a little gap.
const label_drop = label_height / 2.0 + 3.0

// The heat line creeps from one year's height to the next, and the frost line keeps pace.
fn frost_line_above(heat_line: F64) -> F64 { heat_line + F64(warmest - coldest) }

// This tints only what's already drawn, so it goes after the land and before the sky.
pub fn draw(brush: Brush, heat_line: F64) {
  frost_line = frost_line_above(heat_line)
  brush.pen.global_composite_operation = :source_atop
  tint(brush, "#e6a25899", contour(heat_line), below_all)
  tint(brush, "#d0763c38", ragged(heat_line - 26.0), below_all)
  tint(brush, "#b85c3a2e", ragged(heat_line - 110.0), below_all)
  brush.stroke("#b4501e", 1.2, () => brush.line(contour(heat_line)))
  brush.stroke("#ffffff", 1.2, () => brush.line(contour(frost_line)))
  brush.dash("#5b3d8f", 1.6, () => brush.line(contour(F64(summit_height))))
  brush.pen.global_composite_operation = :source_over
}

// The snow adds its light to the land's, where a veil of white would wash out the soils. That
// would light up the sky too, so it's kept inside the mountain's outline.
pub fn draw_snow(brush: Brush, heat_line: F64, outline: [Point]) {
  frost_line = frost_line_above(heat_line)
  brush.pen.save()
  brush.pen.begin_path()
  brush.line(outline)
  brush.pen.clip()
  brush.pen.global_composite_operation = :lighter
  tint(brush, "rgb(36 37 60)", contour(frost_line), above_all)
  tint(brush, "rgb(15 14 20)", ragged(frost_line + 24.0), above_all)
  tint(brush, "rgb(9 7 9)", ragged(frost_line + 110.0), above_all)
  brush.pen.restore()
}

pub fn labels(camera: Camera, heat_line: F64) -> List<Label> {
  line_labels(camera, heat_line) + [summit_label(camera, heat_line)]
}

pub fn line_labels(camera: Camera, heat_line: F64) -> List<Label> {
  (warm, cold) = (label_at(camera, heat_line, label_drop), cold_label_at(camera, heat_line))
  [
    Label { text: "↓ too warm next spring", color: "#8a3a12", center: warm, widest: 180.0 },
    Label { text: "↑ too cold next spring", color: "#2b5680", center: cold, widest: 170.0 },
  ]
}

// As the snow line passes the summit's, this steps aside.
pub fn summit_label(camera: Camera, heat_line: F64) -> Label {
  (top, cold) = (label_at(camera, F64(summit_height), 0.0), cold_label_at(camera, heat_line))
  center = if (top.y - cold.y).abs() < label_height + 1.0 {
    Point(cold.x + 120.0, top.y)
  } else {
    top
  }

  Label { text: "summit", color: "#5b3d8f", center, widest: 70.0 }
}

fn cold_label_at(camera: Camera, heat_line: F64) -> Point {
  label_at(camera, frost_line_above(heat_line), -label_drop)
}

// A label sits `drop` pixels below its line, as far left as the screen and the mountain allow.
pub fn label_at(camera: Camera, height: F64, drop: F64) -> Point {
  ridge = -half_width * (1.0 - height / 1330.0) * 0.85
  at = camera.to_screen(at_height(max(camera.to_mountain(100.0, 0.0).x, ridge), height))
  at.plus(Point(0.0, drop))
}

fn tint(brush: Brush, color: Str, edge: List<Point>, to_height: F64) {
  brush.fill(color, () => brush.line(edge + contour(to_height).reversed()))
}

fn ragged(height: F64) -> List<Point> {
  contour(height).map(at => {
    Point(at.x, at.y + 9.0 * ((at.x + height) / 37.0).sin() + 5.0 * (at.x / 13.0).sin())
  })
}

fn contour(height: F64) -> List<Point> {
  List.filled_by(241, i => at_height(half_width * (F64(i) / 120.0 - 1.0), height))
}

fn at_height(x: F64, height: F64) -> Point { Point(x, height + x * x / F64(bulge)) }
