// Simple shapes on a canvas. Once a brush looks through a camera, it draws in meters with y upward.
import browser
import math { tau }
import ../rules/spot { Point }
import ./area { Area }
import ./camera { Camera, Frame }

// The density is how many of the canvas's pixels there are across a CSS pixel.
pub data Brush { pen: CanvasRenderingContext2D, density: F64 = 1.0 }

// Words on a slip of paper, which is no wider than `widest` in any font.
pub data Label { text: Text, color: Text, center: Point, widest: F64 }

pub const label_height = 20.0

// The paper is this many pixels wider than its words.
const label_padding = 14.0

pub fn Label.area(self) -> Area { Area.around(@center, @widest, label_height) }

// Clears the canvas, and gives it enough pixels to fill the frame.
pub fn Brush.wipe(self, frame: Frame) {
  canvas = @pen.canvas
  pixels = Point(frame.width, frame.height).times(@density).spot()
  if canvas.width != pixels.x { canvas.width = pixels.x }
  if canvas.height != pixels.y { canvas.height = pixels.y }
  @pen.reset_transform()
  @pen.clear_rect(0, 0, pixels.x, pixels.y)
}

pub fn Brush.look_through(self, camera: Camera) {
  origin = camera.to_screen(Point(0.0, 0.0)).times(@density)
  scale = camera.scale * @density
  @pen.set_transform(scale, 0, 0, -scale, origin.x, origin.y)
  @pen.line_cap = :round
  @pen.line_join = :round
}

// Goes back to CSS pixels, with y downward.
pub fn Brush.look_at_screen(self) { @pen.set_transform(@density, 0, 0, @density, 0, 0) }

pub fn Brush.fill(self, color: Str, outline: fn()) {
  @pen.begin_path()
  outline()
  @pen.fill_style = color
  @pen.fill()
}

pub fn Brush.stroke(self, color: Str, width: F64, outline: fn()) {
  @pen.begin_path()
  outline()
  @pen.stroke_style = color
  @pen.line_width = width
  @pen.stroke()
}

pub fn Brush.dash(self, color: Str, width: F64, outline: fn()) {
  @pen.set_line_dash([2.5 * width, 3.5 * width])
  @stroke(color, width, outline)
  @pen.set_line_dash(List<F64>())
}

pub fn Brush.faded(self, opacity: F64, draw: fn()) {
  @pen.global_alpha = opacity
  draw()
  @pen.global_alpha = 1
}

pub fn Brush.disc(self, color: Str, center: Point, radius: F64) {
  @fill(color, () => @circle(center, radius))
}

// The brush has to be looking at the screen.
pub fn Brush.tag(self, label: Label) {
  center = label.center
  @pen.font = "600 12px system-ui, sans-serif"
  @pen.text_align = :center
  width = min(@pen.measure_text(label.text).width + label_padding, label.widest)
  paper = Area.around(center, width, label_height)
  @fill("#fffcf2e0", () => {
    @pen.round_rect(paper.left, paper.top, width, label_height, label_height / 2.0)
  })

  @pen.fill_style = label.color
  @pen.fill_text(label.text, center.x, center.y + 4.0, max_width: label.widest - label_padding)
}

// The rest add to the outline that `fill`, `stroke` or `dash` is about to paint.

pub fn Brush.circle(self, center: Point, radius: F64) {
  @pen.move_to(center.x + radius, center.y)
  @pen.arc(center.x, center.y, radius, 0, tau)
}

pub fn Brush.line(self, points: [Point]) {
  for i, point in points {
    if i == 0 { @pen.move_to(point.x, point.y) } else { @pen.line_to(point.x, point.y) }
  }
}

pub fn Brush.curve(self, from: Point, bend: Point, to: Point) {
  @pen.move_to(from.x, from.y)
  @pen.quadratic_curve_to(bend.x, bend.y, to.x, to.y)
}
