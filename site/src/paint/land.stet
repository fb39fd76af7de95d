// The mountain itself. It never changes, so it's painted on a canvas that's then copied to each
// frame.
import browser
import random
import ../rules/mountain { Mountain, deep_soil, half_width, peak, thin_soil, valley_floor }
import ../rules/spot { Point }
import ./brush { Brush }
import ./camera { Camera, Frame }
import ./colors
import ./scenery

const pixels_a_meter = 2.4
const top = peak + 10.0
const span = Point(2.0 * half_width, top - valley_floor)

// The soil is sampled this many meters apart.
const cell = 6

pub fn paint(picture: HTMLCanvasElement, mountain: Mountain) {
  size = span.times(pixels_a_meter).spot()
  picture.width = size.x
  picture.height = size.y
  brush = Brush { pen: picture.get_context("2d") else return }
  frame = Frame { width: F64(size.x), height: F64(size.y) }
  brush.look_through(Camera {
    frame,
    center: Point(0.0, top - span.y / 2.0),
    scale: pixels_a_meter,
  })

  var dice = random.new(mountain.number)

  brush.fill(colors.rock, () => brush.line(outline(mountain)))
  brush.pen.global_composite_operation = :source_atop
  paint_soil(brush, mountain)
  paint_texture(brush, mountain, edit dice)
  paint_flanks(brush, mountain)
  scenery.paint_shade(brush, mountain.trees)
  scenery.paint_tarn(brush, mountain.tarn)
}

pub fn draw(brush: Brush, camera: Camera, picture: HTMLCanvasElement) {
  corner = camera.to_screen(Point(-half_width, top))
  brush.look_at_screen()
  brush.pen.draw_image(picture, corner.x, corner.y, span.x * camera.scale, span.y * camera.scale)
}

pub fn outline(mountain: Mountain) -> List<Point> {
  ridge = List.filled_by(471, i => {
    x = F64(i) * span.x / 470.0 - half_width
    Point(x, mountain.skyline(x))
  })

  ridge + [Point(half_width, -200.0), Point(-half_width, -200.0)]
}

type Sample { point: Point, richness: F64 }

fn paint_soil(brush: Brush, mountain: Mountain) {
  rows = List.filled_by(span.spot().y / cell + 2, row => {
    List.filled_by(span.spot().x / cell + 2, column => {
      point = Point(F64(column * cell) - half_width, F64(row * cell) + valley_floor)
      Sample { point, richness: mountain.richness(point) }
    })
  })

  // The last two greens are both deep soil, and only give the pastures some shape.
  layers = [
    (thin_soil, colors.thin_soil),
    (deep_soil, colors.deep_soil),
    (0.7, "#6ba24d"),
    (0.92, "#629b49"),
  ]
  for (least, color) in layers {
    brush.fill(color, () => {
      for row in 1..rows.size { outline_strip(brush, rows[row - 1], rows[row], least) }
    })
  }
}

// Outlines the soil between two rows of samples that is at least so rich, by marching squares.
// Whole cells are joined into runs, which keeps the outline short.
fn outline_strip(brush: Brush, low: [Sample], high: [Sample], least: F64) {
  var run_start = 0
  for i in 1..low.size {
    corners = [low[i - 1], low[i], high[i], high[i - 1]]
    if i < low.size - 1 and corners.all(corner => corner.richness >= least) { continue }
    if run_start < i - 1 {
      brush.line([low[run_start].point, low[i - 1].point, high[i - 1].point, high[run_start].point])
    }

    brush.line(rich_part(corners, least))
    run_start = i
  }
}

fn rich_part(corners: [Sample], least: F64) -> List<Point> {
  var points = List<Point>()
  for i, from in corners {
    to = corners[(i + 1) % corners.size]
    if from.richness >= least { points.push(from.point) }
    if (from.richness >= least) != (to.richness >= least) {
      points.push(
        from.point.blend(to.point, (least - from.richness) / (to.richness - from.richness))
      )
    }
  }

  points
}

// Scatters grass over the soil, and pebbles over the scree.
fn paint_texture(brush: Brush, mountain: Mountain, edit dice: random.Rng) {
  for _ in 0..15_000 {
    at = Point(span.x * dice.float() - half_width, span.y * dice.float() + valley_floor)
    (size, is_pale) = (0.6 + dice.float(), dice.chance(0.5))
    match mountain.ground(at.spot()) {
      :deep_soil =>
        paint_tuft(brush, if is_pale { "#a3cc7099" } else { "#47803a88" }, at, 2.8 * size)
      :thin_soil =>
        paint_tuft(brush, if is_pale { "#d3cf9a99" } else { "#8b905877" }, at, 1.5 * size)
      :scree => brush.disc(if is_pale { "#bfbcb5" } else { "#82807d" }, at, 1.3 * size)
      else => {}
    }
  }
}

fn paint_tuft(brush: Brush, color: Str, root: Point, height: F64) {
  brush.stroke(color, 0.7, () => {
    for lean in [-32.0, 4.0, 36.0] { brush.line([root, root.plus(Point.toward(lean, height))]) }
  })
}

// Darkens the land toward the skyline, so that the mountain looks round.
fn paint_flanks(brush: Brush, mountain: Mountain) {
  ridge = outline(mountain)
  for width in [4.0, 16.0, 44.0, 90.0, 150.0] {
    brush.stroke("#24384f16", width, () => brush.line(ridge))
  }
}
