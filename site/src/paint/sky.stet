// What lies behind the mountain. It's slid under what's already drawn, so the nearest goes first.
import browser
import random
import ../rules/mountain { Mountain, valley_floor }
import ../rules/spot { Point }
import ./brush { Brush }
import ./camera { Camera }

const sun = Point(-370.0, 1090.0)

pub fn draw_behind(brush: Brush, camera: Camera) {
  (from, to) =
    (camera.to_mountain(0.0, camera.frame.height), camera.to_mountain(camera.frame.width, 0.0))
  pen = brush.pen
  pen.global_composite_operation = :destination_over
  brush.fill("#35463f", () => pen.rect(from.x, valley_floor + 1.0, to.x - from.x, -5000))
  for (height, color) in [(330.0, "#5f8093"), (540.0, "#87a1b8"), (730.0, "#adbbd0")] {
    brush.fill(color, () => brush.line(far_range(from, to, height)))
  }

  brush.disc("#fffaf0", sun, 34.0)
  for radius in [50.0, 76.0, 116.0] { brush.disc("#fff3d630", sun, radius) }
  air = pen.create_linear_gradient(0, 600, 0, 1400)
  air.add_color_stop(0, "#fbe3c3")
  air.add_color_stop(0.45, "#b5d0de")
  air.add_color_stop(1, "#6b9fca")
  pen.fill_style = air
  pen.fill_rect(from.x, from.y, to.x - from.x, to.y - from.y)
  pen.global_composite_operation = :source_over
}

// On the final map it's night, and the sun stands in for the moon.
pub fn draw_stars(brush: Brush, camera: Camera, mountain: Mountain) {
  brush.look_through(camera)
  brush.disc("#f3eedb", sun, 34.0)
  var dice = random.new(mountain.number)
  for _ in 0..260 {
    star = Point(3000.0 * dice.float() - 1500.0, 930.0 + 600.0 * dice.float())
    if star.y > mountain.skyline(star.x) + 12.0 {
      brush.disc("#fffbe8c0", star, 0.7 + 1.4 * dice.float())
    }
  }
}

fn far_range(from: Point, to: Point, height: F64) -> List<Point> {
  var points: List<Point> = [Point(to.x, from.y), from]
  for step in from.spot().x / 40 - 1..=to.spot().x / 40 + 1 {
    phase = F64(step) + height
    crags = 130.0 * (1.0 - (phase / 3.1).sin().abs())
      + 50.0 * (phase / 5.3).sin()
      + 12.0 * (phase * 2.1).sin()
    points.push(Point(40.0 * F64(step), height + crags))
  }

  points
}
