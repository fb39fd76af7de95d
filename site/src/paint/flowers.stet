// Flowers, and seeds on the ground.
import browser
import ../rules/plant { Plant }
import ../rules/seed { Kind }
import ../rules/spot { Point }
import ./brush { Brush }

// How many meters above its root a flower's head is drawn.
pub const stem = 10.0

pub fn petal_color(hue: Int) -> Text { "hsl({hue} 88% 70%)" }

// The size runs from 0 for nothing to 1 for full grown, and `seconds` makes it sway.
pub fn draw_plant(brush: Brush, plant: Plant, size: F64, seconds: F64) {
  if size <= 0.0 { return }
  root = plant.spot().point()
  sway = 9.0 * (1.7 * seconds + root.x / 23.0 + root.y / 31.0).sin()
  head = root.plus(Point.toward(sway, stem * size))
  buds = [-58.0, 52.0].map(lean => root.plus(Point.toward(lean + sway, 0.72 * stem * size)))
  brush.stroke("#27562e", 1.1 * size, () => {
    for tip in buds + [head] {
      brush.curve(root, Point(root.x, (root.y + tip.y) / 2.0), tip)
    }
  })

  for bud in buds { draw_blossom(brush, bud, plant.hue(), 2.7 * size) }
  draw_blossom(brush, head, plant.hue(), 5.8 * size)
}

pub fn draw_blossom(brush: Brush, center: Point, hue: Int, radius: F64) {
  for (color, plumpness) in [("hsl({hue} 55% 32%)", 0.47), (petal_color(hue), 0.38)] {
    brush.fill(color, () => {
      for petal in 0..5 {
        brush.circle(
          center.plus(Point.toward(F64(72 * petal + 7 * hue), 0.6 * radius)),
          plumpness * radius,
        )
      }
    })
  }

  brush.disc("#fff3b8", center, 0.3 * radius)
}

pub fn seed_radius(kind: Kind) -> F64 {
  if kind == :light { 1.9 } else { 2.9 }
}

pub fn draw_seed(brush: Brush, kind: Kind, at: Point, size: F64 = 1.0) {
  brush.disc("#4d2c12", at, seed_radius(kind) * size)
  brush.disc("#f2b63c", at, (seed_radius(kind) - 0.6) * size)
}
