// The arrow that shows a throw, and the ring where its seeds should come down.
import browser
import ../rules/flight { Throw }
import ../rules/spot { Point }
import ./brush { Brush }
import ./flowers { stem }

const ink = "#4a1730"

pub fn draw(brush: Brush, root: Point, throw: Throw, wind: Point) {
  ring = throw.landing(root, wind)
  tip = root.plus(throw.carry())
  brush.disc("#fff6c93d", ring.center, ring.radius)
  brush.stroke("#ffffffb0", 3.0, () => brush.circle(ring.center, ring.radius))
  brush.dash(ink, 1.2, () => {
    brush.circle(ring.center, ring.radius)
    brush.line([tip, ring.center])
  })

  brush.stroke("#fff", 4.4, () => outline_arrow(brush, root, tip))
  brush.stroke(ink, 2.0, () => outline_arrow(brush, root, tip))
  draw_ripe_head(brush, root, throw)
}

// Marks the spot that the outlook tells of.
pub fn draw_middle(brush: Brush, root: Point, throw: Throw, wind: Point) {
  middle = throw.landing(root, wind).center
  brush.disc("#fff", middle, 3.8)
  brush.disc(ink, middle, 2.6)
}

fn outline_arrow(brush: Brush, from: Point, tip: Point) {
  back = from.minus(tip).bearing()
  brush.line([from.minus(Point.toward(back, min(1.7 * stem, from.distance(tip)))), tip])
  brush.line([
    tip.plus(Point.toward(back - 30.0, 8.0)),
    tip,
    tip.plus(Point.toward(back + 30.0, 8.0)),
  ])
}

// The chosen head leans the way that it's tilted, and shows each seed that it holds.
fn draw_ripe_head(brush: Brush, root: Point, throw: Throw) {
  head = root.plus(Point.toward(F64(throw.tilt), 1.7 * stem))
  count = throw.kind.count
  (radius, size) = if throw.kind == :light { (10.0, 1.2) } else { (5.6, 2.9) }
  seeds = List.filled_by(count, i => head.plus(Point.toward(F64(360 * i / count), radius)))
  brush.stroke("#27562e", 1.8, () => brush.line([root, head]))
  brush.disc("#3b5c3ad0", head, 12.0)
  brush.disc("#ffffff50", head, 13.5)
  brush.stroke("#fffdf5", 0.5, () => {
    for seed in seeds { brush.line([head, seed]) }
  })

  for seed in seeds {
    brush.disc(if throw.kind == :light { "#fffdf5" } else { "#f2b63c" }, seed, size)
  }

  brush.disc("#c98a2b", head, 2.4)
}
