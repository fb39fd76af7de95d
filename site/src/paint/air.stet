// Streaks of wind and falling snow, in front of everything else.
import browser
import math { pi }
import random
import ../rules/spot { Point }
import ./brush { Brush }
import ./camera { Frame }

pub fn draw_wind(brush: Brush, frame: Frame, wind: Point, seconds: F64) {
  brush.look_at_screen()
  velocity = Point(wind.x, -wind.y).times(20.0)

  // The same numbers come up in every frame, so a streak needs no state of its own.
  var dice = random.new(1)
  for _ in 0..22 {
    head = drifted(frame, velocity.times(seconds), edit dice)
    tail = head.minus(velocity.times(0.5))
    bend = head.blend(tail, 0.5).plus(Point(velocity.y, -velocity.x).times(0.07))
    glow = (pi * (seconds / 2.5 + dice.float())).sin().abs()
    brush.faded(0.45 * glow, () => brush.stroke("#fff", 1.3, () => brush.curve(tail, bend, head)))
  }
}

pub fn draw_snow(brush: Brush, frame: Frame, strength: F64, seconds: F64) {
  brush.look_at_screen()
  var dice = random.new(2)
  brush.faded(strength, () => {
    brush.fill("#eaf2ff70", () => brush.pen.rect(0, 0, frame.width, frame.height))
    brush.fill("#fff", () => {
      for _ in 0..220 {
        size = 1.0 + 2.4 * dice.float()
        brush.circle(drifted(frame, Point(20.0, 60.0).times(size * seconds), edit dice), size)
      }
    })
  })
}

// A random place on the screen, moved by this much and wrapped round the edges.
fn drifted(frame: Frame, offset: Point, edit dice: random.Rng) -> Point {
  at = Point(frame.width * dice.float(), frame.height * dice.float()).plus(offset)
  Point(at.x.floor_mod(frame.width), at.y.floor_mod(frame.height))
}
