// The three looks of a sleeping seed, which differ in shape as well as in color.
import browser
import ../rules/forecast { Prospect }
import ../rules/seed { Kind, Seed }
import ../rules/spot { Point }
import ./brush { Brush }
import ./flowers

// They're drawn in this order, so that no seed is hidden by one with a worse prospect.
pub type Look = cross | halo | sprout

pub fn Look.new(prospect: Prospect, this_year: Int) -> Look {
  year = prospect.year() else return :cross
  if year == this_year + 1 { :sprout } else { :halo }
}

// How many times life size a sleeper has to be, for its shape to be made out at this scale.
pub fn size_at(scale: F64) -> F64 { max(1.0, 1.3 / scale) }

pub fn draw_all(brush: Brush, seeds: [Seed], looks: [Look], size: F64) {
  for layer in Look.all {
    for i, seed in seeds {
      if looks[i] == layer { layer.draw(brush, seed.kind, seed.spot.point(), size) }
    }
  }
}

pub fn Look.draw(self, brush: Brush, kind: Kind, at: Point, size: F64) {
  radius = flowers.seed_radius(kind) * size
  match self {
    // The pale edge lets it be seen in a tree's shade.
    :cross => {
      ends = [45.0, 225.0, 135.0, 315.0].map(way => at.plus(Point.toward(way, radius)))
      for (color, width) in [("#ffffff48", 1.8), ("#3a302890", 0.8)] {
        brush.stroke(color, width * size, () => brush.line([
          ends[0],
          ends[1],
          at,
          ends[2],
          ends[3],
        ]))
      }
    }
    :halo => {
      brush.disc("#2b5680", at, radius + 2.0 * size)
      brush.disc("#fff", at, radius + 1.1 * size)
    }
    :sprout => {
      fork = at.plus(Point(0.0, radius + 1.2 * size))
      tips = [-50.0, 50.0].map(lean => fork.plus(Point.toward(lean, 3.2 * size)))
      for (color, width) in [("#1d4423", 2.6), ("#d9fb7c", 1.4)] {
        brush.stroke(color, width * size, () => brush.line([tips[0], fork, at, fork, tips[1]]))
      }
    }
  }

  if self != :cross { flowers.draw_seed(brush, kind, at, size: size) }
}

// The ring round the chosen seed, in meters at life size.
const ring_radius = 10.0
const ring_width = 3.0

// How many pixels that ring reaches, which is farther than any look does.
pub fn ring_reach(scale: F64) -> F64 { (ring_radius + ring_width / 2.0) * size_at(scale) * scale }

// Circles the seed that's being read.
pub fn draw_chosen(brush: Brush, at: Point, size: F64) {
  for (color, width) in [("#fff", ring_width), ("#a8325e", 1.6)] {
    brush.stroke(color, width * size, () => brush.circle(at, ring_radius * size))
  }
}
