// The trees, the stones and the tarn. Each covers the same circle that the rules give it.
import browser
import random
import ../rules/mountain { Circle, Mountain, half_shade_reach }
import ../rules/spot { Point }
import ./brush { Brush }
import ./colors

// Draws what stands up out of the ground, and so is neither scorched nor under the snow.
pub fn draw(brush: Brush, mountain: Mountain) {
  var dice = random.new(mountain.number)
  for stone in mountain.stones { draw_stone(brush, stone, edit dice) }
  for tree in mountain.trees.sorted_by(tree => -tree.center.y) { draw_tree(brush, tree, edit dice) }
}

pub fn paint_shade(brush: Brush, trees: [Circle]) {
  for (color, reach) in [
    (colors.half_shade_tint, half_shade_reach),
    (colors.deep_shade_tint, 1.0),
  ] {
    brush.fill(color, () => {
      for tree in trees { brush.circle(tree.center, tree.radius * reach) }
    })
  }
}

pub fn paint_tarn(brush: Brush, pools: [Circle]) {
  depths = [("#c4e6e6", 0.0), ("#63b1c9", 2.0), (colors.water, 9.0), ("#3d88ae", 19.0)]
  for (color, inset) in depths {
    brush.fill(color, () => {
      for pool in pools { brush.circle(pool.center, pool.radius - inset) }
    })
  }

  brush.stroke("#ffffff70", 0.9, () => {
    for i, pool in pools {
      glint = pool.center.plus(Point(0.0, 0.6 * pool.radius * (2.4 * F64(i)).sin()))
      brush.line([glint, glint.plus(Point(9.0, 0.0))])
    }
  })
}

fn draw_stone(brush: Brush, stone: Circle, edit dice: random.Rng) {
  rim = List.filled_by(8, i => {
    stone.center.plus(Point.toward(45.0 * F64(i) + 26.0 * dice.float(), 1.04 * stone.radius))
  })

  crown = stone.center.plus(Point(-0.3, 0.6).times(stone.radius))
  cap = rim.map(corner => corner.blend(crown, 0.45))
  brush.fill("#1d2a3340", () => brush.line(rim.map(corner => corner.plus(Point(1.8, -1.8)))))
  brush.fill("#868b93", () => brush.line(rim))
  brush.fill("#636974", () => brush.line([rim[1], rim[2], rim[3], rim[4], cap[4], cap[1]]))
  brush.fill("#c3c4c2", () => brush.line(cap))
}

// A fir has three tiers, and is lit from the left.
fn draw_tree(brush: Brush, tree: Circle, edit dice: random.Rng) {
  (size, hue) = (tree.radius, dice.between(135, 168))
  brush.stroke("#4a3627", 0.2 * size, () => {
    brush.line([tree.center, tree.center.minus(Point(0.0, 0.6 * size))])
  })

  for tier in 0..3 {
    base = tree.center.plus(Point(0.0, size * (0.6 * F64(tier) - 0.42)))
    tip = base.plus(Point(0.0, 1.25 * size))
    for (side, lightness) in [(-1.0, 31), (1.0, 20)] {
      bough = base.plus(Point(side * (0.82 - 0.18 * F64(tier)), 0.12).times(size))
      brush.fill("hsl({hue} 38% {lightness + 3 * tier}%)", () => brush.line([base, bough, tip]))
    }
  }
}
