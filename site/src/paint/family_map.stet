// The map: every surviving flower, joined through its forebears to the first.
import browser
import ../rules/lineage { Family }
import ../rules/meadow { Meadow }
import ../rules/mountain { home }
import ../rules/plant { Plant }
import ../rules/spot { Point }
import ./brush { Brush, Label, label_height }
import ./camera { Camera }
import ./flowers { petal_color }

// The largest marks are the discs under the first flower and the traced one. This is in units.
const largest_radius = 11.5

// Dims the mountain, so that the lines stand out.
pub fn draw_dusk(brush: Brush, camera: Camera, darkness: F64) {
  brush.look_at_screen()
  brush.fill("rgb(14 18 52 / {darkness})", () => {
    brush.pen.rect(0, 0, camera.frame.width, camera.frame.height)
  })
}

pub fn draw(brush: Brush, camera: Camera, meadow: Meadow, family: Family, traced: [Int]) {
  unit = unit_at(camera.scale)
  plants = meadow.plants
  brush.look_through(camera)
  draw_dead_ends(brush, plants, family, unit)
  draw_living_lines(brush, plants, family, unit)
  brush.stroke("#fff", 2.0 * unit, () => {
    for id in traced { outline_hop(brush, plants, id) }
  })

  for id in traced { brush.disc("#fff", plants[id].spot().point(), 3.6 * unit) }
  for id in family.flowers {
    flowers.draw_blossom(brush, plants[id].spot().point(), plants[id].hue(), 6.0 * unit)
  }

  for id in [0, traced[0]] {
    brush.disc("#fff", plants[id].spot().point(), largest_radius * unit)
    flowers.draw_blossom(brush, plants[id].spot().point(), plants[id].hue(), 9.0 * unit)
  }

  brush.look_at_screen()
  brush.tag(label(camera))
}

// The marks grow more slowly than the land does, so zooming in pulls them apart.
fn unit_at(scale: F64) -> F64 { 1.2 / scale.sqrt() }

// How many pixels the largest blossom reaches from its spot.
pub fn blossom_reach(scale: F64) -> F64 { largest_radius * unit_at(scale) * scale }

pub fn label(camera: Camera) -> Label {
  drop = label_height / 2.0 + 6.0 + blossom_reach(camera.scale)
  below = camera.to_screen(home.point()).plus(Point(0.0, drop))
  Label { text: "the first flower", color: "#4a1730", center: below, widest: 120.0 }
}

// These are the plants that left no heirs.
fn draw_dead_ends(brush: Brush, plants: [Plant], family: Family, unit: F64) {
  brush.faded(0.42, () => {
    for id, plant in plants {
      if family.heirs[id] > 0 or plant.first_year > family.year { continue }
      brush.stroke(petal_color(plant.hue()), 0.5 * unit, () => outline_hop(brush, plants, id))
      brush.disc(petal_color(plant.hue()), plant.spot().point(), 2.0 * unit)
    }
  })
}

// A line is thicker the more flowers descend through it, as a trunk is.
fn draw_living_lines(brush: Brush, plants: [Plant], family: Family, unit: F64) {
  for id, plant in plants {
    if family.heirs[id] == 0 { continue }
    width = unit * (0.8 + 5.0 * (F64(family.heirs[id]) / F64(family.flowers.size)).sqrt())
    color = petal_color(plant.hue())
    brush.faded(
      0.16,
      () => brush.stroke(color, width + 6.0 * unit, () => outline_hop(brush, plants, id)),
    )
    brush.stroke(color, width, () => outline_hop(brush, plants, id))
    brush.disc(color, plant.spot().point(), 0.5 * width + 2.0 * unit)
  }
}

fn outline_hop(brush: Brush, plants: [Plant], id: Int) {
  parent = plants[id].parent() else return
  (from, to) = (plants[parent].spot().point(), plants[id].spot().point())
  brush.curve(from, Point(from.blend(to, 0.15).x, from.blend(to, 0.6).y), to)
}
