// What's painted on the canvas.
import test_tabs { css, wait }
import ./paint/zones
import ./playing { close_up, color_at, is_near, open_game, open_saved, whole_map }
import ./rules/journal { Journal }
import ./rules/meadow { Meadow }
import ./rules/mountain { Ground, Mountain }
import ./rules/players { Player }
import ./rules/spot { Point }

with test_tabs

// Finds a place in this band with the same sunny ground all round it, and no tree in front.
fn patch_of(ground: Ground, slope: Mountain, lowest: Int) -> Point? {
  for y in lowest + 30..lowest + 190 by 10 {
    for x in -150..150 by 10 {
      middle = Point(F64(x), F64(y))
      around = List.filled_by(8, i => middle.plus(Point.toward(45.0 * F64(i), 6.0)).spot())
      is_open = not slope.trees.any(tree => tree.covers(middle, scale: 2.4))
      if is_open and around.all(near => slope.ground(near) == ground) { return middle }
    }
  }

  none
}

test "the land is painted as the rules have it, in the guide's colors" {
  set_time_limit(120s)
  saved = Journal { moves: Player.careful.record(1).moves[..12] }
  (tab, meadow) = (open_saved(saved), saved.replay().meadow)
  tab.type("Burst", "10")
  wait(500ms)
  colors = [
    (Ground.deep_soil, 0x74a851),
    (Ground.thin_soil, 0xb4b27a),
    (Ground.scree, 0x9d9a94),
    (Ground.water, 0x4a9abb),
  ]
  for (ground, color) in colors {
    patch = patch_of(ground, meadow.mountain, meadow.weather(14).heat_line()) else panic("no patch")
    expect is_near(color_at(tab, close_up(meadow), patch), color)
  }
}

test "under the snow, the soils and the rock differ as much as they do without it" {
  set_time_limit(120s)
  saved = Journal { moves: Player.careful.record(1).moves[..12] }
  (tab, meadow) = (open_saved(saved), saved.replay().meadow)
  tab.type("Burst", "10")
  wait(500ms)
  colors = [Ground.deep_soil, Ground.thin_soil, Ground.scree].map(ground => {
    patch =
      patch_of(ground, meadow.mountain, meadow.weather(14).frost_line()) else panic("no patch")
    color_at(tab, close_up(meadow), patch)
  })

  // Of the guide's three colors, the nearest two are 73 apart by this measure.
  for i, one in colors {
    other = colors[(i + 1) % 3]
    expect one.b > 140
    expect (one.r - other.r).abs() + (one.g - other.g).abs() + (one.b - other.b).abs() >= 65
  }
}

test "with reduced motion, the camera cuts straight to the map" {
  set_time_limit(120s)
  tab = open_game()
  tab.set_reduced_motion(true)
  tab.click("Map")
  wait(500ms)
  expect is_near(color_at(tab, whole_map(Meadow(1)), Point(0.0, 100.0)), 0xfff3b8)
}

test "no flower or seed is drawn over a label" {
  set_time_limit(180s)
  saved = Player.careful.record(3, until_year: 50)
  (tab, meadow) = (open_saved(saved), saved.replay().meadow)
  camera = close_up(meadow)
  things = meadow.extent() + meadow.sleeping.map(seed => seed.spot.point())
  cold = zones.label_at(camera, F64(meadow.weather(51).frost_line()), -13.0)
  for (label, reach) in [(zones.label_at(camera, 1060.0, 0.0), 18), (cold, 60)] {
    expect things.any(thing => camera.to_screen(thing).distance(label) < F64(reach))

    // These rows are the paper above and below the words.
    for x in -reach..=reach by 4 {
      for y in [-8.0, 8.0] {
        color = tab.color_at(css("canvas"), label.x + F64(x), label.y + y)
        expect min(color.r, min(color.g, color.b)) > 210
      }
    }
  }
}

test "the summit's label steps aside for the snow's" {
  set_time_limit(120s)
  saved = Journal { mountain: 3, moves: Player.careful.record(3).moves[..17] }
  (tab, camera) = (open_saved(saved), close_up(saved.replay().meadow))
  (summit, cold) = (
    zones.label_at(camera, 1060.0, 0.0),
    zones.label_at(camera, F64(Meadow(3).weather(19).frost_line()), -13.0),
  )
  expect (summit.y - cold.y).abs() < 10.0
  expect is_near(tab.color_at(css("canvas"), cold.x + 120.0, summit.y - 8.0), 0xfffcf2)
  expect not is_near(tab.color_at(css("canvas"), summit.x, summit.y - 8.0), 0xfffcf2)
}

test "nothing that's clicked at random breaks the page" {
  set_time_limit(180s)
  tab = open_saved(Player.careful.record(2))
  tab.run_random_steps(25)
}
