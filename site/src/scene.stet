// Puts one frame together from the state of the game.
import browser
import ./atlas
import ./game
import ./paint/aiming
import ./paint/air
import ./paint/backdrop { Setting }
import ./paint/brush { Brush }
import ./paint/camera { Camera }
import ./paint/family_map
import ./paint/flowers
import ./paint/framing
import ./paint/looks { Look }
import ./paint/sky
import ./paint/zones
import ./reading

// The heat line as it's drawn, which creeps toward the forecast.
var heat_line = 0.0

live seed_looks = game.prospects.map(prospect => Look(prospect, game.now.year))

pub fn creep(share: F64) {
  shown = if atlas.is_open { game.now.weather(atlas.year) } else { game.next_spring }
  goal = F64(shown.heat_line())
  @heat_line += share * (goal - @heat_line)
  if @heat_line.is_near(goal, 0.3) { @heat_line = goal }
}

pub fn draw(brush: Brush, camera: Camera, seconds: F64) {
  setting = Setting {
    camera,
    density: brush.density,
    heat_line: @heat_line,
    is_night: atlas.is_night,
  }

  backdrop.draw(brush, game.now.mountain, setting)
  brush.look_through(camera)
  if atlas.is_open { draw_map(brush, camera) } else { draw_play(brush, camera, seconds) }
}

// While there's still a route to plan, the land has to show through.
fn draw_map(brush: Brush, camera: Camera) {
  family_map.draw_dusk(brush, camera, if atlas.is_night { 0.68 } else { 0.3 })
  if atlas.is_night { sky.draw_stars(brush, camera, game.now.mountain) }
  family_map.draw(brush, camera, game.now, atlas.family, atlas.traced)
}

fn draw_play(brush: Brush, camera: Camera, seconds: F64) {
  if game.passing is some(film) {
    progress = film.at(game.seconds_passed)
    film.draw_soil(brush, progress, @seed_looks, looks.size_at(camera.scale))
    film.draw(brush, progress, seconds)
    air.draw_snow(brush, camera.frame, progress.snow(), seconds)
  } else {
    looks.draw_all(brush, game.now.sleeping, @seed_looks, looks.size_at(camera.scale))

    // The flowers fade while seeds are being read, so that they hide none.
    brush.faded(if reading.is_open { 0.35 } else { 1.0 }, () => draw_autumn(brush, seconds))
    draw_labels(brush, camera)
    draw_marker(brush, camera)
  }

  air.draw_wind(brush, camera.frame, game.weather.wind, seconds)
}

fn draw_autumn(brush: Brush, seconds: F64) {
  for id in game.now.flowers().sorted_by(id => -game.now.plants[id].spot().y) {
    flowers.draw_plant(brush, game.now.plants[id], 1.0, seconds)
  }

  if game.head_root is some(root) { aiming.draw(brush, root, game.throw, game.weather.wind) }
}

fn draw_labels(brush: Brush, camera: Camera) {
  labels = if reading.is_open {
    framing.reading_labels(camera, @heat_line)
  } else {
    zones.labels(camera, @heat_line)
  }

  brush.look_at_screen()
  for label in labels { brush.tag(label) }
}

// Only the mark of what's being read or aimed at goes over the labels.
fn draw_marker(brush: Brush, camera: Camera) {
  brush.look_through(camera)
  if reading.sleeper is some((seed, _, _)) {
    looks.draw_chosen(brush, seed.spot.point(), looks.size_at(camera.scale))
  } else if game.head_root is some(root) {
    aiming.draw_middle(brush, root, game.throw, game.weather.wind)
  }
}
