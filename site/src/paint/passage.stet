// One year as a short film: the seeds fly, winter comes, and spring shows what took.
import browser
import math { pi }
import ../rules/autumn { Flight }
import ../rules/flight { Step, steps_a_second }
import ../rules/meadow { Meadow, Turn }
import ../rules/spot { Point }
import ../rules/spring { Fate }
import ./brush { Brush }
import ./flowers
import ./looks { Look }

const winter_seconds = 1.1
const spring_seconds = 1.5

pub data Passage { after: Meadow, turn: Turn }

// Each of these says how far a season has got, from 0 to 1.
pub data Progress { seconds: F64, winter: F64, spring: F64 }

pub fn Passage.at(self, seconds: F64) -> Progress {
  landed = F64(@turn.flights.map(flight => flight.path.size).max() else 0) / steps_a_second
  Progress {
    seconds,
    winter: ease((seconds - landed) / winter_seconds),
    spring: ((seconds - landed - winter_seconds) / spring_seconds).clamp(0.0, 1.0),
  }
}

// How hard it's snowing, from 0 to 1.
pub fn Progress.snow(self) -> F64 { swell(@winter) }

// The seeds that were already asleep keep the looks that they had, and their size.
pub fn Passage.draw_soil(self, brush: Brush, progress: Progress, looks: [Look], size: F64) {
  for i, seed in @turn.seeds {
    if i < looks.size or progress.winter > 0.0 {
      draw_fate(brush, seed.spot.point(), @turn.fates[i], progress.spring, at => {
        match looks.get(i) {
          some(look) => look.draw(brush, seed.kind, at, size)
          none => flowers.draw_seed(brush, seed.kind, at)
        }
      })
    }
  }
}

pub fn Passage.draw(self, brush: Brush, progress: Progress, sway_seconds: F64) {
  @draw_plants(brush, progress, sway_seconds)
  if progress.winter > 0.0 { return }
  for flight in @turn.flights {
    draw_flight(brush, flight, progress.seconds * steps_a_second)
  }
}

fn Passage.draw_plants(self, brush: Brush, progress: Progress, sway_seconds: F64) {
  year = @after.year
  for plant in @after.plants
      .filter(plant => plant.last_year >= year - 1)
      .sorted_by(plant => -plant.spot().y) {
    // The seedlings don't all come up at the same moment.
    delay = F64(plant.spot().x.floor_mod(7)) / 7.0
    grown = if plant.first_year == year { ease(2.0 * progress.spring - delay) } else { 1.0 }
    withered = if plant.last_year < year { progress.winter } else { 0.0 }
    flowers.draw_plant(brush, plant, grown - withered, sway_seconds)
  }
}

fn draw_fate(brush: Brush, at: Point, fate: Fate, growth: F64, draw_seed: fn(Point)) {
  left = if fate is :sleeps(_) { 1.0 } else { 1.0 - ease(2.0 * growth) }
  brush.faded(left, () => draw_seed(at))
  if fate == :crowded_out and growth > 0.0 {
    leaves = [-40.0, 40.0].map(lean => at.plus(Point.toward(lean, 6.0 * swell(growth))))
    brush.stroke("#e4f59a", 1.4, () => brush.line([leaves[0], at, leaves[1]]))
  }
}

fn draw_flight(brush: Brush, flight: Flight, step: F64) {
  (path, kind) = (flight.path, flight.seed.kind)
  trail = List.filled_by(9, back => place_at(path, step - F64(back)))
  brush.stroke("#fff8dc90", 1.0, () => brush.line(trail))
  for i in 1..path.size {
    age = (step - F64(i)) / 9.0
    if path[i].has_hit_stone and not path[i - 1].has_hit_stone and 0.0 <= age < 1.0 {
      brush.stroke(
        "#fff",
        1.6 * (1.0 - age),
        () => brush.circle(place_of(path, i), 3.0 + 7.0 * age),
      )
    }
  }

  if kind == :light and step < F64(path.size) {
    brush.stroke("#fffdf5", 0.7, () => {
      for lean in -60..=60 by 24 {
        brush.line([trail[0], trail[0].plus(Point.toward(F64(lean), 6.5))])
      }
    })
  }

  flowers.draw_seed(brush, kind, trail[0])
}

fn place_at(path: [Step], step: F64) -> Point {
  (before, after) =
    (step.floor().to_int_clamped(0, path.size - 1), step.ceil().to_int_clamped(0, path.size - 1))
  place_of(path, before).blend(place_of(path, after), step - step.floor())
}

// A seed in the air is drawn a little above the ground that it's over.
fn place_of(path: [Step], index: Int) -> Point {
  off_the_stem = max(flowers.stem - F64(index), 0.0)
  path[index].point.plus(Point(0.0, 0.45 * path[index].lift + off_the_stem))
}

fn ease(share: F64) -> F64 {
  part = share.clamp(0.0, 1.0)
  part * part * (3.0 - 2.0 * part)
}

// Rises from 0 to 1 and falls back again.
fn swell(share: F64) -> F64 { max((pi * share).sin(), 0.0) }
