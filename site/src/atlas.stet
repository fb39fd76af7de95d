// The state of the map: whether it's open, which year it shows, and whose line is traced.
import ./game
import ./paint/camera { Camera, Frame }
import ./paint/framing
import ./rules/lineage { Family }
import ./rules/spot { Point }

var is_wanted = false
var chosen_year: Int? = none
var chosen_flower: Int? = none

// This is none while the whole mountain is in view.
pub var zoomed: Camera? = none

// The final map is for the year that the meadow arrives, or dies out.
live is_final = game.now.arrival() == game.now.year or not game.now.has_living_seed()
pub live is_open = @is_wanted or not game.now.has_living_seed()
pub live is_night = @is_open and @is_final
pub live year = min(@chosen_year else game.now.year, game.now.year)
pub live family = Family(game.now, @year)
live sites = game.now.sites()

// The line of the chosen flower, or else of the highest, from there back to the first.
pub live traced = lineage.ancestry(game.now, best_flower(@family.flowers, @chosen_flower))

fn best_flower(ids: [Int], chosen: Int?) -> Int {
  ids.max_by(id => (chosen == id, game.now.plants[id].spot().height())) else 0
}

task follow_the_game {
  restart on game.now.year, game.now.mountain.number, game.beginnings

  close()
  if @is_final {
    open()
    replay()
  }
}

pub fn open() { @is_wanted = true }

pub fn close() {
  replay.stop()
  (@is_wanted, @chosen_year, @chosen_flower, @zoomed) = (false, none, none, none)
}

pub action replay() {
  restart if running

  for shown in 1..game.now.year {
    @chosen_year = shown
    await sleep(280ms)
  }

  @chosen_year = none
}

pub fn show_year(shown: Int) {
  replay.stop()
  @chosen_year = shown
}

pub fn trace_near(point: Point, reach: F64) {
  @chosen_flower = game.now.nearest(@family.flowers, point, reach) else return
}

pub fn trace_next(step: Int) {
  @chosen_flower = game.now.next_along(@family.flowers, @traced[0], step)
}

pub fn whole_in(frame: Frame) -> Camera { framing.for_map(frame, @sites) }

pub fn view_in(frame: Frame) -> Camera { Camera { ..(@zoomed else whole_in(frame)), frame } }

pub fn move(frame: Frame, pixel: Point, shift: Point, factor: F64) {
  whole = whole_in(frame)
  moved = view_in(frame).moved(pixel, shift, factor, whole)
  @zoomed = if moved == whole { none } else { moved }
}
