// The camera that the canvas is seen through. It glides from view to view, and follows the player's
// hand on the map.
import extra/gestures
import ./atlas
import ./game
import ./paint/camera { Camera, Frame }
import ./paint/framing
import ./reading
import ./rules/spot { Point }

// The camera of the latest frame, or none before a canvas's first.
pub var latest: Camera? = none

pub fn reset() { @latest = none }

// Eases the camera toward the best view. It starts from a view of the whole mountain.
pub fn glide(frame: Frame, share: F64) -> Camera {
  from = @latest else atlas.whole_in(frame)
  moved = from.blend(best_view(frame), share)
  @latest = moved
  moved
}

// Where the camera should be heading.
fn best_view(frame: Frame) -> Camera {
  if atlas.is_open { return atlas.view_in(frame) }
  if reading.is_open { return framing.for_reading(frame, game.now) }
  landings = game.passing.map(film => film.turn.flights.map(flight => flight.seed.spot.point()))
  frame.close_up(game.now.extent() + (landings else []), game.next_spring)
}

// The map has to keep up with a finger, so the camera doesn't glide.
pub fn move_map(motion: gestures.Motion) {
  frame = @latest?.frame else return
  atlas.move(frame, Point(motion.x, motion.y), Point(motion.dx, motion.dy), motion.scale)
  @latest = atlas.view_in(frame)
}

// Moves the map's view by so many tenths of the frame.
pub fn look(right: Int, up: Int) {
  frame = @latest?.frame else return
  (dx, dy) = (-0.1 * F64(right) * frame.width, 0.1 * F64(up) * frame.height)
  move_map(gestures.Motion { x: 0.0, y: 0.0, dx, dy })
}

// The buttons zoom about the flower that's being traced, while it's in view.
pub fn zoom(factor: F64) {
  frame = @latest?.frame else return
  pixel = atlas.view_in(frame).pivot(game.now.plants[atlas.traced[0]].spot().point())
  atlas.move(frame, pixel, Point(0.0, 0.0), factor)
}
