// What a mouse or a finger does on the canvas.
import extra/gestures
import ./atlas
import ./game
import ./lens
import ./paint/flowers
import ./reading
import ./rules/spot { Point }

// A tap picks a flower that's within this many pixels.
const tap_reach = 20.0

var pointers = gestures.Pointers.new()

pub fn reset() { @pointers = gestures.Pointers.new() }

pub fn press(event: PointerEvent) {
  if event.button == 0 { @pointers.press(event) }
}

pub fn move(event: PointerEvent) {
  if @pointers.move(event) is some(motion) { drag(motion) }
}

pub fn lift(event: PointerEvent) {
  if @pointers.lift(event) { tap(event.x, event.y) }
}

pub fn cancel(event: PointerEvent) { @pointers.cancel(event) }

pub fn turn_wheel(event: PointerEvent) {
  if not atlas.is_open { return }
  event.prevent_default()
  lens.move_map(gestures.wheel(event, always_zooms: true))
}

fn drag(motion: gestures.Motion) {
  seen = lens.latest else return
  if atlas.is_open { return lens.move_map(motion) }
  if not game.can_play or motion.pointer_count != 1 { return }
  point = seen.to_mountain(motion.x, motion.y)
  if is_choosing_seeds() { reading.choose_near(point) } else { game.aim_at(point) }
}

fn tap(x: F64, y: F64) {
  seen = lens.latest else return
  point = seen.to_mountain(x, y)
  if atlas.is_open { return atlas.trace_near(point, tap_reach / seen.scale) }
  if not game.can_play { return }
  if is_choosing_seeds() { return reading.choose_near(point) }
  root = point.minus(Point(0.0, flowers.stem))
  if not game.pick_near(root, tap_reach / seen.scale) { game.aim_at(point) }
}

// With no head to aim, the slope has nothing else for a pointer to do.
fn is_choosing_seeds() -> Bool { reading.is_open or game.head is none }
