// The canvas, with the loop that draws it and the gestures that it takes.
import browser
import icons { Icon }
import extra/gestures
import extra/zoomable/buttons
import ./atlas
import ./game
import ./paint/area { Area }
import ./paint/brush { Brush }
import ./paint/camera { Camera, Frame, closest_scale }
import ./paint/flowers
import ./reading
import ./rules/spot { Point }
import ./scene
import ./words

// A tap picks a flower that's within this many pixels.
const tap_reach = 20.0

// What has to be seen keeps this many pixels from a button, so that a finger can tell them apart.
pub const control_gap = 4.0

// The camera of the latest frame.
var lens: Camera? = none
var pointers = gestures.Pointers.new()

pub view Stage() {
  <div class="stage">
    // Each mountain gets a canvas of its own, on which the camera starts afresh.
    <canvas
      key={game.now.mountain.number}
      class.reading={reading.is_open}
      role="img"
      aria-label="The mountain, with {game.now.flowers().size.with_noun("flower", "flowers")}"
      on.mount={await animate(element)}
      on.pointerdown={if event.button == 0 { @pointers.press(event) }}
      on.pointermove={if @pointers.move(event) is some(motion) { drag(motion) }}
      on.pointerup={if @pointers.lift(event) { tap(event.x, event.y) }}
      on.pointercancel={@pointers.cancel(event)}
      on.wheel={turn_wheel(event)}
    ></canvas>
    if atlas.is_open {
      <buttons.Buttons
        can_zoom_in={(atlas.zoomed?.scale else 0.0) < closest_scale}
        can_zoom_out={atlas.zoomed is not none}
        on.zoom={zoom(value)}
      />
    }
    if not atlas.is_open { <WindVane/> }
    if game.now.year == 1 and game.can_play and not atlas.is_open {
      <p class="hint">"Drag on the slope to aim, then burst the seed head."</p>
    }
    <div class="stage-buttons">
      if game.passing is not none {
        <button on.click={game.finish_year()}><Icon name={icons.skip_forward}/>"Skip ahead"</button>
      } else if not atlas.is_open {
        <button on.click={atlas.open()}><Icon name={icons.mountain_snow}/>"Map"</button>
      } else if game.can_play {
        <button on.click={atlas.close()}><Icon name={icons.flower}/>"Close the map"</button>
      }
      if reading.can_open {
        <button class.reading={reading.is_open} on.click={reading.toggle()}>
          <Icon name={icons.search}/>
          if reading.is_open { "Stop reading" } else { "Read seeds" }
        </button>
      }
    </div>
  </div>
}

view WindVane() {
  <p class="wind">
    <span style.rotate="{game.weather.wind.bearing()}deg"><Icon name={icons.arrow_up}/></span>
    "Wind {words.wind(game.weather.wind)}"
  </p>
}

fn drag(motion: gestures.Motion) {
  seen = @lens else return
  if atlas.is_open { return move_map(motion) }
  if not game.can_play or motion.pointer_count != 1 { return }
  point = seen.to_mountain(motion.x, motion.y)
  if is_choosing_seeds() { reading.choose_near(point) } else { game.aim_at(point) }
}

// With no head to aim, the slope has nothing else for a pointer to do.
fn is_choosing_seeds() -> Bool { reading.is_open or game.head is none }

fn turn_wheel(event: PointerEvent) {
  if not atlas.is_open { return }
  event.prevent_default()
  move_map(gestures.wheel(event, always_zooms: true))
}

// The map has to keep up with a finger, so the camera doesn't glide.
fn move_map(motion: gestures.Motion) {
  frame = @lens?.frame else return
  atlas.move(frame, Point(motion.x, motion.y), Point(motion.dx, motion.dy), motion.scale)
  @lens = atlas.view_in(frame)
}

// Moves the map's view by so many tenths of the frame.
pub fn look(right: Int, up: Int) {
  frame = @lens?.frame else return
  (dx, dy) = (-0.1 * F64(right) * frame.width, 0.1 * F64(up) * frame.height)
  move_map(gestures.Motion { x: 0.0, y: 0.0, dx, dy })
}

// The buttons zoom about the flower that's being traced, while it's in view.
fn zoom(factor: F64) {
  frame = @lens?.frame else return
  pixel = atlas.view_in(frame).pivot(game.now.plants[atlas.traced[0]].spot().point())
  atlas.move(frame, pixel, Point(0.0, 0.0), factor)
}

fn tap(x: F64, y: F64) {
  seen = @lens else return
  point = seen.to_mountain(x, y)
  if atlas.is_open { return atlas.trace_near(point, tap_reach / seen.scale) }
  if not game.can_play { return }
  if is_choosing_seeds() { return reading.choose_near(point) }
  root = point.minus(Point(0.0, flowers.stem))
  if not game.pick_near(root, tap_reach / seen.scale) { game.aim_at(point) }
}

fn animate(canvas: HTMLCanvasElement) {
  pen = canvas.get_context("2d") else return
  @lens = none
  @pointers = gestures.Pointers.new()
  var last_frame = await Window.next_frame()
  loop {
    time = await Window.next_frame()

    // A hidden tab gets no frames, so the gap is limited.
    elapsed = min(time - last_frame, 500.0) / 1000.0
    last_frame = time
    brush = Brush { pen, density: min(window.device_pixel_ratio, 2.0) }

    // For someone who asks for less motion, the camera cuts and nothing sways or drifts.
    is_still = Window.matches_media("(prefers-reduced-motion: reduce)")
    (share, seconds) = if is_still {
      (1.0, 0.0)
    } else {
      (1.0 - (-3.0 * elapsed).exp(), time / 1000.0)
    }

    game.advance(elapsed)
    scene.creep(share)
    scene.draw(brush, glide(frame_of(canvas), share), seconds)
  }
}

// Eases the camera toward the best view. It starts from a view of the whole mountain.
fn glide(frame: Frame, share: F64) -> Camera {
  from = @lens else atlas.whole_in(frame)
  moved = from.blend(scene.best_view(frame), share)
  @lens = moved
  moved
}

fn frame_of(canvas: HTMLCanvasElement) -> Frame {
  Frame {
    width: F64(max(canvas.client_width, 2)),
    height: F64(max(canvas.client_height, 2)),
    covers: if reading.is_open or atlas.is_open { controls_over(canvas) } else { [] },
  }
}

// They're measured, since their sizes depend on their words, the font and the pointer.
fn controls_over(canvas: HTMLCanvasElement) -> List<Area> {
  corner = canvas.get_bounding_client_rect()
  document.query_selector_all(".stage :is(button, p)").map(control => {
    box = control.get_bounding_client_rect()
    (left, top) = (box.x - corner.x, box.y - corner.y)
    Area { left, top, right: left + box.width, bottom: top + box.height }.grown(control_gap)
  })
}
