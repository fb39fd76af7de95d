// The canvas, and the loop that draws it.
import browser
import ./paint/brush { Brush }
import ./paint/camera { Frame }
import ./paint/land
import ./paint/scenery
import ./paint/sky
import ./paint/zones
import ./rules/mountain { Mountain }
import ./rules/spot { Point }

pub view Stage() {
  <div class="stage">
    <canvas role="img" aria-label="The mountain" on.mount={await animate(element)}></canvas>
  </div>
}

fn animate(canvas: HTMLCanvasElement) {
  pen = canvas.get_context("2d") else return
  shown = Mountain(1)
  picture = land.paint(shown)
  loop {
    _ = await Window.next_frame()
    brush = Brush { pen, density: min(window.device_pixel_ratio, 2.0) }
    lens = wipe(canvas, brush).whole_mountain()
    land.draw(brush, lens, picture)
    brush.look_through(lens)
    zones.draw(brush, 31.0)
    scenery.draw(brush, shown)
    sky.draw_behind(brush, lens)
  }
}

// Clears the canvas, gives it as many pixels as it has on the screen, and returns its size.
fn wipe(canvas: HTMLCanvasElement, brush: Brush) -> Frame {
  frame = Frame {
    width: F64(max(canvas.client_width, 1)),
    height: F64(max(canvas.client_height, 1)),
  }

  pixels = Point(frame.width, frame.height).times(brush.density).spot()
  if canvas.width != pixels.x { canvas.width = pixels.x }
  if canvas.height != pixels.y { canvas.height = pixels.y }
  brush.look_at_screen()
  brush.pen.clear_rect(0, 0, frame.width + 1.0, frame.height + 1.0)
  frame
}
