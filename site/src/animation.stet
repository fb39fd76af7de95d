// The loop that moves the year and the camera on, and draws each frame.
import browser
import ./covers
import ./game
import ./lens
import ./paint/brush { Brush }
import ./scene

pub fn run(canvas: HTMLCanvasElement) {
  pen = canvas.get_context("2d") else return
  var last_frame = await Window.next_frame()
  loop {
    time = await Window.next_frame()

    // A hidden tab gets no frames, so the gap is limited.
    elapsed = min(time - last_frame, 500.0) / 1000.0
    last_frame = time
    brush = Brush { pen, density: min(window.device_pixel_ratio, 2.0) }

    // For someone who asks for less motion, the camera cuts and nothing sways or drifts.
    is_still = Window.matches_media("(prefers-reduced-motion: reduce)")
    (share, seconds) = if is_still {
      (1.0, 0.0)
    } else {
      (1.0 - (-3.0 * elapsed).exp(), time / 1000.0)
    }

    game.advance(elapsed)
    scene.creep(share)
    scene.draw(brush, lens.glide(covers.frame_of(canvas), share), seconds)
  }
}
