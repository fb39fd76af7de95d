// Measures the canvas, and the buttons and badges that lie over it.
import browser
import ./atlas
import ./paint/area { Area }
import ./paint/camera { Frame }
import ./reading

// What has to be seen keeps this many pixels from a button, so that a finger can tell them apart.
pub const control_gap = 4.0

// Only the reading view and the map keep clear of the buttons, so only they pay to measure them.
pub fn frame_of(canvas: HTMLCanvasElement) -> Frame {
  Frame {
    width: F64(max(canvas.client_width, 2)),
    height: F64(max(canvas.client_height, 2)),
    covers: if reading.is_open or atlas.is_open { controls_over(canvas) } else { [] },
  }
}

// They're measured, since their sizes depend on their words, the font and the pointer.
fn controls_over(canvas: HTMLCanvasElement) -> List<Area> {
  corner = canvas.get_bounding_client_rect()
  document.query_selector_all(".stage :is(button, p)").map(control => {
    box = control.get_bounding_client_rect()
    (left, top) = (box.x - corner.x, box.y - corner.y)
    Area { left, top, right: left + box.width, bottom: top + box.height }.grown(control_gap)
  })
}
