// Helpers for the page's tests. They keep a meadow of their own beside the page's, to know what
// ought to be on the canvas, and where.
import json
import test_tabs { BrowserTab, TestColor, css, open_blank_tab, wait }
import ./covers { control_gap }
import ./paint/area { Area }
import ./paint/camera { Camera, Frame }
import ./rules/autumn { Aim }
import ./rules/flight { Throw }
import ./rules/journal { Journal }
import ./rules/meadow { Meadow }
import ./rules/spot { Point }

// The canvas's size in a test's window.
pub const frame = Frame { width: 940.0, height: 800.0 }

// Phones and larger windows. From 721 pixels across, the notebook is beside the slope.
pub const windows = [
  (844, 390), (932, 430), (667, 375), (721, 375), (390, 700), (360, 640), (320, 568), (768, 1024),
  (1024, 601), (1280, 800),
]

// What the controls are set to when the page opens.
pub const opening = Aim { head: 0, throw: Throw { kind: :light, tilt: 0, burst: 50 } }

// Touch makes the buttons larger.
fn open_page(has_touch: Bool = false) -> BrowserTab {
  tab = open_blank_tab()
  if has_touch { tab.add_touch_screen() }
  tab.visit("/")
  tab.set_frame_rate(2)
  tab
}

pub fn open_game() -> BrowserTab {
  tab = open_page()
  settle()
  tab
}

pub fn open_saved(saved: Journal) -> BrowserTab { open_saved_text(json.encode(saved)) }

pub fn open_saved_text(saved: Str) -> BrowserTab {
  tab = open_page()
  tab.store(:local, "journal", saved)
  settle()
  tab
}

// This is for tests that try many windows. The camera cuts, so it's at rest after one frame.
pub fn open_device(has_touch: Bool) -> BrowserTab {
  tab = open_page(has_touch: has_touch)
  tab.set_reduced_motion(true)
  tab
}

// Replaces the tab's game, as another tab's save would.
pub fn load(tab: BrowserTab, saved: Journal) { tab.store(:local, "journal", json.encode(saved)) }

// Gives the camera time to come to rest.
pub fn settle() { wait(3s) }

pub fn burst(tab: BrowserTab) {
  tab.click("Burst the seed head")
  tab.click("Skip ahead")
}

// The frame that the page has while seeds are being read, or the map is open.
pub fn frame_of(tab: BrowserTab) -> Frame {
  canvas = tab.bounding_box(css("canvas"))
  covers = controls(tab).map(control => control.grown(control_gap))
  Frame { width: canvas.width.round(), height: canvas.height.round(), covers }
}

// Where each button and badge lies over the canvas.
pub fn controls(tab: BrowserTab) -> List<Area> {
  tab.bounding_boxes(css(".stage :is(button, p)")).map(box => {
    Area { left: box.x, top: box.y, right: box.x + box.width, bottom: box.y + box.height }
  })
}

// Whether all of the button is inside the notebook, and above the bottom of the window.
pub fn shows_burst_button(tab: BrowserTab, window_height: Int) -> Bool {
  (button, notebook) = (tab.bounding_box(css(".go")), tab.bounding_box(css(".notebook")))
  bottom = min(notebook.y + notebook.height, F64(window_height))
  notebook.y < button.y and button.y + button.height <= bottom
}

// This fails if a button is in the way.
pub fn tap_at(tab: BrowserTab, has_touch: Bool, camera: Camera, point: Point) {
  if not has_touch { return click_at(tab, camera, point) }
  pixel = camera.to_screen(point)
  tab.finger_down(css("canvas"), pixel.x, pixel.y)
  tab.finger_up()
}

pub fn close_up(meadow: Meadow) -> Camera {
  frame.close_up(meadow.extent(), meadow.weather(meadow.year + 1))
}

pub fn whole_map(meadow: Meadow) -> Camera { frame.whole_mountain(meadow.sites()) }

pub fn point_at(tab: BrowserTab, camera: Camera, point: Point) {
  pixel = camera.to_screen(point)
  tab.point_at(css("canvas"), pixel.x, pixel.y)
}

pub fn click_at(tab: BrowserTab, camera: Camera, point: Point) {
  point_at(tab, camera, point)
  tab.pointer_down()
  tab.pointer_up()
}

pub fn color_at(tab: BrowserTab, camera: Camera, point: Point) -> TestColor {
  pixel = camera.to_screen(point)
  tab.color_at(css("canvas"), pixel.x, pixel.y)
}

// Small shapes have smoothed edges, so a color needn't be exact.
pub fn is_near(color: TestColor, rgb: Int) -> Bool {
  gaps = [color.r - (rgb >> 16), color.g - ((rgb >> 8) & 255), color.b - (rgb & 255)]
  gaps.all(gap => gap.abs() < 30)
}
