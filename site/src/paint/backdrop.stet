// Everything behind the flowers. It's most of a frame's work, so it's kept on a sheet of its own,
// which is only painted again when the setting changes.
import browser
import ../rules/mountain { Mountain }
import ./brush { Brush }
import ./camera { Camera }
import ./land
import ./scenery
import ./sky
import ./zones

pub data Setting { camera: Camera, density: F64, heat_line: F64, is_night: Bool }

pub type Backdrop {
  mountain: Mountain,
  ground: HTMLCanvasElement,
  sheet: HTMLCanvasElement,

  // This is none while neither canvas can be relied on.
  painted: Setting? = none,
}

pub fn Backdrop.new(mountain: Mountain) -> Backdrop {
  Backdrop {
    mountain,
    ground: document.create_element("canvas"),
    sheet: document.create_element("canvas"),
  }
}

// A graphics reset leaves each of these blank. When one of them is restored, call `forget`.
pub fn Backdrop.canvases(self) -> List<HTMLCanvasElement> { [@ground, @sheet] }

pub fn Backdrop.forget(edit self) { @painted = none }

pub fn Backdrop.draw(edit self, brush: Brush, setting: Setting) {
  if @painted is none { land.paint(@ground, @mountain) }
  if @painted != setting { @paint(setting) }
  brush.wipe(setting.camera.frame)
  brush.pen.reset_transform()
  brush.pen.draw_image(@sheet, 0, 0)
}

fn Backdrop.paint(edit self, setting: Setting) {
  brush = Brush { pen: @sheet.get_context("2d") else return, density: setting.density }
  brush.wipe(setting.camera.frame)
  land.draw(brush, setting.camera, @ground)
  brush.look_through(setting.camera)
  opacity = if setting.is_night { 0.3 } else { 1.0 }
  brush.faded(opacity, () => zones.draw(brush, setting.heat_line))
  sky.draw_behind(brush, setting.camera)
  brush.faded(opacity, () => zones.draw_snow(brush, setting.heat_line, land.outline(@mountain)))
  scenery.draw(brush, @mountain)
  @painted = setting
}
