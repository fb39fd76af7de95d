// Everything behind the flowers. It's most of a frame's work, so it's kept on a sheet of its own,
// which is only painted again when the setting changes.
import browser
import ../rules/mountain { Mountain, MountainNumber }
import ./brush { Brush }
import ./camera { Camera }
import ./land
import ./scenery
import ./sky
import ./zones

pub data Setting { camera: Camera, density: F64, heat_line: F64, is_night: Bool }

// The land is painted on `ground`, which is then copied to `sheet` with all the rest.
var ground: HTMLCanvasElement = document.create_element("canvas")
var sheet: HTMLCanvasElement = document.create_element("canvas")

// What each of them shows, or none if it has to be painted.
var on_ground: MountainNumber? = none
var on_sheet: Setting? = none

// A graphics reset leaves a canvas blank.
task watch_for_resets {
  @ground.on_contextrestored(_ => @on_ground = none)
  @sheet.on_contextrestored(_ => @on_sheet = none)
}

pub fn draw(brush: Brush, mountain: Mountain, setting: Setting) {
  if @on_ground != mountain.number {
    land.paint(@ground, mountain)
    (@on_ground, @on_sheet) = (mountain.number, none)
  }

  if @on_sheet != setting { paint_sheet(mountain, setting) }
  brush.wipe(setting.camera.frame)
  brush.pen.reset_transform()
  brush.pen.draw_image(@sheet, 0, 0)
}

fn paint_sheet(mountain: Mountain, setting: Setting) {
  brush = Brush { pen: @sheet.get_context("2d") else return, density: setting.density }
  brush.wipe(setting.camera.frame)
  land.draw(brush, setting.camera, @ground)
  brush.look_through(setting.camera)
  opacity = if setting.is_night { 0.3 } else { 1.0 }
  brush.faded(opacity, () => zones.draw(brush, setting.heat_line))
  sky.draw_behind(brush, setting.camera)
  brush.faded(opacity, () => zones.draw_snow(brush, setting.heat_line, land.outline(mountain)))
  scenery.draw(brush, mountain)
  @on_sheet = setting
}
