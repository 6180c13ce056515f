// Keeps a canvas as sharp as the screen, and paints each frame on it.
import browser
import ../rules/play { Play }
import ./camera { Camera, fitting, side_on }
import ./ink { Pen }
import ./plume
import ./scene

// When the browser restarts its graphics, it hands each canvas back blank, with its pen reset. This
// counts those that the easel has had back.
var wipes = 0

pub type Easel {
  pen: Pen,
  backdrop: Pen,
  sheet: Pen,
  // What the backdrop was last painted for.
  camera: Camera = side_on,
  width: Int = 0,
  daylight: F64 = 0.0,
  wipes_seen: Int = 0,
}

pub fn Easel.on(canvas: HTMLCanvasElement) -> Easel? {
  pen = try canvas.get_context("2d")
  backdrop = try document.create_element("canvas").get_context("2d")

  // The sheet needs no care, since it's painted afresh whenever it's used.
  for it in [pen, backdrop] { it.canvas.on_contextrestored(_ => @wipes += 1) }
  Easel { pen, backdrop, sheet: try plume.new_sheet() }
}

// Paints the backdrop again if the canvas has changed its size or shape, the light has changed, or
// either canvas has been wiped.
pub fn Easel.prepare(edit self, daylight: F64) {
  shown_width = F64(@pen.canvas.client_width)
  camera = fitting(shown_width, F64(@pen.canvas.client_height))
  width = (shown_width * min(window.device_pixel_ratio, 2.0)).to_int_clamped(1, 4000)
  if (width, camera, daylight, easel.wipes) == (@width, @camera, @daylight, @wipes_seen) { return }
  (@width, @camera, @daylight, @wipes_seen) = (width, camera, daylight, easel.wipes)
  for pen in [@pen, @backdrop] { resize(pen, camera, width) }
  scene.draw_backdrop(@backdrop, camera, daylight)
}

pub fn Easel.paint(self, play: Play) {
  @pen.draw_image(@backdrop.canvas, 0, 0, @camera.width, @camera.height)
  scene.draw(@pen, @sheet, @camera, play)
}

// After this, the pen draws in the camera's units, however many pixels there are.
fn resize(pen: Pen, camera: Camera, width: Int) {
  zoom = F64(width) / camera.width
  pen.canvas.width = width
  pen.canvas.height = (camera.height * zoom).round().to_int_clamped(1, 8000)
  pen.scale(zoom, zoom)
}
