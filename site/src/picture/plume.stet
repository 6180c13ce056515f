// Lights up the floor that a stick's heat and ash reach. Each pixel comes from the same `dose`
// that the pots get, so a dark patch behind a jar really is sheltered.
import browser
import ../rules/draft { Dose, Stick, dose }
import ../rules/kiln { Pot, Spot }
import ./camera { Camera }
import ./ink { Pen, rgb }

const cell = 6
const blend = 0.3
const columns = draft.ash_range.ceil_div(cell)
const rows = kiln.width / cell
pub const heat_color = rgb(0xff7a22)
pub const ash_color = rgb(0xa9dccb)

// The plume is worked out on this small canvas, and then stretched over the floor.
pub fn new_sheet() -> Pen? {
  canvas = document.create_element("canvas")
  canvas.width = columns
  canvas.height = rows
  canvas.get_context("2d", will_read_frequently: true)
}

pub fn draw(pen: Pen, sheet: Pen, camera: Camera, stick: Stick, pots: [Pot], opacity: F64) {
  if not stick.spot.is_in_kiln() { return }
  sheet.put_image_data(ImageData(Uint8ClampedArray(pixels(stick, pots)), columns), 0, 0)
  corner = camera.at(F64(stick.spot.x), 0.0, z: F64(kiln.shelf_height) / 2.0)
  pen.save()
  pen.transform(
    camera.along.x, camera.along.y, camera.across.x, camera.across.y, corner.x, corner.y,
  )
  pen.global_alpha = opacity
  pen.draw_image(sheet.canvas, 0, 0, columns * cell, rows * cell)
  pen.restore()
}

fn pixels(stick: Stick, pots: [Pot]) -> List<u8> {
  large_pots = pots.filter(pot => pot.form.is_large)
  var bytes = List<u8>()
  for row in 0..rows {
    // Each cell blends into the one below it, which smooths the edges of a sheltered patch.
    var heat = 0.0, ash = 0.0
    for column in 0..columns {
      spot = Spot { x: stick.spot.x + (column + 1) * cell, y: row * cell + cell / 2 }
      reached = if spot.is_in_kiln() { dose(stick, spot, large_pots) } else { Dose {} }
      heat += (F64(reached.heat) - heat) * blend
      ash += (F64(reached.ash) - ash) * blend
      color = heat_color.mix(ash_color, ash / max(heat + ash, 1.0))
      for part in [color.red, color.green, color.blue, (heat + ash) * 6.0] {
        bytes.push(u8(part.to_int_clamped(0, 255)))
      }
    }
  }

  bytes
}
