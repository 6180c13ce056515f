// Puts the whole picture together, from the back to the front.
import browser
import ../rules/firing { Firing }
import ./camera { Camera }
import ./ink { Pen }
import ./landscape
import ./masonry
import ./vault

// What doesn't move, which can be painted once and kept.
pub fn draw_backdrop(pen: Pen, camera: Camera, daylight: F64) {
  landscape.draw(pen, camera, daylight)
  masonry.draw_back(pen, camera)
  vault.draw_head(pen, camera)
  vault.draw_firebox(pen, camera)
}

pub fn draw(pen: Pen, camera: Camera, firing: Firing) {
  for shelf in firing.load.shelves { masonry.draw_shelf(pen, camera, shelf) }
  masonry.draw_front(pen, camera)
}
