// Puts the whole picture together, from the back to the front.
import browser
import ../rules/firing { Firing }
import ../rules/flight { point_at }
import ../rules/kiln
import ./camera { Camera }
import ./ink { Pen, placed }
import ./landscape
import ./masonry
import ./pottery
import ./vault

// What doesn't move, which can be painted once and kept.
pub fn draw_backdrop(pen: Pen, camera: Camera, daylight: F64) {
  landscape.draw(pen, camera, daylight)
  masonry.draw_back(pen, camera)
  vault.draw_head(pen, camera)
  vault.draw_firebox(pen, camera)
}

pub fn draw(pen: Pen, camera: Camera, firing: Firing) {
  for shelf in firing.load.shelves { masonry.draw_shelf(pen, camera, shelf) }
  draw_pots(pen, camera, firing)
  masonry.draw_front(pen, camera)
}

fn draw_pots(pen: Pen, camera: Camera, firing: Firing) {
  feet = firing.load.pots.map(pot => camera.see(point_at(pot.spot, z: F64(kiln.shelf_height))))
  for i in List.filled_by(feet.size, i => i).sorted_by(i => feet[i].y.to_int_clamped()) {
    placed(pen, feet[i], camera.scale, () => {
      pottery.draw_glowing(pen, firing.load.pots[i].form, firing.records[i])
    })
  }
}
