// Puts the whole picture together, from the back to the front.
import browser
import ../rules/firing { Firing }
import ../rules/flight { point_at }
import ../rules/kiln
import ../rules/play { Play }
import ./camera { Camera }
import ./guide
import ./ink { Pen, placed }
import ./landscape
import ./masonry
import ./pottery
import ./stoker
import ./vault

// What doesn't move, which can be painted once and kept.
pub fn draw_backdrop(pen: Pen, camera: Camera, daylight: F64) {
  landscape.draw(pen, camera, daylight)
  masonry.draw_back(pen, camera)
  vault.draw_head(pen, camera)
  vault.draw_firebox(pen, camera)
}

pub fn draw(pen: Pen, camera: Camera, play: Play, stoker_x: F64) {
  next_flight = play.next_flight()
  for shelf in play.firing.load.shelves { masonry.draw_shelf(pen, camera, shelf) }
  if play.has_stick() { guide.draw_reach(pen, camera, play) }
  draw_pots(pen, camera, play.firing)
  masonry.draw_front(pen, camera)
  if next_flight is some(flight) { guide.draw(pen, camera, play, flight) }
  if play.throws.last() is some(throw) { stoker.draw_flying(pen, camera, throw, play.clock) }
  stoker.draw(pen, camera, play, stoker_x)
}

fn draw_pots(pen: Pen, camera: Camera, firing: Firing) {
  feet = firing.load.pots.map(pot => camera.see(point_at(pot.spot, z: F64(kiln.shelf_height))))
  for i in List.filled_by(feet.size, i => i).sorted_by(i => feet[i].y.to_int_clamped()) {
    placed(pen, feet[i], camera.scale, () => {
      pottery.draw_glowing(pen, firing.load.pots[i].form, firing.records[i])
    })
  }
}
