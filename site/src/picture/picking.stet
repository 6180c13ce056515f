// Which pot the player means by pressing on the picture.
import ../rules/firing { Record }
import ../rules/kiln { Pot }
import ./camera { Camera }
import ./ink { Pixel }
import ./pottery { Shape }
import ./tags

// The position in the load of the pot that shows at this pixel, or else of the nearest within
// reach. A pot's tag counts as the pot, so one that's hidden behind a jar can still be picked.
pub fn pot_at(camera: Camera, pots: [Pot], pixel: Pixel, reach: F64) -> Int? {
  back_to_front = tags.arrange(camera, pots).sorted_by(it => (it.home.y.to_int_clamped(), it.pot))
  if back_to_front.first_where(tag => tag.covers(pixel)) is some(tag) { return tag.pot }
  var nearest: Int? = none, least_gap = reach
  for _, tag in reverse back_to_front {
    pot = pots[tag.pot]
    point = (pixel - camera.foot_of(pot)) / camera.scale
    if Shape(pot.form, Record {}).covers(point) { return tag.pot }
    gap = gap_to(pot, point) * camera.scale
    if gap < least_gap { (nearest, least_gap) = (tag.pot, gap) }
  }

  nearest
}

// How far a point is outside the box round a pot, in centimeters from the pot's foot.
fn gap_to(pot: Pot, point: Pixel) -> F64 {
  beside = max(point.x.abs() - F64(pot.form.radius), 0.0)
  beside.hypot(point.y - point.y.clamp(-F64(pot.form.height), 0.0))
}
