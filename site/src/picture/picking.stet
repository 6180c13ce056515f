// Which pot the player means by pressing on the picture.
import ../rules/firing { Record }
import ../rules/kiln { Pot }
import ./camera { Camera }
import ./ink { Pixel }
import ./pottery { Shape }
import ./tags

// The position in the load of the pot that shows at this pixel, or else of the nearest within
// reach. A pot's tag counts as the pot, so one that's hidden behind a jar can still be picked.
pub fn pot_at(camera: Camera, pots: [Pot], pixel: Pixel, reach: F64) -> Int? {
  // A press can pick a pot or its tag, so this is measured just where the tags' layout measures it.
  back_to_front = camera.back_to_front(pots, below: tags.below_foot)

  // Tags don't overlap, but two can share an edge.
  tagged = tags.arrange(camera, pots).filter(tag => tag.covers(pixel)).map(tag => tag.pot)
  if back_to_front.first_where(i => tagged.has(i)) is some(i) { return i }
  var nearest: Int? = none, least_gap = reach
  for _, i in reverse back_to_front {
    pot = pots[i]
    point = (pixel - camera.foot_of(pot)) / camera.scale
    if Shape(pot.form, Record {}).covers(point) { return i }
    gap = gap_to(pot, point) * camera.scale
    if gap < least_gap { (nearest, least_gap) = (i, gap) }
  }

  nearest
}

// How far a point is outside the box round a pot, in centimeters from the pot's foot.
fn gap_to(pot: Pot, point: Pixel) -> F64 {
  beside = max(point.x.abs() - F64(pot.form.radius), 0.0)
  beside.hypot(point.y - point.y.clamp(-F64(pot.form.height), 0.0))
}
