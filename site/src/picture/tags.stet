// Where each pot's tag goes. A tag is the plate at a pot's foot that has its number and its gauges,
// so it's what README.md calls that pot's "gauges". gauges.stet draws it.
import ../rules/kiln { Pot }
import ./camera { Camera }
import ./ink { Pixel }

pub const width = 66.0
pub const height = 21.0

// This much is kept clear beside and below a tag, for its border.
const margin = 2.0

// With nothing in the way, a tag's top edge is this many centimeters below its pot's foot.
pub const below_foot = 6.0

// A tag tries the column below its pot, and then two more. The most crowded stacks that a search
// found need all three, and tags.tests has them. That three are always enough isn't proved.
const columns = 3

// Where the tag of the pot that has this position in the load goes. `at` is the middle of its top
// edge, and `home` is where that would be with nothing in the way.
pub data Tag { pot: Int, home: Pixel, at: Pixel, scale: F64 }

fn Tag.left(self) -> F64 { @at.x - (width + margin) / 2.0 * @scale }
fn Tag.right(self) -> F64 { @at.x + (width + margin) / 2.0 * @scale }
fn Tag.bottom(self) -> F64 { @at.y + (height + margin) * @scale }

pub fn Tag.covers(self, pixel: Pixel) -> Bool {
  @left() <= pixel.x <= @right() and @at.y <= pixel.y <= @bottom()
}

fn Tag.overlaps(self, other: Tag) -> Bool {
  @left() < other.right()
    and other.left() < @right()
    and @at.y < other.bottom()
    and other.at.y < @bottom()
}

// Of the pots that this tag would hide, the one that's furthest in front.
fn Tag.hidden_pot(self, camera: Camera, pots: [Pot]) -> Pot? {
  hidden = pots.filter(pot => @covers(camera.half_way_up(pot)))
  hidden.max_by(pot => camera.row_of(pot))
}

fn home_of(camera: Camera, pot: Pot) -> Pixel {
  camera.foot_of(pot) + Pixel { y: below_foot * camera.scale }
}

// Each tag goes at its pot's foot, or as little below that as will clear the tags that were placed
// before it, and any pot that it would hide.
pub fn arrange(camera: Camera, pots: [Pot]) -> List<Tag> {
  // Every pot has a tag, and no tag covers another.
  claim result.size == pots.size
  claim every i in 0..pots.size {
    any tag in result { tag.pot == i }
  }

  claim every i, tag in result {
    every other in result[..i] { not tag.overlaps(other) }
  }

  // Nor does any hide a pot.
  claim every tag in result {
    every pot in pots { not tag.covers(camera.half_way_up(pot)) }
  }

  at_home = camera.back_to_front(pots, below: below_foot).map(pot => {
    home = home_of(camera, pots[pot])
    Tag { pot, home, at: home, scale: min(camera.scale * 1.15, 1.0) }
  })

  // They go from back to front. But one that hides a pot comes last, or it would take the place at
  // that pot's foot, and look like that pot's.
  in_turn = at_home.sorted_by(tag => tag.hidden_pot(camera, pots) is not none)

  var arranged = List<Tag>()
  for done, tag in in_turn {
    invariant arranged.size == done and every i, it in arranged { it.pot == in_turn[i].pot }

    arranged.push(tag.hung(camera, pots, arranged))
  }

  arranged
}

// A tag hangs straight down. If that would leave the picture, it hangs further toward the middle.
fn Tag.hung(self, camera: Camera, pots: [Pot], others: [Tag]) -> Tag {
  claim result.pot == @pot
  claim every pot in pots { not result.covers(camera.half_way_up(pot)) }
  claim every other in others { not result.overlaps(other) }

  step = (width + margin) * @scale * (if @at.x < camera.width / 2.0 { 1.0 } else { -1.0 })

  // Every column starts below the pots that the tag would hide, so that it never ends up level with
  // one of them. Other tags don't count yet, since those in one column aren't in the next one's
  // way.
  start = @lowered(camera, pots, others: []).at
  for column in 0..columns {
    at = start + Pixel { x: step * F64(column) }
    tag = Tag { ..self, at }.lowered(camera, pots, others: others)
    if tag.bottom() <= camera.height { return tag }
  }

  // No column has room, as when its pot is being carried off the bottom of the picture.
  @lowered(camera, pots, others: others)
}

// Moves the tag straight down until it hides no pot, and overlaps none of the others.
//
// Each move goes strictly down, to just below a pot or a tag. So none of those is in the way twice,
// and the loop ends.
fn Tag.lowered(take self, camera: Camera, pots: [Pot], others: [Tag]) -> Tag {
  var tag = self
  while tag.way_past(camera, pots, others) is some(y) { tag.at.y = y }
  tag
}

// How far down the picture the tag has to go to get past one thing that's in its way, if any is.
fn Tag.way_past(self, camera: Camera, pots: [Pot], others: [Tag]) -> F64? {
  if @hidden_pot(camera, pots) is some(hidden) { return home_of(camera, hidden).y }
  others.first_where(it => @overlaps(it)).map(it => it.bottom())
}
