// Where each pot's tag goes. A tag is the plate at a pot's foot that has its number and its gauges,
// so it's what README.md calls that pot's "gauges". gauges.stet draws it.
import ../rules/kiln { Pot }
import ./camera { Camera }
import ./ink { Pixel }

pub const width = 66.0
pub const height = 21.0

// This much is kept clear beside and below a tag, for its border.
const margin = 2.0

// Where the tag of the pot that has this position in the load goes. `at` is the middle of its top
// edge, and `home` is where that would be with nothing in the way.
pub data Tag { pot: Int, home: Pixel, at: Pixel, scale: F64 }

fn Tag.left(self) -> F64 { @at.x - (width + margin) / 2.0 * @scale }
fn Tag.right(self) -> F64 { @at.x + (width + margin) / 2.0 * @scale }
fn Tag.bottom(self) -> F64 { @at.y + (height + margin) * @scale }

pub fn Tag.covers(self, pixel: Pixel) -> Bool {
  @left() <= pixel.x <= @right() and @at.y <= pixel.y <= @bottom()
}

fn Tag.overlaps(self, other: Tag) -> Bool {
  @left() < other.right()
    and other.left() < @right()
    and @at.y < other.bottom()
    and other.at.y < @bottom()
}

// Of the pots that this tag would hide, the one that's furthest in front.
fn Tag.hidden_pot(self, camera: Camera, pots: [Pot]) -> Pot? {
  hidden = pots.filter(pot => @covers(camera.half_way_up(pot)))
  hidden.max_by(pot => camera.foot_of(pot).y.to_int_clamped())
}

fn home_of(camera: Camera, pot: Pot) -> Pixel {
  camera.foot_of(pot) + Pixel { y: 6.0 * camera.scale }
}

// Each tag goes at its pot's foot, or as little below that as will clear the tags that were placed
// before it, and any pot that it would hide.
pub fn arrange(camera: Camera, pots: [Pot]) -> List<Tag> {
  // Every pot has a tag, and no tag covers another.
  claim result.size == pots.size
  claim every i in 0..pots.size {
    any tag in result { tag.pot == i }
  }

  claim every i, tag in result {
    every other in result[..i] { not tag.overlaps(other) }
  }

  // Nor does any hide a pot.
  claim every tag in result {
    every pot in pots { not tag.covers(camera.half_way_up(pot)) }
  }

  at_home = List.filled_by(pots.size, pot => {
    home = home_of(camera, pots[pot])
    Tag { pot, home, at: home, scale: min(camera.scale * 1.15, 1.0) }
  })

  // They go from back to front. But one that hides a pot comes last, or it would take the place at
  // that pot's foot, and look like that pot's.
  in_turn = at_home.sorted_by(tag => {
    (tag.hidden_pot(camera, pots) is not none, tag.home.y.to_int_clamped())
  })

  var arranged = List<Tag>()
  for done, tag in in_turn {
    invariant arranged.size == done and every i, it in arranged { it.pot == in_turn[i].pot }

    arranged.push(tag.hung(camera, pots, arranged))
  }

  arranged
}

// A tag hangs straight down. If that would leave the picture, it hangs further toward the middle.
fn Tag.hung(self, camera: Camera, pots: [Pot], others: [Tag]) -> Tag {
  step = (width + margin) * @scale * (if @at.x < camera.width / 2.0 { 1.0 } else { -1.0 })
  below_pots = @lowered(camera, pots, []).at
  for column in 0..3 {
    at = below_pots + Pixel { x: step * F64(column) }
    tag = Tag { ..self, at }.lowered(camera, pots, others)
    if tag.bottom() <= camera.height { return tag }
  }

  // Its pot is being carried off the bottom of the picture.
  @lowered(camera, pots, others)
}

fn Tag.lowered(take self, camera: Camera, pots: [Pot], others: [Tag]) -> Tag {
  var tag = self
  loop {
    if tag.hidden_pot(camera, pots) is some(hidden) {
      tag.at.y = home_of(camera, hidden).y
    } else if others.first_where(it => tag.overlaps(it)) is some(other) {
      tag.at.y = other.bottom()
    } else {
      return tag
    }
  }
}
