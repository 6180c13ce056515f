import ../rules/kiln { Spot }
import ../rules/nights { NightNumber }
import ../rules/stacking { Drop, after_checked_drops }
import ./camera { end_on, side_on }

test "in any stack, every pot can be picked by its tag" (number: NightNumber, drops: List<Drop>) {
  pots = after_checked_drops(nights.season[number].load, drops).pots
  for camera in [side_on, end_on] {
    for tag in tags.arrange(camera, pots) {
      expect pot_at(camera, pots, tag.at + Pixel { y: 10.0 }, 12.0) == some(tag.pot)
    }
  }
}

test "a press picks the pot that shows there, or one that it only just misses" {
  // The jar hides most of the bottle, whose neck shows beside the jar's.
  pots = nights.season[0].load.with_pot_at(4, Spot { x: 380, y: 95 }).pots
  (jar, bottle, vase) =
    (side_on.foot_of(pots[4]), side_on.foot_of(pots[1]), side_on.foot_of(pots[3]))
  for (pixel, picked) in [
    (jar - Pixel { y: 2.0 }, 4),
    (bottle - Pixel { y: 10.0 }, 4),
    (bottle - Pixel { y: 34.0 }, 1),
    (vase + Pixel { x: 29.0, y: -30.0 }, 3),
  ] {
    expect pot_at(side_on, pots, pixel, 12.0) == some(picked)
  }

  for miss in [Pixel { x: 31.0, y: -30.0 }, Pixel { y: -66.0 }] {
    expect pot_at(side_on, pots, vase + miss, 12.0) is none
  }
}
