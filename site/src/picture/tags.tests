import ../rules/kiln { Load, Spot }
import ../rules/nights
import ../rules/potluck
import ../rules/stacking { Drop, NightNumber, after_drops }
import ./camera { end_on, side_on }

test "at a night's own stack, every tag is at its pot's foot" {
  for night in nights.season + [potluck.night(0)] {
    for camera in [side_on, end_on] {
      expect arrange(camera, night.load.pots).all(tag => tag.at == tag.home)
    }
  }
}

// With its border, a tag is drawn a little over 67 by 22.
fn expect_readable(load: Load) {
  for camera in [side_on, end_on] {
    arranged = arrange(camera, load.pots)
    for i, tag in arranged {
      expect tag.at.x == tag.home.x and tag.at.y + 22.2 * tag.scale < camera.height
      for other in arranged[..i] {
        apart = (tag.at - other.at) / tag.scale
        expect apart.x.abs() >= 67.2 or apart.y.abs() >= 22.2
      }
    }
  }
}

test "in any stack, the tags are apart and in the picture" (
  number: NightNumber,
  drops: List<Drop>,
) {
  expect_readable(after_drops(nights.season[number].load, drops))
}

test "so they are with all of Tight Pack's pots crowded onto its three lowest shelves" {
  spots = [
    (147, 188), (190, 185), (253, 218), (364, 141), (300, 214), (352, 50), (270, 262), (400, 80),
    (160, 145),
  ]

  var load = nights.season[3].load
  for i, (x, y) in spots { load.pots[i].spot = Spot { x, y } }
  expect stacking.is_sound(load)
  expect_readable(load)
}
