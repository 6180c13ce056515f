import ../rules/kiln { Load, Spot }
import ../rules/nights { NightNumber }
import ../rules/potluck
import ../rules/stacking { Drop, after_checked_drops }
import ./camera { end_on, side_on }

test "at a night's own stack, every tag is at its pot's foot" {
  for night in nights.season + [potluck.night(0)] {
    for camera in [side_on, end_on] {
      expect arrange(camera, night.load.pots).all(tag => tag.at == tag.home)
    }
  }
}

// With its border, a tag is drawn a little over 67 by 22. These checks measure for themselves on
// purpose, so that a slip in the layout's own measures shows.
fn is_drawn_over(at: Pixel, scale: F64, pixel: Pixel) -> Bool {
  inside = (pixel - at) / scale
  inside.x.abs() <= 33.6 and 0.0 <= inside.y <= 22.2
}

fn expect_readable(load: Load) {
  for camera in [side_on, end_on] {
    arranged = arrange(camera, load.pots)
    for i, tag in arranged {
      expect tag.at.y + 22.2 * tag.scale < camera.height
      expect 33.6 * tag.scale < tag.at.x < camera.width - 33.6 * tag.scale
      expect tag.at.x == tag.home.x or arranged.any(it => it.at.y + 46.0 * it.scale > camera.height)
      for other in arranged[..i] {
        apart = (tag.at - other.at) / tag.scale
        expect apart.x.abs() >= 67.2 or apart.y.abs() >= 22.2
      }

      for pot in load.pots {
        foot = camera.at(F64(pot.spot.x), F64(pot.spot.y), z: 10.0)
        middle = foot - Pixel { y: F64(pot.form.height) * camera.scale / 2.0 }
        expect not is_drawn_over(tag.at, tag.scale, middle)

        // A pot's foot bulges up to 3 centimeters below its middle.
        if is_drawn_over(tag.home, tag.scale, middle) {
          expect tag.at.y - 1.0 > foot.y + 3.0 * camera.scale
        }
      }
    }
  }
}

test "in any stack, the tags are apart, hide no pot, and are in the picture" (
  number: NightNumber,
  drops: List<Drop>,
) {
  expect_readable(after_checked_drops(nights.season[number].load, drops))
}

test "with Tight Pack crowded at its foot, the tags are apart, hide no pot, and are in the picture" {
  spots = [
    (147, 188), (190, 185), (253, 218), (364, 141), (300, 214), (352, 50), (270, 262), (400, 80),
    (160, 145),
  ]

  var load = nights.season[3].load
  for i, (x, y) in spots { load.pots[i].spot = Spot { x, y } }
  expect stacking.is_sound(load)
  expect_readable(load)
}

// A search for the lowest tag found these stacks of In the Lee. In the second, a tag has to go two
// columns to the side.
const crowded_stacks: List<List<(Int, Int)>> = [
  [(553, 106), (147, 110), (175, 166), (203, 111), (601, 141), (398, 130), (347, 124), (552, 159)],
  [(602, 145), (347, 112), (394, 137), (208, 60), (554, 140), (186, 112), (349, 76), (149, 66)],
]

test "a tag that has no room below hangs to one side, and stays in the picture" {
  var load = nights.season[2].load
  for i, (x, y) in crowded_stacks[each(0..2)] { load.pots[i].spot = Spot { x, y } }
  expect stacking.is_sound(load) and arrange(end_on, load.pots).any(tag => tag.at.x != tag.home.x)
  expect_readable(load)
}
