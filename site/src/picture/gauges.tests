import test_tabs { BrowserTab, wait }
import ../helpers {
  camera_of, click_at, color_at, foot_at, is_clay, move_pot, news, open_stacking, own_places,
  places, zoom_of,
}
import ../rules/kiln { Spot }
import ../rules/nights
import ./camera
import ./ink { Pixel }
import ./tags

with test_tabs

// Whether the dark ends of both bars show, on the tags of First Fire's pots as they now stand.
fn are_gauges_readable(tab: BrowserTab) -> Bool {
  wait(300ms)
  var load = nights.season[0].load
  for i, (x, y) in places(tab) { load.pots[i].spot = Spot { x, y } }
  tags.arrange(camera_of(tab), load.pots).all(tag => {
    [(-11.0, 6.2), (-11.0, 14.7), (27.0, 6.2), (27.0, 14.7)].all(((x, y)) => {
      color = color_at(tab, (tag.at + Pixel { x, y } * tag.scale) * zoom_of(tab))
      (color.r, color.g, color.b) == (0x33, 0x2a, 0x27)
    })
  })
}

test "a pot is refused if it's too close or the shelf is full, and a full shelf's gauges all show" {
  set_time_limit(2m)
  tab = open_stacking("First Fire")
  tab.resize(each(1280, 390), 800, pixel_ratio: 2.0)
  move_pot(tab, 4, 380, 112)
  expect news(tab) == "That's too close to pot 2." and places(tab) == own_places
  move_pot(tab, 4, 380, 111)
  move_pot(tab, 3, 380, 230)
  move_pot(tab, 1, 380, 50)
  expect news(tab) == "That shelf is full."
  expect places(tab) == [(180, 150), (380, 150), (380, 230), (380, 111), (980, 150)]
  move_pot(tab, 3, 390, 240)
  expect places(tab)[2] == (390, 240) and are_gauges_readable(tab)
}

// Whether Falling Ash's cup shows at its own place, from its foot to its rim.
fn is_cup_showing(tab: BrowserTab) -> Bool {
  wait(300ms)
  [-3.0, -9.0, -15.6, -24.0].all(
    down => is_clay(color_at(tab, foot_at(tab, (380, 220), right: -3.0, down: down)))
  )
}

test "gauges that would hide the pot in front hang below it, and each pot can be chosen" {
  set_time_limit(2m)
  tab = open_stacking("Falling Ash")
  move_pot(tab, 2, 380, 260)
  expect is_cup_showing(tab)
  click_at(tab, foot_at(tab, (380, 220), down: -15.6))
  expect news(tab).ends_with("lift pot 3 with Space.")

  // The cup keeps its own gauges at its foot, and the bottle's string goes past them.
  expect color_at(tab, foot_at(tab, (380, 260), down: 31.0)).b > 120
  click_at(tab, foot_at(tab, (380, 220), right: 14.0, down: 40.0))
  expect news(tab).ends_with("lift pot 2 with Space.")
  click_at(tab, foot_at(tab, (380, 220), down: 17.0))
  expect news(tab).ends_with("lift pot 3 with Space.")
  tab.click("Done")
  expect is_cup_showing(tab)
}

test "three pots in a row all show with their gauges, which go back to their feet with the pots" {
  set_time_limit(2m)
  (width, scale) = each((1280, camera.side_on.scale), (390, camera.end_on.scale))
  tab = open_stacking("First Fire")
  tab.resize(width, 800, pixel_ratio: 2.0)
  for (pot, y) in [(4, 260), (3, 215), (2, 170)] { move_pot(tab, pot, 380, y) }
  expect are_gauges_readable(tab)
  for (y, height) in [(260, 44.0), (215, 22.0), (170, 42.0)] {
    expect is_clay(color_at(tab, foot_at(tab, (380, y), right: -2.0, down: -height / 2.0 * scale)))
  }

  tab.click("Put them back")
  expect places(tab) == own_places and are_gauges_readable(tab)
}
