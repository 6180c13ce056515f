import test_tabs { BrowserTab, TestColor, wait }
import ../helpers {
  behind, carry_pot, color_at, foot_at, is_clay, news, open_night, open_stacking, pixel, press_keys,
  reload_with,
}
import ./camera

with test_tabs

fn is_shaded(tab: BrowserTab, x: F64, y: F64, z: F64 = 0.0) -> Bool {
  found = color_at(tab, pixel(x, y, z: z))
  found.b > found.r
}

test "only while stacking, the floor and the shelves uphill of a jar are shaded, and the cards say so" {
  set_time_limit(2m)
  tab = open_night("First Fire")
  reload_with(tab, [(180, 60), (380, 60), (580, 229), (780, 90), (180, 200)])
  tab.click("Stack the kiln")
  wait(300ms)
  expect behind(tab) == ["3: Behind pot 5"]
  expect is_shaded(tab, 470.0, 174.0) and is_shaded(tab, 470.0, 226.0)
  expect not is_shaded(tab, 470.0, 168.0) and not is_shaded(tab, 470.0, 232.0)
  expect is_shaded(tab, 676.0, 200.0) and not is_shaded(tab, 684.0, 200.0)
  expect is_shaded(tab, 380.0, 226.0, z: 10.0) and not is_shaded(tab, 380.0, 232.0, z: 10.0)
  expect not is_shaded(tab, 110.0, 200.0)

  // The shade goes with the jar as it's carried.
  press_keys(tab, "a space down")
  wait(300ms)
  expect behind(tab) == [] and is_shaded(tab, 470.0, 168.0) and not is_shaded(tab, 470.0, 226.0)
  tab.click("Done")
  wait(300ms)
  expect behind(tab) == [] and not is_shaded(tab, 470.0, 200.0)
}

// The color of the mark above the jar, if the jar is drawn at this place.
fn mark(tab: BrowserTab, x: F64, y: F64) -> TestColor {
  wait(300ms)
  color_at(tab, pixel(x, y, z: 10.0 + (62.0 * 1.2 + 14.0) / 0.9))
}

test "a carried pot is drawn where it would stand, or with a red cross where it would be refused" {
  set_time_limit(2m)
  tab = open_stacking("First Fire")
  press_keys(tab, "a space left left left left")
  expect mark(tab, 964.0, 150.0) == TestColor { r: 255, g: 244, b: 220, a: 255 }
  expect color_at(tab, pixel(940.0, 150.0, z: 55.0)).g > 100
    and color_at(tab, pixel(1008.0, 150.0, z: 55.0)).g < 100
  tab.press("left")
  expect mark(tab, 930.0, 150.0) == TestColor { r: 255, g: 93, b: 108, a: 255 }
  expect color_at(tab, pixel(910.0, 150.0, z: 55.0)).g > 100

  // This is the top edge of its tag.
  expect color_at(tab, pixel(930.0, 150.0, z: 2.0)) == mark(tab, 930.0, 150.0)
}

// The colors at these offsets from the foot of a pot at this place, in the camera's pixels.
fn colors_around(tab: BrowserTab, place: (Int, Int), offsets: [(F64, F64)]) -> List<TestColor> {
  wait(300ms)
  offsets.map(((right, down)) => color_at(tab, foot_at(tab, place, right: right, down: down)))
}

test "on a full shelf, a carried pot and its cross are in front of the other pots' gauges" {
  set_time_limit(2m)
  (width, scale) = each((1280, camera.side_on.scale), (390, camera.end_on.scale))
  tab = open_night("First Fire")
  tab.resize(width, 800, pixel_ratio: 2.0)
  reload_with(tab, [(180, 150), (380, 150), (380, 210), (380, 90), (980, 150)])
  tab.click("Stack the kiln")
  body = [(-8.0, -8.0), (-8.0, -14.0), (0.0, -8.0), (0.0, -14.0), (0.0, -20.0), (5.0, -14.0)].map(
    ((x, y)) => (x * scale, y * scale)
  )
  cross = [(0.0, 0.0), (-5.0, -3.2), (5.0, -3.2), (-5.0, 3.2), (5.0, 3.2)].map(
    ((x, y)) => (x, y - 30.0 * scale - 14.0)
  )
  for place in [(380, 45), (340, 110)] {
    carry_pot(tab, 1, place.0, place.1)
    expect news(tab) == "Pot 1 can't stand here."
    expect colors_around(tab, place, body).all(is_clay)
    expect colors_around(tab, place, cross)
      == List.filled(5, TestColor { r: 255, g: 93, b: 108, a: 255 })
    tab.pointer_up()
    expect news(tab) == "That shelf is full."
  }

  carry_pot(tab, 1, 380, 119)
  expect news(tab) == "Pot 1 would change places with pot 4."
  expect colors_around(tab, (380, 90), body).all(is_clay)
}
