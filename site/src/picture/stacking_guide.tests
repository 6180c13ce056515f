import test_tabs { BrowserTab, TestColor, wait }
import ../helpers { behind, open_night, pixel, press_keys, reload_with }

with test_tabs

// The color of a place on the floor, or this far above it.
fn color(tab: BrowserTab, x: F64, y: F64, z: F64 = 0.0) -> TestColor {
  (left, top) = pixel(x, y)
  tab.color_at(helpers.kiln(), left, top - 0.9 * z)
}

fn is_shaded(tab: BrowserTab, x: F64, y: F64, z: F64 = 0.0) -> Bool {
  found = color(tab, x, y, z: z)
  found.b > found.r
}

test "only while stacking, the floor and the shelves uphill of a jar are shaded, and the cards say so" {
  set_time_limit(2m)
  tab = open_night("First Fire")
  reload_with(tab, [(180, 60), (380, 60), (580, 229), (780, 90), (180, 200)])
  tab.click("Stack the kiln")
  wait(300ms)
  expect behind(tab) == ["3: Behind pot 5"]
  expect is_shaded(tab, 470.0, 174.0) and is_shaded(tab, 470.0, 226.0)
  expect not is_shaded(tab, 470.0, 168.0) and not is_shaded(tab, 470.0, 232.0)
  expect is_shaded(tab, 676.0, 200.0) and not is_shaded(tab, 684.0, 200.0)
  expect is_shaded(tab, 380.0, 226.0, z: 10.0) and not is_shaded(tab, 380.0, 232.0, z: 10.0)
  expect not is_shaded(tab, 110.0, 200.0)

  // The shade goes with the jar as it's carried.
  press_keys(tab, "a space down")
  wait(300ms)
  expect behind(tab) == [] and is_shaded(tab, 470.0, 168.0) and not is_shaded(tab, 470.0, 226.0)
  tab.click("Done")
  wait(300ms)
  expect behind(tab) == [] and not is_shaded(tab, 470.0, 200.0)
}

// The color of the mark above the jar, if the jar is drawn at this place.
fn mark(tab: BrowserTab, x: F64, y: F64) -> TestColor {
  wait(300ms)
  color(tab, x, y, z: 10.0 + (62.0 * 1.2 + 14.0) / 0.9)
}

test "a carried pot is drawn where it would stand, or with a red cross where it would be refused" {
  set_time_limit(2m)
  tab = open_night("First Fire")
  tab.click("Stack the kiln")
  press_keys(tab, "a space left left left left")
  expect mark(tab, 964.0, 150.0) == TestColor { r: 255, g: 244, b: 220, a: 255 }
  expect color(tab, 940.0, 150.0, z: 55.0).g > 100 and color(tab, 1008.0, 150.0, z: 55.0).g < 100
  tab.press("left")
  expect mark(tab, 930.0, 150.0) == TestColor { r: 255, g: 93, b: 108, a: 255 }
  expect color(tab, 910.0, 150.0, z: 55.0).g > 100

  // This is the top edge of its tag.
  expect color(tab, 930.0, 150.0, z: 2.0) == mark(tab, 930.0, 150.0)
}
