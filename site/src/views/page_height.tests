import test_tabs { BrowserTab, css, wait }
import ../helpers { click_at, move_pot, open_night, pick_night, pixel_of, places, sticks_left }
import ../rules/flight { Point }

with test_tabs

fn height_of(tab: BrowserTab) -> F64 { tab.bounding_box(css("html")).height }

test "the height that a press keeps is forgotten when the window changes its size" {
  set_time_limit(2m)
  tab = open_night("First Fire")
  at_first = height_of(tab)
  tab.resize(390, 800)
  click_at(tab, pixel_of(tab, Point { x: 80.0, y: 150.0 }))
  wait(1200ms)
  expect sticks_left(tab) == ["Pine 10"] and height_of(tab) > at_first
  tab.resize(1280, 800)
  expect height_of(tab) == at_first
}

test "the height that a press keeps is forgotten when another night is chosen" {
  set_time_limit(2m)
  tab = open_night("The Great Firing")
  tab.resize(390, 800)
  tab.click("Stack the kiln")
  move_pot(tab, 7, 380, 150)
  expect places(tab)[6] == (380, 150)
  kept = height_of(tab)
  pick_night(tab, "First Fire")
  shorter = height_of(tab)
  tab.reload()
  expect shorter < kept and shorter == height_of(tab)
}
