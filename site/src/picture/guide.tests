import test_tabs { BrowserTab, TestColor, wait }
import ../helpers { open_game, pick_night, pixel, point }
import ../rules/aim
import ../rules/nights

with test_tabs

// The color at the right edge of a ring that lies on this place.
fn ring_edge(tab: BrowserTab, x: F64, y: F64) -> TestColor {
  (left, top) = pixel(x, y)
  tab.color_at(helpers.kiln(), left + 17.6, top)
}

fn is_chalk(color: TestColor) -> Bool { color.r > 240 and color.g > 220 }
fn is_alarm(color: TestColor) -> Bool { color.r > 240 and color.g < 120 and color.b > 90 }

test "the ring rests on the mark, and during a swing shows where the stick would stop" {
  tab = open_game()
  point(tab, 80.0, 250.0)
  wait(100ms)
  expect is_chalk(ring_edge(tab, 80.0, 250.0))
  tab.pointer_down()
  wait(750ms)
  expect is_chalk(ring_edge(tab, 80.0, 145.0)) and not is_chalk(ring_edge(tab, 80.0, 250.0))
}

test "the ring is red while the stick would fall outside" {
  tab = open_game()
  point(tab, 480.0, 150.0)
  tab.pointer_down()
  wait(50ms)
  expect is_alarm(ring_edge(tab, 480.0, -37.0))
}

test "the ring is red where the stick would stop after chipping a pot" {
  tab = open_game()
  pick_night(tab, "Tight Pack")
  point(tab, 280.0, 290.0)
  wait(100ms)
  toss = aim.straight_at(kiln.Spot { x: 280, y: 290 })
  rest = flight.fly(:pine, toss, nights.season[3].load).path.last() else panic("It has no path.")
  at = camera.side_on.see(rest)
  expect is_alarm(tab.color_at(helpers.kiln(), at.x - 18.0, at.y))
}
