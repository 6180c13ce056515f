import test_tabs { BrowserTab, TestColor, css, wait }
import ../helpers {
  color_at, gauges, is_chipped, move_pot, news, open_game, open_stacking, pick_night, pixel,
  pixel_of, places, point, throw_at,
}
import ../rules/aim
import ../rules/nights

with test_tabs

// The color at the right edge of a ring that lies on this place.
fn ring_edge(tab: BrowserTab, x: F64, y: F64) -> TestColor {
  color_at(tab, pixel(x, y) + Pixel { x: 17.6 })
}

fn is_chalk(color: TestColor) -> Bool { color.r > 240 and color.g > 220 }
fn is_alarm(color: TestColor) -> Bool { color.r > 240 and color.g < 120 and color.b > 90 }

test "the ring rests on the mark, and during a swing shows where the stick would stop" {
  tab = open_game()
  point(tab, 80.0, 250.0)
  wait(100ms)
  expect is_chalk(ring_edge(tab, 80.0, 250.0))
  tab.pointer_down()
  wait(750ms)
  expect is_chalk(ring_edge(tab, 80.0, 145.0)) and not is_chalk(ring_edge(tab, 80.0, 250.0))
}

test "the ring is red while the stick would fall outside" {
  tab = open_game()
  point(tab, 480.0, 150.0)
  tab.pointer_down()
  wait(50ms)
  expect is_alarm(ring_edge(tab, 480.0, -37.0))
}

test "the ring is red where the stick would stop after chipping a pot" {
  tab = open_game()
  pick_night(tab, "Tight Pack")
  point(tab, 280.0, 290.0)
  wait(100ms)
  expect is_alarm(ring_after(tab, kiln.Spot { x: 280, y: 290 }, nights.season[3].load))
}

// The color at the left edge of a ring that lies where a throw at this mark would stop.
fn ring_after(tab: BrowserTab, mark: kiln.Spot, load: kiln.Load) -> TestColor {
  rest = flight.fly(:pine, aim.straight_at(mark), load).path.last() else panic("It has no path.")
  color_at(tab, pixel_of(tab, rest, beside: Pixel { x: -18.0 }))
}

test "a stick that slides into a pot and drops off the shelf chips nothing, and its ring isn't red" {
  set_time_limit(2m)
  tab = open_stacking("First Fire")
  move_pot(tab, 1, 135, 200)
  move_pot(tab, 5, 935, 150)
  expect places(tab)[0] == (152, 200) and places(tab)[4] == (964, 150)
  load = nights.season[0].load.with_pot_at(0, kiln.Spot { x: 152, y: 200 })
  tab.click("Done")
  wait(500ms)
  point(tab, 144.0, 236.0)
  wait(300ms)
  ring = ring_after(tab, kiln.Spot { x: 144, y: 236 }, load)
  throw_at(tab, [(144, 236)])
  expect news(tab) == "That stick reached pots 1, 2 and 3." and gauges(tab, 1) == ["35", "1"]
  expect is_chalk(ring)
  throw_at(tab, [(944, 186)])
  expect news(tab) == "That stick reached pot 5." and gauges(tab, 5) == ["35", "2"]
  tab.reload()
  expect tab.count(css(".chip-note")) == 0

  // This one flies into the same pot.
  point(tab, 160.0, 270.0)
  wait(300ms)
  expect is_alarm(ring_after(tab, kiln.Spot { x: 160, y: 270 }, load))
  throw_at(tab, [(160, 270)])
  expect news(tab) == "That stick reached pots 1, 2 and 3. It chipped pot 1."
  expect gauges(tab, 1) == ["57", "2"] and is_chipped(tab, 1)
}
