// What fits and shows in windows of each shape, from a phone's up.
import test_tabs { BoundingBox, BrowserTab, css, wait }
import ./helpers {
  give_up, is_in_window, kiln, news, open_night, open_phone, open_steady, pick_night, pixel,
  sticks_left, zoom_of,
}
import ./picture/camera { side_on }
import ./rules/kiln as plan { Load }
import ./rules/nights

with test_tabs

test "the fullest night, its help and its dawn all fit the screen" {
  set_time_limit(2m)
  (width, height) = each((340, 640), (844, 390), (820, 1180))
  tab = open_phone(width, height)
  pick_night(tab, "The Great Firing")
  expect not tab.overflows_horizontally(css("html, .order"))
  tab.click("How to play")
  expect not tab.overflows_horizontally(css("dialog"))
  tab.click("Back to the kiln")
  give_up(tab)
  expect not tab.overflows_horizontally(css("html"))
}

const controls = "#kiln, .wood, .choices > button, .news"

test "on a phone held sideways, the woodpile shows beside the whole kiln, and a tap chooses oak" {
  tab = open_night("The Great Firing", phone: (844, 390))
  boxes = tab.bounding_boxes(css(controls))
  expect boxes.size == 6 and boxes.all(box => is_in_window(box, 844, 390))
  tab.tap("Oak, 7 left")
  wait(1s)
  expect tab.attribute("Oak, 7 left", "aria-pressed") == some("true")
  expect sticks_left(tab) == ["Pine 13", "Oak 7"]
}

// Where the ports, and the pots with their gauges, are in the window when they're seen from the
// side.
fn ports_and_pots(tab: BrowserTab, load: Load) -> List<BoundingBox> {
  ports = plan.ports.map(x => (pixel(F64(x), 0.0), 45.0, 85.0, 20.0))
  pots = load.pots.map(pot => {
    foot = pixel(F64(pot.spot.x), F64(pot.spot.y), z: 10.0)
    (foot, 40.0, F64(pot.form.height) * side_on.scale + 8.0, 30.0)
  })

  (picture, zoom) = (tab.bounding_box(kiln()), zoom_of(tab))
  (ports + pots).map(((foot, reach, above, below)) => BoundingBox {
    x: picture.x + (foot.x - reach) * zoom,
    y: picture.y + (foot.y - above) * zoom,
    width: 2.0 * reach * zoom,
    height: (above + below) * zoom,
  })
}

fn expect_all_in_sight(tab: BrowserTab, load: Load, width: Int, height: Int) {
  expect tab.bounding_boxes(css(controls)).all(box => is_in_window(box, width, height))
  expect not tab.overflows_horizontally(css("html, .wood, .news"))
  covers = tab.bounding_boxes(css(".wood, .choices > button, .news, .tonight"))
  for part in ports_and_pots(tab, load) { expect not covers.any(box => box.overlaps(part)) }
}

test "in any wide window, the kiln and its controls show at once, and nothing covers a pot or a port" {
  set_time_limit(3m)
  (width, height) = each(
    (568, 320),
    (667, 375),
    (844, 330),
    (844, 390),
    (956, 440),
    (800, 479),
    (800, 480),
    (1280, 600),
    (1280, 800),
  )

  tab = open_steady(phone: (width, height))
  for night in nights.season {
    pick_night(tab, night.title)
    expect_all_in_sight(tab, night.load, width, height)
  }

  // The news is longer after a stick that reaches many pots, with the stoking stopped.
  tab.click("Oak, 7 left")
  for key in ["d", "space"] { tab.press(key) }
  tab.click("Wait for dawn")
  tab.click("Stop")
  wait(1200ms)
  expect news(tab).size > 75
  expect_all_in_sight(tab, nights.season[4].load, width, height)
}

test "on any phone, the buttons for stacking show without scrolling, and cover nothing" {
  set_time_limit(2m)
  (width, height) = each((320, 568), (375, 553), (360, 640), (390, 800), (568, 320), (844, 390))
  tab = open_phone(width, height)
  tab.set_frame_rate(4)
  for night in ["First Fire", "Tight Pack", "The Great Firing"] {
    pick_night(tab, night)
    opener = tab.bounding_box("Stack the kiln")
    for button in ["Stack the kiln", "Done"] {
      picture = tab.bounding_box(kiln())
      boxes = tab.bounding_boxes(css(".choices button"))
      expect boxes.all(box => is_in_window(box, width, height) and not box.overlaps(picture))
      expect not tab.overflows_horizontally(css("html, .choices button"))
      if button == "Done" {
        expect not tab.bounding_box("Put them back").overlaps(opener)
      }

      tab.tap(button)
    }
  }
}
