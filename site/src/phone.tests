import test_tabs { BoundingBox, BrowserTab, css, wait }
import ./helpers {
  advice, foot_at, gauges, give_up, kiln, news, open_night, open_phone, open_steady, pick_night,
  pixel, pixel_of, places, slide_to, sticks_left, touch, zoom_of,
}
import ./picture/camera { side_on }
import ./picture/ink { Pixel }
import ./rules/flight { Point }
import ./rules/kiln as plan { Load }
import ./rules/nights

with test_tabs

test "on a phone the kiln climbs up the screen, and a finger throws at the place it touches" {
  tab = open_phone(390, 800)
  wait(200ms)

  // This is the middle of the top lane. It's written out on purpose, to check the upright camera.
  tab.finger_down(kiln(), 174.0, 177.0)
  wait(750ms)
  tab.finger_up()
  wait(1200ms)
  expect news(tab) == "That stick reached pot 5."
  expect tab.texts(css(".heat .reading b"))[4] == "31"
}

test "the fullest night, its help and its dawn all fit the screen" {
  set_time_limit(2m)
  (width, height) = each((340, 640), (844, 390), (820, 1180))
  tab = open_phone(width, height)
  pick_night(tab, "The Great Firing")
  expect not tab.overflows_horizontally(css("html, .order"))
  tab.click("How to play")
  expect not tab.overflows_horizontally(css("dialog"))
  tab.click("Back to the kiln")
  give_up(tab)
  expect not tab.overflows_horizontally(css("html"))
}

fn is_in_window(box: BoundingBox, width: Int, height: Int) -> Bool {
  box.x >= 0.0
    and box.y >= 0.0
    and box.x + box.width <= F64(width)
    and box.y + box.height <= F64(height)
}

const controls = "#kiln, .wood, .choices > button, .news"

test "on a phone held sideways, the woodpile shows beside the whole kiln, and a tap chooses oak" {
  tab = open_night("The Great Firing", phone: (844, 390))
  boxes = tab.bounding_boxes(css(controls))
  expect boxes.size == 6 and boxes.all(box => is_in_window(box, 844, 390))
  tab.tap("Oak, 7 left")
  wait(1s)
  expect tab.attribute("Oak, 7 left", "aria-pressed") == some("true")
  expect sticks_left(tab) == ["Pine 13", "Oak 7"]
}

// Where the ports, and the pots with their gauges, are in the window when they're seen from the
// side.
fn ports_and_pots(tab: BrowserTab, load: Load) -> List<BoundingBox> {
  ports = plan.ports.map(x => (pixel(F64(x), 0.0), 45.0, 85.0, 20.0))
  pots = load.pots.map(pot => {
    foot = pixel(F64(pot.spot.x), F64(pot.spot.y), z: 10.0)
    (foot, 40.0, F64(pot.form.height) * side_on.scale + 8.0, 30.0)
  })

  (picture, zoom) = (tab.bounding_box(kiln()), zoom_of(tab))
  (ports + pots).map(((foot, reach, above, below)) => BoundingBox {
    x: picture.x + (foot.x - reach) * zoom,
    y: picture.y + (foot.y - above) * zoom,
    width: 2.0 * reach * zoom,
    height: (above + below) * zoom,
  })
}

fn expect_all_in_sight(tab: BrowserTab, load: Load, width: Int, height: Int) {
  expect tab.bounding_boxes(css(controls)).all(box => is_in_window(box, width, height))
  expect not tab.overflows_horizontally(css("html, .wood, .news"))
  covers = tab.bounding_boxes(css(".wood, .choices > button, .news, .tonight"))
  for part in ports_and_pots(tab, load) { expect not covers.any(box => box.overlaps(part)) }
}

test "in any wide window, the kiln and its controls show at once, and nothing covers a pot or a port" {
  set_time_limit(3m)
  (width, height) = each(
    (568, 320),
    (667, 375),
    (844, 330),
    (844, 390),
    (956, 440),
    (800, 479),
    (800, 480),
    (1280, 600),
    (1280, 800),
  )

  tab = open_steady(phone: (width, height))
  for night in nights.season {
    pick_night(tab, night.title)
    expect_all_in_sight(tab, night.load, width, height)
  }

  // The news is longer after a stick that reaches many pots, with the stoking stopped.
  tab.click("Oak, 7 left")
  for key in ["d", "space"] { tab.press(key) }
  tab.click("Wait for dawn")
  tab.click("Stop")
  wait(1200ms)
  expect news(tab).size > 75
  expect_all_in_sight(tab, nights.season[4].load, width, height)
}

test "on any phone, the buttons for stacking show without scrolling, and cover nothing" {
  set_time_limit(2m)
  (width, height) = each((320, 568), (375, 553), (360, 640), (390, 800), (568, 320), (844, 390))
  tab = open_phone(width, height)
  tab.set_frame_rate(4)
  for night in ["First Fire", "Tight Pack", "The Great Firing"] {
    pick_night(tab, night)
    opener = tab.bounding_box("Stack the kiln")
    for button in ["Stack the kiln", "Done"] {
      picture = tab.bounding_box(kiln())
      boxes = tab.bounding_boxes(css(".choices button"))
      expect boxes.all(box => is_in_window(box, width, height) and not box.overlaps(picture))
      expect not tab.overflows_horizontally(css("html, .choices button"))
      if button == "Done" {
        expect not tab.bounding_box("Put them back").overlaps(opener)
      }

      tab.tap(button)
    }
  }
}

test "a finger drags a pot to another shelf, but a tap or a canceled touch moves nothing" {
  set_time_limit(2m)
  (width, height) = each((390, 800), (844, 390))
  tab = open_night("The Great Firing", phone: (width, height))
  expect is_in_window(tab.bounding_box("Stack the kiln"), width, height)
  tab.tap("Stack the kiln")
  (from, to) = (foot_at(tab, (780, 70)), foot_at(tab, (380, 150)))
  touch(tab, from - Pixel { y: 8.0 })
  tab.finger_up()
  expect places(tab)[6] == (780, 70) and advice(tab) == nights.season[4].advice
  for is_canceled in [true, false] {
    touch(tab, from)
    slide_to(tab, to)
    expect news(tab) == "Pot 7 can stand here."
    if is_canceled { tab.cancel_touch() } else { tab.finger_up() }
    expect places(tab)[6] == (if is_canceled { (780, 70) } else { (380, 150) })
    expect news(tab).starts_with("Drag a pot")
  }

  tab.tap("Done")
  expect advice(tab).starts_with("Your own stack.") and sticks_left(tab) == ["Pine 13", "Oak 7"]
}

test "a finger changes two cups round, but not if the touch is canceled or the page is reloaded" {
  set_time_limit(2m)
  tab = open_night("The Great Firing", phone: (390, 800))
  own = places(tab)
  tab.tap("Stack the kiln")
  hold_pot_4_on_7(tab)
  tab.cancel_touch()
  expect places(tab) == own and news(tab).starts_with("Drag a pot")
  hold_pot_4_on_7(tab)
  tab.reload()
  tab.finger_up()
  expect places(tab) == own and advice(tab) == nights.season[4].advice

  tab.tap("Stack the kiln")
  hold_pot_4_on_7(tab)
  tab.finger_up()
  expect news(tab) == "Pots 4 and 7 changed places."
  tab.reload()
  var changed = copy own
  (changed[3], changed[6]) = ((780, 70), (380, 225))
  expect places(tab) == changed and advice(tab).starts_with("Your own stack.")
  orders = tab.texts(css(".order .heading strong"))
  expect orders[3] == "Peach blush" and orders[6] == "Amber"

  touch(tab, pixel_of(tab, Point { x: 280.0, y: 225.0 }))
  tab.finger_up()
  wait(1500ms)
  expect gauges(tab, 7) == ["31", "4"] and gauges(tab, 4) == ["0", "0"]
}

fn hold_pot_4_on_7(tab: BrowserTab) {
  (from, to) = (foot_at(tab, (380, 225)), foot_at(tab, (780, 70)))
  touch(tab, from)
  slide_to(tab, to)
  expect news(tab) == "Pot 4 would change places with pot 7."
}
