import test_tabs { BoundingBox, BrowserTab, css, open_blank_tab, wait }
import ./helpers { give_up, kiln, news, pick_night, sticks_left }

with test_tabs

fn open_phone(width: Int, height: Int) -> BrowserTab {
  tab = open_blank_tab()
  tab.add_touch_screen()
  tab.resize(width, height)
  tab.set_frame_rate(20)
  tab.visit("/")
  tab
}

test "on a phone the kiln climbs up the screen, and a finger throws at the place it touches" {
  tab = open_phone(390, 800)
  wait(200ms)

  // This is the middle of the top lane.
  tab.finger_down(kiln(), 174.0, 177.0)
  wait(750ms)
  tab.finger_up()
  wait(1200ms)
  expect news(tab) == "That stick reached pot 5."
  expect tab.texts(css(".heat .reading b"))[4] == "31"
}

test "the fullest night, its help and its dawn all fit the screen" {
  set_time_limit(2m)
  (width, height) = each((340, 640), (844, 390), (820, 1180))
  tab = open_phone(width, height)
  pick_night(tab, "The Great Firing")
  expect not tab.overflows_horizontally(css("html, .order"))
  tab.click("How to play")
  expect not tab.overflows_horizontally(css("dialog"))
  tab.click("Back to the kiln")
  give_up(tab)
  expect not tab.overflows_horizontally(css("html"))
}

fn is_in_window(box: BoundingBox, width: Int, height: Int) -> Bool {
  box.x >= 0.0
    and box.y >= 0.0
    and box.x + box.width <= F64(width)
    and box.y + box.height <= F64(height)
}

const controls = "#kiln, .wood, .choices > button, .news"

test "on a phone held sideways, the woodpile shows beside the whole kiln, and a tap chooses oak" {
  tab = open_phone(844, 390)
  tab.click("Steady hand")
  pick_night(tab, "The Great Firing")
  boxes = tab.bounding_boxes(css(controls))
  expect boxes.size == 5 and boxes.all(box => is_in_window(box, 844, 390))
  tab.tap("Oak, 7 left")
  wait(1s)
  expect tab.attribute("Oak, 7 left", "aria-pressed") == some("true")
  expect sticks_left(tab) == ["Pine 13", "Oak 7"]
}
