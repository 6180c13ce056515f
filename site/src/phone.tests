import test_tabs { BrowserTab, css, open_blank_tab, wait }
import ./helpers { give_up, kiln, news, pick_night }

with test_tabs

fn open_phone(width: Int, height: Int) -> BrowserTab {
  tab = open_blank_tab()
  tab.add_touch_screen()
  tab.resize(width, height)
  tab.set_frame_rate(20)
  tab.visit("/")
  tab
}

test "on a phone the kiln climbs up the screen, and a finger throws at the place it touches" {
  tab = open_phone(390, 800)
  wait(200ms)

  // This is the middle of the top lane.
  tab.finger_down(kiln(), 174.0, 177.0)
  wait(750ms)
  tab.finger_up()
  wait(1200ms)
  expect news(tab) == "That stick reached pot 5."
  expect tab.texts(css(".heat .reading b"))[4] == "31"
}

test "the fullest night, its help and its dawn all fit the screen" {
  set_time_limit(2m)
  (width, height) = each((340, 640), (844, 390), (820, 1180))
  tab = open_phone(width, height)
  pick_night(tab, "The Great Firing")
  expect not tab.overflows_horizontally(css("html, .order"))
  tab.click("How to play")
  expect not tab.overflows_horizontally(css("dialog"))
  tab.click("Back to the kiln")
  give_up(tab)
  expect not tab.overflows_horizontally(css("html"))
}
