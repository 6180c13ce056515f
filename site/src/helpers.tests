// What the page tests share.
import json
import test_tabs { BoundingBox, BrowserTab, TestColor, css, open_blank_tab, wait }
import ./picture/camera { Camera }
import ./picture/ink { Pixel }
import ./rules/flight { Point }
import ./rules/kiln { Form, Spot }
import ./rules/logbook { Logbook }
import ./rules/nights

pub fn kiln() -> Text { css("#kiln") }

// Twenty frames a second is quick to test, and each moves the swing by 13 centimeters.
pub fn open_game() -> BrowserTab {
  tab = open_blank_tab()
  tab.set_frame_rate(20)
  tab.visit("/")
  wait(200ms)
  tab
}

pub fn open_phone(width: Int, height: Int) -> BrowserTab {
  tab = open_blank_tab()
  tab.add_touch_screen()
  tab.resize(width, height)
  tab.set_frame_rate(20)
  tab.visit("/")
  tab
}

// Tabs share their settings, so another may have turned it on already.
pub fn turn_on_steady_hand(tab: BrowserTab) {
  if tab.attribute("Steady hand", "aria-pressed") == some("false") { tab.click("Steady hand") }
}

// With a steady hand there's no swing to time, so four frames a second are enough.
pub fn open_steady(phone: (Int, Int)? = none) -> BrowserTab {
  tab = if phone is some((width, height)) { open_phone(width, height) } else { open_game() }
  tab.set_frame_rate(4)
  turn_on_steady_hand(tab)
  tab
}

pub fn pick_night(tab: BrowserTab, name: Str) {
  tab.click("Nights")
  tab.click(name)
}

pub fn open_night(name: Str, phone: (Int, Int)? = none) -> BrowserTab {
  tab = open_steady(phone: phone)
  pick_night(tab, name)
  tab
}

pub fn open_stacking(night: Str) -> BrowserTab {
  tab = open_night(night)
  tab.click("Stack the kiln")
  tab
}

// Where a place on the floor, or this far above it, shows on the canvas in a window of the usual
// size. The camera's figures are written out on purpose, so that a slip in camera.stet shows.
pub fn pixel(x: F64, y: F64, z: F64 = 0.0) -> Pixel {
  Pixel { x: 92.0 + 0.925 * x + 0.36 * y, y: 514.0 - 0.155 * x - 0.68 * y - 0.9 * z }
}

pub fn camera_of(tab: BrowserTab) -> Camera {
  box = tab.bounding_box(kiln())
  camera.fitting(box.width, box.height)
}

// How many of the window's pixels there are to each of the camera's.
pub fn zoom_of(tab: BrowserTab) -> F64 { tab.bounding_box(kiln()).width / camera_of(tab).width }

// Where a point shows on the canvas, in a window of any size. `beside` is in the camera's pixels.
pub fn pixel_of(tab: BrowserTab, place: Point, beside: Pixel = Pixel {}) -> Pixel {
  (camera_of(tab).see(place) + beside) * zoom_of(tab)
}

// The same for the foot of a pot that stands at this place.
pub fn foot_at(tab: BrowserTab, place: (Int, Int), right: F64 = 0.0, down: F64 = 0.0) -> Pixel {
  foot = Point { x: F64(place.0), y: F64(place.1), z: 10.0 }
  pixel_of(tab, foot, beside: Pixel { x: right, y: down })
}

pub fn color_at(tab: BrowserTab, at: Pixel) -> TestColor { tab.color_at(kiln(), at.x, at.y) }
pub fn mouse_to(tab: BrowserTab, at: Pixel) { tab.point_at(kiln(), at.x, at.y) }
pub fn point(tab: BrowserTab, x: F64, y: F64) { mouse_to(tab, pixel(x, y)) }

pub fn touch(tab: BrowserTab, at: Pixel, finger: Int = 1) {
  tab.finger_down(kiln(), at.x, at.y, finger: finger)
}

pub fn slide_to(tab: BrowserTab, at: Pixel, finger: Int = 1) {
  tab.finger_move(kiln(), at.x, at.y, finger: finger)
}

// Clicks wherever the mouse is.
pub fn click(tab: BrowserTab) {
  tab.pointer_down()
  tab.pointer_up()
}

pub fn click_at(tab: BrowserTab, at: Pixel) {
  mouse_to(tab, at)
  click(tab)
}

// Where in the window the foot of a pot that stands at this place now shows.
pub fn in_window(tab: BrowserTab, place: (Int, Int)) -> Pixel {
  box = tab.bounding_box(kiln())
  Pixel { x: box.x, y: box.y } + foot_at(tab, place)
}

// A real mouse goes to a place in the window, and doesn't follow the picture if that has moved.
// This points at the whole page, since pointing at the kiln would scroll that into view.
pub fn point_in_window(tab: BrowserTab, at: Pixel) {
  box = tab.bounding_box(css(".game"))
  tab.point_at(css(".game"), at.x - box.x, at.y - box.y)
}

// Presses and lets go at this place in the window, which has to be on the target.
pub fn press_at(tab: BrowserTab, target: Str, x: F64, y: F64, is_finger: Bool) {
  box = tab.bounding_box(target)
  if is_finger {
    tab.finger_down(target, x - box.x, y - box.y)
    tab.finger_up()
  } else {
    tab.point_at(target, x - box.x, y - box.y)
    click(tab)
  }
}

// Puts a second finger down near the picture's edge, and slides it off.
pub fn slide_finger_off(tab: BrowserTab) {
  tab.finger_down(kiln(), 220.0, 590.0, finger: 2)
  tab.finger_move(kiln(), 220.0, 640.0, finger: 2)
  tab.finger_up(finger: 2)
}

// Aims, holds on for this long, and waits for the stick to land.
pub fn swing(tab: BrowserTab, x: F64, y: F64, time: Duration) {
  point(tab, x, y)
  tab.pointer_down()
  wait(time)
  tab.pointer_up()
  wait(1200ms)
}

// With a steady hand, throws a stick at each of these places.
pub fn throw_at(tab: BrowserTab, spots: [(Int, Int)]) {
  for (x, y) in spots { swing(tab, F64(x), F64(y), 0s) }
}

// Stops stoking with orders still unfilled, and waits until the pots are out.
pub fn give_up(tab: BrowserTab) {
  tab.click("Wait for dawn")
  tab.click("Stop")
  sleep_until_dawn(tab)
}

pub fn sleep_until_dawn(tab: BrowserTab) {
  tab.set_frame_rate(4)
  wait(6s)
  tab.set_frame_rate(20)
}

// First Fire's own stack. It's written out on purpose, so that a slip in nights.stet shows.
pub const own_places = [(180, 150), (380, 150), (580, 230), (780, 90), (980, 150)]

// The same with pot 1 a little nearer the ports, and the advice that any such stack gets.
pub const moved_places = [(180, 120), (380, 150), (580, 230), (780, 90), (980, 150)]
pub const restacked_advice = "Your own stack. There may be no way to fill every order."

fn kept_logbook(tab: BrowserTab) -> Logbook {
  json.decode<Logbook>(tab.stored(:session, "firing") else panic("Nothing was kept."))
}

// Where each pot of one of the five nights stands, by what the tab has kept.
pub fn places(tab: BrowserTab) -> List<(Int, Int)> {
  book = kept_logbook(tab)
  night = nights.season.first_where(it => it.title == book.title) else panic("It's a potluck.")
  (book.places else night.load.places()).map(spot => (Int(spot.x), Int(spot.y)))
}

// Takes the pot that has this number by its foot, with the mouse, and holds it at this place.
pub fn carry_pot(tab: BrowserTab, pot: Int, x: Int, y: Int) {
  (from, to) = (foot_at(tab, places(tab)[pot - 1]), foot_at(tab, (x, y)))
  mouse_to(tab, from)
  tab.pointer_down()
  mouse_to(tab, to)
}

pub fn move_pot(tab: BrowserTab, pot: Int, x: Int, y: Int) {
  carry_pot(tab, pot, x, y)
  tab.pointer_up()
}

// Reloads the tab as if its pots had been left at these places.
pub fn reload_with(tab: BrowserTab, spots: [(Int, Int)]) {
  book = Logbook { ..kept_logbook(tab), places: spots.map(((x, y)) => Spot { x, y }) }
  tab.store(:session, "firing", json.encode(book), is_heard: false)
  tab.reload()
}

// The heat and the ash of the pot that has this number.
pub fn gauges(tab: BrowserTab, pot: Int) -> List<Text> {
  tab.texts(css(".order:nth-child({pot}) .reading b"))
}

pub fn is_chipped(tab: BrowserTab, pot: Int) -> Bool {
  tab.count(css(".order:nth-child({pot}) .chip-note")) == 1
}

pub fn press_keys(tab: BrowserTab, keys: Str) {
  for key in keys.split(' ') { tab.press(key) }
}

// The cards that say that their pots are in shade, as in "2: Behind pot 5".
pub fn behind(tab: BrowserTab) -> List<Text> {
  var found = List<Text>()
  for i, line in tab.texts(css(".progress")) {
    if line.contains("Behind") { found.push("{i + 1}: {line}") }
  }

  found
}

pub fn advice(tab: BrowserTab) -> Text { tab.texts(css(".tonight p")).join("") }
pub fn title(tab: BrowserTab) -> Text { tab.texts(css(".tonight h2")).join("") }
pub fn news(tab: BrowserTab) -> Text { tab.texts(css(".news")).join("") }
pub fn sticks_left(tab: BrowserTab) -> List<Text> { tab.texts(css(".wood strong")) }
pub fn sticks_thrown(tab: BrowserTab) -> Int { tab.count(css(".sticks .spent")) }

// Each pot's progress, then each pot's order and gauges, and then the woodpile.
pub fn cards_and_pile(tab: BrowserTab) -> List<Text> {
  tab.texts(css(".progress")) + tab.texts(css(".order .heading, .reading b")) + sticks_left(tab)
}

// How red the picture is at a place on the floor.
pub fn redness(tab: BrowserTab, x: F64, y: F64) -> Int { color_at(tab, pixel(x, y)).r }

// Whether this is the color of a pot that has had no heat. A shelf or a gauge is darker, and a
// gauge's frame is lighter.
pub fn is_clay(found: TestColor) -> Bool { 115 < found.r < 170 and found.r > found.g > found.b }

// The color in a PotPicture, this many centimeters to the right of the pot's foot and above it.
// The view's figures are written out on purpose, as the camera's are in `pixel`.
pub fn color_on_pot(tab: BrowserTab, picture: Str, form: Form, right: F64, up: F64) -> TestColor {
  side = tab.bounding_box(picture).width
  scale = side / (F64(max(form.height, form.radius * 2)) * 0.9 + 22.0)
  tab.color_at(picture, side / 2.0 + right * scale, side * 0.9 - up * scale)
}

pub fn is_in_window(box: BoundingBox, width: Int, height: Int) -> Bool {
  box.x >= 0.0
    and box.y >= 0.0
    and box.x + box.width <= F64(width)
    and box.y + box.height <= F64(height)
}
