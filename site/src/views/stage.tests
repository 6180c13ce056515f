import test_tabs { BrowserTab, css, wait }
import ../helpers { give_up, kiln, open_game, pixel, point, sticks_left, sticks_thrown }

with test_tabs

test "a double click on a night's name doesn't throw a stick at what was behind it" {
  tab = open_game()
  tab.click("Steady hand")
  tab.click("Nights")
  tab.double_click("Tight Pack")
  wait(1s)
  expect sticks_left(tab) == ["Pine 10", "Oak 8"]
}

// Presses and lets go at this place in the window, which has to be on the target.
fn press_at(tab: BrowserTab, target: Str, x: F64, y: F64, is_finger: Bool) {
  box = tab.bounding_box(target)
  if is_finger {
    tab.finger_down(target, x - box.x, y - box.y)
    tab.finger_up()
  } else {
    tab.point_at(target, x - box.x, y - box.y)
    tab.pointer_down()
    tab.pointer_up()
  }
}

test "where a button gives way to the kiln, a second press throws only if it's made after a pause" {
  set_time_limit(3m)
  (opener, button) = each(
    (some("Nights"), "Tight Pack"),
    (some("Nights"), "Close"),
    (some("Wait for dawn"), "Keep stoking"),
    (none, "Fire this load again"),
  )

  is_finger = each(false, true)
  tab = open_game()
  tab.click("Steady hand")
  if opener is some(name) { tab.click(name) } else { give_up(tab) }
  box = tab.bounding_box(button)
  (x, y) = (box.x + box.width / 2.0, box.y + box.height / 2.0)
  press_at(tab, button, x, y, is_finger)
  wait(200ms)

  // Nobody presses just the same pixel twice.
  press_at(tab, kiln(), x + 3.0, y - 2.0, is_finger)
  expect sticks_thrown(tab) == 0
  wait(500ms)
  press_at(tab, kiln(), x, y, is_finger)
  expect sticks_thrown(tab) == 1
}

// Puts a second finger down near the picture's edge, and slides it off.
fn slide_finger_off(tab: BrowserTab) {
  tab.finger_down(kiln(), 220.0, 590.0, finger: 2)
  tab.finger_move(kiln(), 220.0, 640.0, finger: 2)
  tab.finger_up(finger: 2)
}

test "a second finger that slides off the picture doesn't stop the first one's swing" {
  tab = open_game()
  (x, y) = pixel(880.0, 150.0)
  tab.finger_down(kiln(), x, y)
  wait(400ms)
  slide_finger_off(tab)
  wait(350ms)
  tab.finger_up()
  expect sticks_left(tab) == ["Pine 10"]
}

type Holder = mouse | space_bar
type Stray = taps | slides_off | is_canceled

test "whatever a stray finger does during a swing, the stick is thrown as it would have been" {
  set_time_limit(2m)
  (holder, stray) = (each(Holder.all), each(Stray.all))
  tab = open_game()
  point(tab, 880.0, 150.0)
  if holder == :mouse { tab.pointer_down() } else { tab.key_down("space") }
  wait(400ms)
  match stray {
    :taps => press_at(tab, kiln(), 220.0, 450.0, true)
    :slides_off => slide_finger_off(tab)
    :is_canceled => {
      tab.finger_down(kiln(), 220.0, 400.0)
      tab.cancel_touch()
    }
  }

  wait(350ms)
  if holder == :mouse { tab.pointer_up() } else { tab.key_up("space") }
  wait(1200ms)
  expect tab.texts(css(".heat .reading b")) == ["0", "0", "0", "0", "31"]
}
