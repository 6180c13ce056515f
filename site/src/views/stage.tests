import test_tabs { BoundingBox, BrowserTab, css, wait }
import ../helpers {
  advice, carry_pot, click, click_at, foot_at, gauges, give_up, is_in_window, kiln, mouse_to,
  move_pot, news, open_game, open_night, open_phone, open_stacking, pixel, places, point, slide_to,
  sticks_left, sticks_thrown, swing, throw_at, touch, turn_on_steady_hand,
}
import ../picture/ink { Pixel }
import ../rules/aim
import ../rules/kiln as plan { Spot }
import ../rules/nights
import ../rules/flight

with test_tabs

test "a double click on a night's name doesn't throw a stick at what was behind it" {
  tab = open_game()
  turn_on_steady_hand(tab)
  tab.click("Nights")
  tab.double_click("Tight Pack")
  wait(1s)
  expect sticks_left(tab) == ["Pine 10", "Oak 8"]
}

// Presses and lets go at this place in the window, which has to be on the target.
fn press_at(tab: BrowserTab, target: Str, x: F64, y: F64, is_finger: Bool) {
  box = tab.bounding_box(target)
  if is_finger {
    tab.finger_down(target, x - box.x, y - box.y)
    tab.finger_up()
  } else {
    tab.point_at(target, x - box.x, y - box.y)
    click(tab)
  }
}

test "where a button gives way to the kiln, a second press throws only if it's made after a pause" {
  set_time_limit(3m)
  (opener, button) = each(
    (some("Nights"), "Tight Pack"),
    (some("Nights"), "Close"),
    (some("Wait for dawn"), "Keep stoking"),
    (none, "Fire this load again"),
  )

  is_finger = each(false, true)
  tab = open_game()
  turn_on_steady_hand(tab)
  if opener is some(name) { tab.click(name) } else { give_up(tab) }
  box = tab.bounding_box(button)
  (x, y) = (box.x + box.width / 2.0, box.y + box.height / 2.0)
  press_at(tab, button, x, y, is_finger)
  wait(200ms)

  // Nobody presses just the same pixel twice.
  press_at(tab, kiln(), x + 3.0, y - 2.0, is_finger)
  expect sticks_thrown(tab) == 0
  wait(500ms)
  press_at(tab, kiln(), x, y, is_finger)
  expect sticks_thrown(tab) == 1
}

// Puts a second finger down near the picture's edge, and slides it off.
fn slide_finger_off(tab: BrowserTab) {
  tab.finger_down(kiln(), 220.0, 590.0, finger: 2)
  tab.finger_move(kiln(), 220.0, 640.0, finger: 2)
  tab.finger_up(finger: 2)
}

test "a second finger that slides off the picture doesn't stop the first one's swing" {
  tab = open_game()
  touch(tab, pixel(880.0, 150.0))
  wait(400ms)
  slide_finger_off(tab)
  wait(350ms)
  tab.finger_up()
  expect sticks_left(tab) == ["Pine 10"]
}

type Holder = mouse | space_bar
type Stray = taps | slides_off | is_canceled

test "whatever a stray finger does during a swing, the stick is thrown as it would have been" {
  set_time_limit(2m)
  (holder, stray) = (each(Holder.all), each(Stray.all))
  tab = open_game()
  point(tab, 880.0, 150.0)
  if holder == :mouse { tab.pointer_down() } else { tab.key_down("space") }
  wait(400ms)
  match stray {
    :taps => press_at(tab, kiln(), 220.0, 450.0, true)
    :slides_off => slide_finger_off(tab)
    :is_canceled => {
      tab.finger_down(kiln(), 220.0, 400.0)
      tab.cancel_touch()
    }
  }

  wait(350ms)
  if holder == :mouse { tab.pointer_up() } else { tab.key_up("space") }
  wait(1200ms)
  expect tab.texts(css(".heat .reading b")) == ["0", "0", "0", "0", "31"]
}

test "a pot goes as far as it's dragged, by whatever part, and a click that wobbles moves nothing" {
  tab = open_stacking("First Fire")
  mouse_to(tab, foot_at(tab, (980, 150), right: 10.0, down: -60.0))
  tab.pointer_down()
  mouse_to(tab, foot_at(tab, (980, 150), right: 13.0, down: -63.0))
  tab.pointer_up()
  expect places(tab)[4] == (980, 150)
  tab.pointer_down()
  mouse_to(tab, foot_at(tab, (780, 200), right: 13.0, down: -63.0))
  tab.pointer_up()
  expect places(tab)[4] == (780, 200)

  // Once it's a drag, it can end as near to its start as the player likes.
  carry_pot(tab, 5, 780, 240)
  mouse_to(tab, foot_at(tab, (781, 200)))
  tab.pointer_up()
  expect places(tab)[4] == (781, 200)
}

test "in a low window that's scrolled down, a click only chooses a pot, and a drag finds its place" {
  set_time_limit(2m)
  tab = open_night("First Fire")
  tab.resize(1280, 600)
  tab.click("Stack the kiln")
  tab.scroll_by(kiln(), 0.0, 2000.0)
  picture = tab.bounding_box(kiln())
  expect tab.bounding_box(css(".top")).y < 0.0
  from = in_window(tab, (380, 150))
  to = in_window(tab, (380, 220))
  point_in_window(tab, from)
  tab.pointer_down()
  point_in_window(tab, from + Pixel { x: 1.0 })
  tab.pointer_up()
  expect places(tab)[1] == (380, 150) and advice(tab) == nights.season[0].advice
  expect news(tab).ends_with("lift pot 2 with Space.") and tab.bounding_box(kiln()) == picture
  point_in_window(tab, from)
  tab.pointer_down()
  point_in_window(tab, to)
  tab.pointer_up()
  expect places(tab)[1] == (380, 220)
  tab.press("d")
  expect news(tab).ends_with("lift pot 3 with Space.")
}

test "however a window is scrolled, no press on the kiln moves the picture, or a pot that isn't dragged" {
  set_time_limit(2m)
  (width, height) = each((1280, 600), (560, 500), (844, 390), (390, 800))
  scroll = each(60.0, 2000.0)
  tab = open_stacking("First Fire")
  move_pot(tab, 5, 180, 220)
  tab.resize(width, height)
  own = places(tab)
  var picture = scroll_with_focus_elsewhere(tab, scroll)
  from = in_window(tab, own[0])

  // A click, a drop that's refused, and a pot that's held over the jar each change what the page
  // says.
  for place in [(181, 150), (280, 150), own[4]] {
    to = in_window(tab, place)
    point_in_window(tab, from)
    tab.pointer_down()
    expect tab.bounding_box(kiln()) == picture
    point_in_window(tab, to)
    expect tab.bounding_box(kiln()) == picture
    if place == own[4] { tab.press("escape") }
    tab.pointer_up()
    expect tab.bounding_box(kiln()) == picture
    expect places(tab) == own
  }

  // So does a throw. If it took away a scroll bar along the bottom, that would scroll the page too.
  tab.click("Done")
  expect not tab.overflows_horizontally(css("html"))
  picture = scroll_with_focus_elsewhere(tab, scroll)
  point_in_window(tab, in_window(tab, (80, 150)))
  click(tab)
  expect tab.bounding_box(kiln()) == picture
  wait(1200ms)
  expect news(tab).starts_with("That stick reached") and tab.bounding_box(kiln()) == picture
}

test "on an upright phone, the shorter advice after a drop neither moves the picture nor scrolls" {
  set_time_limit(2m)
  tab = open_stacking("First Fire")
  tab.resize(430, 700)
  picture = scroll_with_focus_elsewhere(tab, each(60.0, 2000.0))
  top = tab.bounding_box(css(".top"))
  (from, to) = (in_window(tab, (180, 150)), in_window(tab, (180, 220)))
  point_in_window(tab, from)
  tab.pointer_down()
  point_in_window(tab, to)
  tab.pointer_up()
  expect places(tab)[0] == (180, 220) and advice(tab).starts_with("Your own stack.")
  expect tab.bounding_box(kiln()) == picture and tab.bounding_box(css(".top")) == top
}

// Scrolls this far down from the top, and returns where the kiln then is.
fn scroll_with_focus_elsewhere(tab: BrowserTab, distance: F64) -> BoundingBox {
  tab.click("Mute")
  tab.scroll_by(css(".top"), 0.0, distance)
  expect tab.bounding_box(css(".top")).y < 0.0
  tab.bounding_box(kiln())
}

test "a click moves no pot, even if the page is scrolled between the press and the release" {
  set_time_limit(2m)
  (width, height) = each((1280, 600), (390, 800))
  tab = open_night("First Fire")
  tab.resize(width, height)
  tab.click("Stack the kiln")
  own = places(tab)
  from = in_window(tab, own[1])
  point_in_window(tab, from)
  tab.pointer_down()
  tab.scroll_by(kiln(), 0.0, 20.0)
  expect tab.bounding_box(css(".top")).y == -20.0
  point_in_window(tab, from + Pixel { x: 1.0 })
  tab.pointer_up()
  expect places(tab) == own and news(tab).ends_with("lift pot 2 with Space.")
}

// Where in the window the foot of a pot that stands at this place now shows.
fn in_window(tab: BrowserTab, place: (Int, Int)) -> Pixel {
  box = tab.bounding_box(kiln())
  Pixel { x: box.x, y: box.y } + foot_at(tab, place)
}

// A real mouse goes to a place in the window, and doesn't follow the picture if that has moved.
// This points at the whole page, since pointing at the kiln would scroll that into view.
fn point_in_window(tab: BrowserTab, at: Pixel) {
  box = tab.bounding_box(css(".game"))
  tab.point_at(css(".game"), at.x - box.x, at.y - box.y)
}

type Return = escapes | drags_off | leaves_tab | is_done | puts_back

test "a dragged pot is returned by Escape, leaving the picture or the tab, or a button, and stays there" {
  set_time_limit(2m)
  tab = open_stacking("First Fire")
  own = places(tab)
  (x, y, shown) = each((180, 60, "can stand here"), (380, 150, "would change places with pot 2"))
  carry_pot(tab, 1, x, y)
  expect news(tab) == "Pot 1 {shown}."
  way = each(Return.all)
  match way {
    :escapes => tab.press("escape")
    :drags_off => tab.point_at(kiln(), 280.0, 640.0)
    :leaves_tab => {
      tab.hide()
      tab.show()
    }
    :is_done => tab.press_in("Done", "enter")
    :puts_back => tab.press_in("Put them back", "enter")
  }

  if way != :drags_off { point(tab, F64(x), F64(y + 30)) }
  tab.pointer_up()
  expect places(tab) == own and sticks_thrown(tab) == 0
  expect news(tab).starts_with(if way == :is_done { "Point between" } else { "Drag a pot" })
}

test "neither a second finger nor the keys disturb a pot that's being dragged" {
  tab = open_stacking("First Fire")
  (from, to) = (foot_at(tab, (180, 150)), foot_at(tab, (180, 60)))
  other = foot_at(tab, (380, 150))
  touch(tab, from)
  touch(tab, other, finger: 2)
  slide_to(tab, to)
  slide_to(tab, other + Pixel { x: 20.0, y: -40.0 }, finger: 2)
  tab.finger_up(finger: 2)
  slide_finger_off(tab)
  for key in ["d", "up", "space"] { tab.press(key) }
  tab.finger_up()
  expect places(tab)[..2] == [(180, 60), (380, 150)]
}

test "a double click on a button doesn't undo it, or put the pots back" {
  set_time_limit(2m)
  (width, height) = each((1280, 800), (390, 800), (844, 390))
  tab = open_stacking("First Fire")
  tab.resize(width, height)
  move_pot(tab, 1, 180, 60)
  tab.double_click("Done")
  expect tab.is_visible("Stack the kiln") and tab.count(css("dialog")) == 0
  tab.double_click("Stack the kiln")
  expect tab.is_visible("Done") and places(tab)[0] == (180, 60)
}

test "a right click throws nothing, and a stick that rests on a port's sill counts as outside" {
  set_time_limit(2m)
  tab = open_night("First Fire")
  tab.right_click(kiln())
  wait(1200ms)
  expect sticks_left(tab) == ["Pine 11"]
  throw_at(tab, [(45, 20)])
  expect news(tab) == "That stick fell outside, and burns there for nothing."
  expect sticks_left(tab) == ["Pine 10"] and tab.texts(css(".reading b")) == List.filled(10, "0")

  // Only a sill is 12 centimeters high.
  thrown = flight.fly(:pine, aim.straight_at(Spot { x: 45, y: 20 }), nights.season[0].load)
  expect thrown.path.last()?.z == some(12.0)
}

test "a click throws nothing while the last stick is still in the air" {
  set_time_limit(2m)
  tab = open_night("First Fire")
  click_at(tab, pixel(80.0, 150.0))
  wait(250ms)
  throw_at(tab, [(280, 150)])
  wait(1200ms)
  expect sticks_left(tab) == ["Pine 10"]
  expect gauges(tab, 1) == ["31", "4"] and gauges(tab, 2) == ["14", "8"]
}

test "a drag that starts on the bare floor lifts no pot, and throws nothing" {
  set_time_limit(2m)
  tab = open_stacking("First Fire")
  own = places(tab)
  prompt = "Drag a pot to move it. Or choose with A and D, and lift pot 2 with Space."
  tab.press("d")
  point(tab, 280.0, 150.0)
  tab.pointer_down()
  point(tab, 380.0, 230.0)
  expect news(tab) == prompt
  tab.pointer_up()
  expect news(tab) == prompt and places(tab) == own and advice(tab) == nights.season[0].advice
  tab.click("Done")
  expect sticks_left(tab) == ["Pine 11"]
}

test "a finger drags a pot to another shelf, but a tap or a canceled touch moves nothing" {
  set_time_limit(2m)
  (width, height) = each((390, 800), (844, 390))
  tab = open_night("The Great Firing", phone: (width, height))
  expect is_in_window(tab.bounding_box("Stack the kiln"), width, height)
  tab.tap("Stack the kiln")
  (from, to) = (foot_at(tab, (780, 70)), foot_at(tab, (380, 150)))
  touch(tab, from - Pixel { y: 8.0 })
  tab.finger_up()
  expect places(tab)[6] == (780, 70) and advice(tab) == nights.season[4].advice
  for is_canceled in [true, false] {
    touch(tab, from)
    slide_to(tab, to)
    expect news(tab) == "Pot 7 can stand here."
    if is_canceled { tab.cancel_touch() } else { tab.finger_up() }
    expect places(tab)[6] == (if is_canceled { (780, 70) } else { (380, 150) })
    expect news(tab).starts_with("Drag a pot")
  }

  tab.tap("Done")
  expect advice(tab).starts_with("Your own stack.") and sticks_left(tab) == ["Pine 13", "Oak 7"]
}

test "on a phone the kiln climbs up the screen, and a finger throws at the place it touches" {
  tab = open_phone(390, 800)
  wait(200ms)

  // This is the middle of the top lane. It's written out on purpose, to check the upright camera.
  tab.finger_down(kiln(), 174.0, 177.0)
  wait(750ms)
  tab.finger_up()
  wait(1200ms)
  expect news(tab) == "That stick reached pot 5."
  expect tab.texts(css(".heat .reading b"))[4] == "31"
}

test "holding and letting go throws one stick" {
  tab = open_game()
  expect sticks_left(tab) == ["Pine 11"]
  swing(tab, 80.0, 150.0, 750ms)
  expect sticks_left(tab) == ["Pine 10"] and tab.count(css(".sticks .spent")) == 1
  expect news(tab) == "That stick reached pots 1, 2 and 3."
}

test "a quick click throws nothing, and says how to throw" {
  tab = open_game()
  swing(tab, 80.0, 150.0, 50ms)
  expect sticks_left(tab) == ["Pine 11"] and news(tab).starts_with("Hold on a little longer")
}

test "a throw that misses the port costs its stick" {
  tab = open_game()
  swing(tab, 170.0, 60.0, 750ms)
  expect sticks_left(tab) == ["Pine 10"]
  expect news(tab) == "That stick fell outside, and burns there for nothing."
}

test "a swing that's dragged off the picture, or interrupted, throws nothing" {
  tab = open_game()
  point(tab, 80.0, 150.0)
  tab.pointer_down()
  wait(750ms)
  tab.point_at(kiln(), 200.0, 640.0)
  tab.pointer_up()

  touch(tab, pixel(80.0, 150.0))
  wait(750ms)
  tab.cancel_touch()
  wait(1s)
  expect sticks_left(tab) == ["Pine 11"]
}

test "a swing is dropped when the player goes to another tab" {
  tab = open_game()
  point(tab, 80.0, 150.0)
  tab.pointer_down()
  wait(750ms)
  tab.hide()
  tab.show()
  tab.pointer_up()
  expect sticks_left(tab) == ["Pine 11"]
}

test "a second finger doesn't move the aim, or throw" {
  tab = open_game()
  touch(tab, pixel(880.0, 150.0))
  wait(400ms)
  tab.finger_down(kiln(), 220.0, 400.0, finger: 2)
  tab.finger_up(finger: 2)
  wait(350ms)
  expect sticks_left(tab) == ["Pine 11"]
  tab.finger_up()
  wait(1200ms)
  expect news(tab) == "That stick reached pot 5."
}
