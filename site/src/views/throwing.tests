import test_tabs { css, wait }
import ../helpers {
  click_at, gauges, kiln, news, open_game, open_night, open_phone, pixel, point, press_at,
  slide_finger_off, sticks_left, swing, throw_at, touch,
}
import ../rules/aim
import ../rules/flight
import ../rules/kiln as plan { Spot }
import ../rules/nights

with test_tabs

test "holding and letting go throws one stick" {
  tab = open_game()
  expect sticks_left(tab) == ["Pine 11"]
  swing(tab, 80.0, 150.0, 750ms)
  expect sticks_left(tab) == ["Pine 10"] and tab.count(css(".sticks .spent")) == 1
  expect news(tab) == "That stick reached pots 1, 2 and 3."
}

test "a quick click throws nothing, and says how to throw" {
  tab = open_game()
  swing(tab, 80.0, 150.0, 50ms)
  expect sticks_left(tab) == ["Pine 11"] and news(tab).starts_with("Hold on a little longer")
}

test "a throw that misses the port costs its stick" {
  tab = open_game()
  swing(tab, 170.0, 60.0, 750ms)
  expect sticks_left(tab) == ["Pine 10"]
  expect news(tab) == "That stick fell outside, and burns there for nothing."
}

test "a right click throws nothing, and a stick that rests on a port's sill counts as outside" {
  set_time_limit(2m)
  tab = open_night("First Fire")
  tab.right_click(kiln())
  wait(1200ms)
  expect sticks_left(tab) == ["Pine 11"]
  throw_at(tab, [(45, 20)])
  expect news(tab) == "That stick fell outside, and burns there for nothing."
  expect sticks_left(tab) == ["Pine 10"] and tab.texts(css(".reading b")) == List.filled(10, "0")

  // Only a sill is 12 centimeters high.
  thrown = flight.fly(:pine, aim.straight_at(Spot { x: 45, y: 20 }), nights.season[0].load)
  expect thrown.path.last()?.z == some(12.0)
}

test "a click throws nothing while the last stick is still in the air" {
  set_time_limit(2m)
  tab = open_night("First Fire")
  click_at(tab, pixel(80.0, 150.0))
  wait(250ms)
  throw_at(tab, [(280, 150)])
  wait(1200ms)
  expect sticks_left(tab) == ["Pine 10"]
  expect gauges(tab, 1) == ["31", "4"] and gauges(tab, 2) == ["14", "8"]
}

test "on a phone the kiln climbs up the screen, and a finger throws at the place it touches" {
  tab = open_phone(390, 800)
  wait(200ms)

  // This is the middle of the top lane. It's written out on purpose, to check the upright camera.
  tab.finger_down(kiln(), 174.0, 177.0)
  wait(750ms)
  tab.finger_up()
  wait(1200ms)
  expect news(tab) == "That stick reached pot 5."
  expect tab.texts(css(".heat .reading b"))[4] == "31"
}

test "a swing that's dragged off the picture, or interrupted, throws nothing" {
  tab = open_game()
  point(tab, 80.0, 150.0)
  tab.pointer_down()
  wait(750ms)
  tab.point_at(kiln(), 200.0, 640.0)
  tab.pointer_up()

  touch(tab, pixel(80.0, 150.0))
  wait(750ms)
  tab.cancel_touch()
  wait(1s)
  expect sticks_left(tab) == ["Pine 11"]
}

test "a swing is dropped when the player goes to another tab" {
  tab = open_game()
  point(tab, 80.0, 150.0)
  tab.pointer_down()
  wait(750ms)
  tab.hide()
  tab.show()
  tab.pointer_up()
  expect sticks_left(tab) == ["Pine 11"]
}

test "a second finger doesn't move the aim, or throw" {
  tab = open_game()
  touch(tab, pixel(880.0, 150.0))
  wait(400ms)
  tab.finger_down(kiln(), 220.0, 400.0, finger: 2)
  tab.finger_up(finger: 2)
  wait(350ms)
  expect sticks_left(tab) == ["Pine 11"]
  tab.finger_up()
  wait(1200ms)
  expect news(tab) == "That stick reached pot 5."
}

test "a second finger that slides off the picture doesn't stop the first one's swing" {
  tab = open_game()
  touch(tab, pixel(880.0, 150.0))
  wait(400ms)
  slide_finger_off(tab)
  wait(350ms)
  tab.finger_up()
  expect sticks_left(tab) == ["Pine 10"]
}

type Holder = mouse | space_bar
type Stray = taps | slides_off | is_canceled

test "whatever a stray finger does during a swing, the stick is thrown as it would have been" {
  set_time_limit(2m)
  (holder, stray) = (each(Holder.all), each(Stray.all))
  tab = open_game()
  point(tab, 880.0, 150.0)
  if holder == :mouse { tab.pointer_down() } else { tab.key_down("space") }
  wait(400ms)
  match stray {
    :taps => press_at(tab, kiln(), 220.0, 450.0, true)
    :slides_off => slide_finger_off(tab)
    :is_canceled => {
      tab.finger_down(kiln(), 220.0, 400.0)
      tab.cancel_touch()
    }
  }

  wait(350ms)
  if holder == :mouse { tab.pointer_up() } else { tab.key_up("space") }
  wait(1200ms)
  expect tab.texts(css(".heat .reading b")) == ["0", "0", "0", "0", "31"]
}
