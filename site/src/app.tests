import test_tabs { BrowserTab, css, wait }
import ./helpers {
  cards_and_pile, give_up, kiln, mouse_to, news, open_game, open_night, open_steady, pick_night,
  pixel, point, redness, slide_to, sticks_left, swing, throw_at, touch,
}
import ./picture/ink { Pixel }

with test_tabs

test "the page opens on the kiln, under a night sky" {
  tab = open_game()
  sky = tab.color_at(kiln(), 300.0, 20.0)
  expect sky.a == 255 and sky.r < sky.b < 80
}

test "an unfired pot stands on its shelf, the color of clay" {
  tab = open_game()

  // This is the belly of the big jar, on the top shelf.
  clay = tab.color_at(kiln(), 1042.0, 218.0)
  expect 140 < clay.r < 170 and 120 < clay.g < 145
}

test "holding and letting go throws one stick" {
  tab = open_game()
  expect sticks_left(tab) == ["Pine 11"]
  swing(tab, 80.0, 150.0, 750ms)
  expect sticks_left(tab) == ["Pine 10"] and tab.count(css(".sticks .spent")) == 1
  expect news(tab) == "That stick reached pots 1, 2 and 3."
}

test "a quick click throws nothing, and says how to throw" {
  tab = open_game()
  swing(tab, 80.0, 150.0, 50ms)
  expect sticks_left(tab) == ["Pine 11"] and news(tab).starts_with("Hold on a little longer")
}

test "a throw that misses the port costs its stick" {
  tab = open_game()
  swing(tab, 170.0, 60.0, 750ms)
  expect sticks_left(tab) == ["Pine 10"]
  expect news(tab) == "That stick fell outside, and burns there for nothing."
}

test "a swing that's dragged off the picture, or interrupted, throws nothing" {
  tab = open_game()
  point(tab, 80.0, 150.0)
  tab.pointer_down()
  wait(750ms)
  tab.point_at(kiln(), 200.0, 640.0)
  tab.pointer_up()

  touch(tab, pixel(80.0, 150.0))
  wait(750ms)
  tab.cancel_touch()
  wait(1s)
  expect sticks_left(tab) == ["Pine 11"]
}

test "a swing is dropped when the player goes to another tab" {
  tab = open_game()
  point(tab, 80.0, 150.0)
  tab.pointer_down()
  wait(750ms)
  tab.hide()
  tab.show()
  tab.pointer_up()
  expect sticks_left(tab) == ["Pine 11"]
}

test "a second finger doesn't move the aim, or throw" {
  tab = open_game()
  touch(tab, pixel(880.0, 150.0))
  wait(400ms)
  tab.finger_down(kiln(), 220.0, 400.0, finger: 2)
  tab.finger_up(finger: 2)
  wait(350ms)
  expect sticks_left(tab) == ["Pine 11"]
  tab.finger_up()
  wait(1200ms)
  expect news(tab) == "That stick reached pot 5."
}

test "aiming lights the floor uphill of the mark, and not below it or far to one side" {
  tab = open_game()
  point(tab, 480.0, 230.0)
  wait(100ms)
  expect redness(tab, 680.0, 240.0) > 70
  expect redness(tab, 290.0, 230.0) < 55 and redness(tab, 690.0, 100.0) < 55
}

test "a stick flares once where it lands, and the pot above it goes on glowing" {
  set_time_limit(2m)
  tab = open_game()
  swing(tab, 880.0, 150.0, 750ms)
  point(tab, 80.0, 150.0)
  wait(500ms)
  expect redness(tab, 905.0, 160.0) > 200
  wait(4s)
  expect redness(tab, 905.0, 160.0) < 120
  jar = tab.color_at(kiln(), 1042.0, 228.0)
  expect jar.r > jar.g + 60
}

test "the floor behind a big jar stays dark, while the floor beside it is lit" {
  tab = open_game()
  pick_night(tab, "In the Lee")
  tab.click("Oak, 7 left")
  point(tab, 280.0, 200.0)
  wait(100ms)
  expect redness(tab, 480.0, 205.0) < 70 and redness(tab, 480.0, 272.0) > 75
}

fn cards_a_frame_later(tab: BrowserTab) -> List<Text> {
  wait(250ms)
  cards_and_pile(tab)
}

test "no control mends a pot or gives back a stick, short of abandoning the firing" {
  set_time_limit(2m)
  tab = open_night("Tight Pack")
  throw_at(tab, [(880, 290)])
  expect news(tab).ends_with("It chipped pot 8.")
  throw_at(tab, [(100, 120), (100, 120), (100, 120), (100, 120)])
  before = cards_a_frame_later(tab)
  expect before[0] == "Overheated" and before[7].ends_with(", chipped") and before.has("Pine 5")
  for control in [
    "Steady hand", "Mute", "Oak, 8 left", "How to play", "Back to the kiln", "Nights", "Close",
    "Start this night again", "Keep stoking", "Wait for dawn", "Keep stoking",
  ] {
    tab.click(control)
    expect cards_a_frame_later(tab) == before
  }

  for key in ["w", "escape", "backspace", "ctrl+z"] {
    tab.press_in(kiln(), key)
    expect cards_a_frame_later(tab) == before
  }

  tab.hide()
  tab.show()
  tab.resize(390, 800)
  expect cards_a_frame_later(tab) == before
}

type Retreat = drags_off | touch_slides_off | touch_is_canceled | escapes | leaves_tab | opens_help

fn take_stick_and(tab: BrowserTab, retreat: Retreat) {
  at = pixel(80.0, 150.0)
  below = Pixel { ..at, y: 640.0 }
  is_finger = retreat is :touch_slides_off | :touch_is_canceled
  mouse_to(tab, at)
  if is_finger { touch(tab, at) } else { tab.pointer_down() }
  match retreat {
    :drags_off => mouse_to(tab, below)
    :touch_slides_off => slide_to(tab, below)
    :touch_is_canceled => return tab.cancel_touch()
    :escapes => tab.press("escape")
    :leaves_tab => {
      tab.hide()
      tab.show()
    }
    :opens_help => {
      tab.press_in("How to play", "enter")
      tab.press("escape")
    }
  }

  if is_finger { tab.finger_up() } else { tab.pointer_up() }
}

test "backing out of a throw, in any way, doesn't undo the one before it" {
  set_time_limit(2m)
  retreat = each(Retreat.all)
  tab = open_night("Tight Pack")
  throw_at(tab, [(880, 290)])
  chipped = cards_a_frame_later(tab)
  expect chipped[7].ends_with(", chipped") and chipped.has("Pine 9")
  take_stick_and(tab, retreat)
  expect cards_a_frame_later(tab) == chipped

  // The fourth of these overheats the first pot.
  throw_at(tab, List.filled(4, (100, 120)))
  overheated = cards_a_frame_later(tab)
  expect overheated[0] == "Overheated" and overheated.has("Pine 5")
  take_stick_and(tab, retreat)
  expect cards_a_frame_later(tab) == overheated
}

test "clicking and pressing keys at random breaks nothing" {
  set_time_limit(3m)
  tab = open_game()
  tab.set_frame_rate(4)
  tab.run_random_steps(60)
}

test "the browser asks before a firing that's under way is left, and not when there's nothing to lose" {
  set_time_limit(2m)
  tab = open_steady()
  tab.reload()
  expect tab.browser_messages() == []
  throw_at(tab, [(80, 150)])
  tab.reload()
  expect tab.browser_messages() == ["Leave site?"]
  throw_at(tab, [(80, 150)])
  give_up(tab)
  tab.reload()
  expect tab.browser_messages() == ["Leave site?"]
}
