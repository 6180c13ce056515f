// The page as a whole: how it opens, and what none of its controls may do.
import test_tabs { BrowserTab, css, role, wait }
import ./helpers {
  cards_and_pile, gauges, give_up, kiln, mouse_to, news, open_game, open_night, open_steady, pixel,
  press_keys, slide_to, throw_at, title, touch,
}
import ./picture/ink { Pixel }

with test_tabs

test "the page opens on the kiln, under a night sky" {
  tab = open_game()
  sky = tab.color_at(kiln(), 300.0, 20.0)
  expect sky.a == 255 and sky.r < sky.b < 80
}

test "an unfired pot stands on its shelf, the color of clay" {
  tab = open_game()

  // This is the belly of the big jar, on the top shelf.
  clay = tab.color_at(kiln(), 1042.0, 218.0)
  expect 140 < clay.r < 170 and 120 < clay.g < 145
}

test "the short firing in README.md goes just as it's shown" {
  set_time_limit(2m)
  tab = open_steady()
  expect title(tab) == "First Fire"
  tab.reload()
  for _ in 0..3 {
    tab.press("space")
    wait(1200ms)
  }

  expect gauges(tab, 1) == ["93", "12"] and tab.texts(css(".progress"))[0] == "Just right"
  press_keys(tab, "d space")
  wait(1200ms)
  expect gauges(tab, 2) == ["73", "28"] and tab.texts(css(".progress"))[1] == "Just right"
  give_up(tab)
  expect tab.texts(css(".takings")) == ["2 of 5 pots came out as ordered. You made 20 of 50 coins."]
  expect tab.is_visible(role(:img, "1 of 3 stars"))
}

fn cards_a_frame_later(tab: BrowserTab) -> List<Text> {
  wait(250ms)
  cards_and_pile(tab)
}

test "no control mends a pot or gives back a stick, short of abandoning the firing" {
  set_time_limit(2m)
  tab = open_night("Tight Pack")
  throw_at(tab, [(880, 290)])
  expect news(tab).ends_with("It chipped pot 8.")
  throw_at(tab, [(100, 120), (100, 120), (100, 120), (100, 120)])
  before = cards_a_frame_later(tab)
  expect before[0] == "Overheated" and before[7].ends_with(", chipped") and before.has("Pine 5")
  for control in [
    "Steady hand", "Mute", "Oak, 8 left", "How to play", "Back to the kiln", "Nights", "Close",
    "Start this night again", "Keep stoking", "Wait for dawn", "Keep stoking",
  ] {
    tab.click(control)
    expect cards_a_frame_later(tab) == before
  }

  for key in ["w", "escape", "backspace", "ctrl+z"] {
    tab.press_in(kiln(), key)
    expect cards_a_frame_later(tab) == before
  }

  tab.hide()
  tab.show()
  tab.resize(390, 800)
  expect cards_a_frame_later(tab) == before
}

type Retreat = drags_off | touch_slides_off | touch_is_canceled | escapes | leaves_tab | opens_help

fn take_stick_and(tab: BrowserTab, retreat: Retreat) {
  at = pixel(80.0, 150.0)
  below = Pixel { ..at, y: 640.0 }
  is_finger = retreat is :touch_slides_off | :touch_is_canceled
  mouse_to(tab, at)
  if is_finger { touch(tab, at) } else { tab.pointer_down() }
  match retreat {
    :drags_off => mouse_to(tab, below)
    :touch_slides_off => slide_to(tab, below)
    :touch_is_canceled => return tab.cancel_touch()
    :escapes => tab.press("escape")
    :leaves_tab => {
      tab.hide()
      tab.show()
    }
    :opens_help => {
      tab.press_in("How to play", "enter")
      tab.press("escape")
    }
  }

  if is_finger { tab.finger_up() } else { tab.pointer_up() }
}

test "backing out of a throw, in any way, doesn't undo the one before it" {
  set_time_limit(2m)
  retreat = each(Retreat.all)
  tab = open_night("Tight Pack")
  throw_at(tab, [(880, 290)])
  chipped = cards_a_frame_later(tab)
  expect chipped[7].ends_with(", chipped") and chipped.has("Pine 9")
  take_stick_and(tab, retreat)
  expect cards_a_frame_later(tab) == chipped

  // The fourth of these overheats the first pot.
  throw_at(tab, List.filled(4, (100, 120)))
  overheated = cards_a_frame_later(tab)
  expect overheated[0] == "Overheated" and overheated.has("Pine 5")
  take_stick_and(tab, retreat)
  expect cards_a_frame_later(tab) == overheated
}

test "clicking and pressing keys at random breaks nothing" {
  set_time_limit(3m)
  tab = open_game()
  tab.set_frame_rate(4)
  tab.run_random_steps(60)
}
