import test_tabs { BrowserTab, css, wait }
import ./helpers {
  color_at, gauges, give_up, kiln, news, open_game, open_night, open_stacking, open_steady,
  pick_night, pixel_of, places, press_keys, sticks_left, sticks_thrown, turn_on_steady_hand,
}
import ./picture/ink { Pixel }

with test_tabs

fn hold_space(tab: BrowserTab, time: Duration) {
  tab.key_down("space")
  wait(time)
  tab.key_up("space")
  wait(1200ms)
}

test "a stick can be aimed and thrown by keyboard, as soon as the page opens" {
  tab = open_game()

  // The last of these would be past the top port, and is ignored.
  for _ in 0..5 { tab.press("d") }
  expect tab.texts(css(".heat .gain")) == ["+31"]
  for _ in 0..2 { tab.press("right") }
  expect tab.texts(css(".heat .gain")) == ["+33"]
  hold_space(tab, 750ms)
  expect sticks_left(tab) == ["Pine 10"] and news(tab) == "That stick reached pot 5."
}

test "Escape stops a swing, and the held key doesn't start another" {
  tab = open_game()
  tab.key_down("space")
  wait(400ms)
  tab.press("escape")
  tab.key_repeat("space")
  wait(400ms)
  tab.key_up("space")
  expect sticks_left(tab) == ["Pine 11"]
}

test "a swing is dropped when the focus leaves the kiln" {
  tab = open_game()
  tab.key_down("space")
  wait(500ms)
  tab.focus("Nights")
  tab.key_up("space")
  expect sticks_left(tab) == ["Pine 11"]
}

test "Space presses a button that has the focus, and W changes the wood" {
  tab = open_game()
  pick_night(tab, "Falling Ash")
  tab.press("w")
  expect tab.is_focused(kiln())
  hold_space(tab, 750ms)
  tab.press_in("Pine, 11 left", "space")
  hold_space(tab, 750ms)
  expect sticks_left(tab) == ["Pine 10", "Oak 3"]
}

test "A goes to the port below, even from the foot of the second port's reach" {
  tab = open_game()

  // The first shelf is halfway between two ports, and past its middle the stoker uses the second.
  for _ in 0..11 { tab.press("right") }
  tab.press("a")
  for _ in 0..7 { tab.press("right") }
  expect tab.texts(css(".heat .gain")) == ["+31", "+14"]
}

test "Space throws after a night is chosen by keyboard, and after the help is closed" {
  set_time_limit(2m)
  tab = open_game()
  turn_on_steady_hand(tab)
  tab.press_in("Nights", "enter")
  tab.press_in("First Fire", "space")
  expect sticks_left(tab) == ["Pine 11"]
  hold_space(tab, 0s)
  expect tab.count(css("dialog")) == 0
  expect sticks_left(tab) == ["Pine 10"] and gauges(tab, 1) == ["31", "4"]
  tab.press_in("How to play", "space")
  tab.press_in("Back to the kiln", "space")
  hold_space(tab, 0s)
  expect sticks_left(tab) == ["Pine 9"] and gauges(tab, 1) == ["62", "8"]
}

type Stage = fresh | under_way | at_dawn
type Way = click | double_click | enter | space

// Works a button by a click, a double click or a key. A key is held down until it repeats, as it
// would be by someone who's slow to let go.
fn work(tab: BrowserTab, button: Str, way: Way) {
  if way == :click { return tab.click(button) }
  if way == :double_click { return tab.double_click(button) }
  tab.focus(button)
  tab.key_down(way.name)
  tab.key_repeat(way.name)
  tab.key_up(way.name)
}

// Each way to the kiln: when it's taken, its buttons, and how many sticks are gone at its end.
const ways_to_the_kiln: List<(Stage, List<Text>, Int)> = [
  (:fresh, ["Nights", "Tight Pack"], 0),
  (:fresh, ["Nights", "Potluck"], 0),
  (:fresh, ["Start this night again"], 0),
  (:fresh, ["Stack the kiln", "Done"], 0),
  (:fresh, ["Pine, 11 left"], 0),
  (:under_way, ["Nights", "Tight Pack", "Abandon"], 0),
  (:under_way, ["Nights", "Tight Pack", "Keep stoking"], 1),
  (:under_way, ["Start this night again", "Abandon"], 0),
  (:under_way, ["Start this night again", "Keep stoking"], 1),
  (:under_way, ["Wait for dawn", "Keep stoking"], 1),
  (:under_way, ["How to play", "Back to the kiln"], 1),
  (:at_dawn, ["Fire this load again"], 0),
  (:at_dawn, ["Next night"], 0),
  (:at_dawn, ["Nights", "Tight Pack"], 0),
  (:at_dawn, ["Start this night again"], 0),
]

test "every way to the kiln gives it the focus and throws nothing, and then Space throws" {
  set_time_limit(3m)
  (stage, buttons, gone) = ways_to_the_kiln[each(0..ways_to_the_kiln.size)]
  way = each(Way.all)
  tab = open_steady()
  tab.focus(kiln())
  if stage != :fresh { hold_space(tab, 0s) }
  if stage == :at_dawn { give_up(tab) }
  for i, button in buttons {
    // Only the last of them leads to the kiln.
    work(tab, button, if way == :double_click and i + 1 < buttons.size { :click } else { way })
  }

  expect tab.is_focused(kiln()) and sticks_thrown(tab) == gone
  tab.press("space")
  expect tab.count(css("dialog")) == 0 and sticks_thrown(tab) == gone + 1
}

test "Escape from a question gives the kiln the focus, and closing Nights gives it to that button" {
  set_time_limit(2m)
  tab = open_night("First Fire")
  expect tab.is_focused(kiln())
  hold_space(tab, 0s)
  tab.click("Wait for dawn")
  tab.press("escape")
  expect tab.is_focused(kiln())
  hold_space(tab, 0s)
  expect sticks_left(tab) == ["Pine 9"] and gauges(tab, 1) == ["62", "8"]
  tab.click("Start this night again")
  tab.press("escape")
  expect tab.is_focused(kiln()) and sticks_left(tab) == ["Pine 9"]
  tab.click("Nights")
  tab.click("Close")
  expect tab.is_focused("Nights") and tab.count(css(".nights")) == 0
  hold_space(tab, 0s)
  expect tab.count(css(".nights")) == 1 and sticks_thrown(tab) == 2
}

test "after a double click on Done, Space throws the wood that was chosen" {
  set_time_limit(2m)
  (night, width, height) = each(
    ("First Fire", 1280, 800),
    ("First Fire", 390, 800),
    ("First Fire", 844, 390),
    ("First Fire", 1280, 600),
    ("Falling Ash", 1280, 800),
  )

  tab = open_night(night)
  tab.resize(width, height)
  tab.click("Stack the kiln")
  tab.double_click("Done")
  hold_space(tab, 0s)
  if night == "First Fire" {
    expect sticks_left(tab) == ["Pine 10"] and gauges(tab, 1) == ["31", "4"]
  } else {
    expect sticks_left(tab) == ["Pine 10", "Oak 4"]
  }
}

test "a button that's reached by Tab from the kiln still answers Space" {
  set_time_limit(2m)
  tab = open_night("Tight Pack")
  tab.press("tab")
  tab.press("space")
  expect tab.is_visible("Stop stoking?") and sticks_thrown(tab) == 0
}

test "the up arrow aims uphill in an upright window, and further in from the side" {
  set_time_limit(2m)
  (width, heat, ash) = each((390, "33", "3"), (1280, "30", "4"))
  tab = open_game()
  tab.resize(width, 800)
  turn_on_steady_hand(tab)
  for _ in 0..2 { tab.press("up") }
  hold_space(tab, 0s)
  expect gauges(tab, 1) == [heat, ash]
}

// The arrow that points most nearly this way on the screen, as it's pressed and as it's written.
fn arrow_along(way: Pixel) -> (Text, Text) {
  if way.x.abs() > way.y.abs() {
    if way.x < 0.0 { ("left", "←") } else { ("right", "→") }
  } else {
    if way.y < 0.0 { ("up", "↑") } else { ("down", "↓") }
  }
}

test "in any window, each arrow moves the mark the way it points, and the help says which is which" {
  set_time_limit(2m)

  // The picture turns between the second of these and the third, and again before the last.
  (width, height) = each((1280, 800), (704, 900), (703, 900), (390, 800), (600, 600), (601, 600))
  tab = open_game()
  tab.click("How to play")
  tab.resize(width, height, pixel_ratio: 2.0)
  (labels, caps) = (tab.texts(css(".shortcuts dt")), tab.texts(css(".shortcuts dd")))
  tab.click("Back to the kiln")
  var mark = Point { x: 80.0, y: 150.0 }
  for (label, step) in [
    ("Aim uphill", Point { x: 30.0 }),
    ("Aim further in", Point { y: 30.0 }),
    ("Aim downhill", Point { x: -30.0 }),
    ("Aim nearer", Point { y: -30.0 }),
  ] {
    (key, cap) = arrow_along(pixel_of(tab, mark + step) - pixel_of(tab, mark))
    expect caps.find(cap) is some(row) and labels[row] == label
    for _ in 0..3 { tab.press(key) }
    wait(100ms)
    mark += step

    // The cross is chalk, and the floor is brown.
    expect color_at(tab, pixel_of(tab, mark)).b > 180
  }
}

test "a pot is chosen, carried and set down by keyboard alone, and the arrows turn with the picture" {
  set_time_limit(2m)
  (width, further_in, uphill) = each((1280, "up", "right"), (390, "left", "up"))
  tab = open_night("First Fire")
  tab.resize(width, 800)
  press_keys(tab, "tab tab enter d space {further_in} {further_in} {further_in} space")
  expect places(tab)[1] == (380, 180)
  press_keys(tab, "space {uphill} {uphill} escape")
  expect places(tab)[1] == (380, 180) and news(tab).ends_with("lift pot 2 with Space.")
  press_keys(tab, "tab enter space")
  wait(1200ms)
  expect gauges(tab, 2) == ["13", "7"] and sticks_left(tab) == ["Pine 10"]
}

test "A and D go round the pots unless one is lifted, and the arrows only carry one that is" {
  set_time_limit(2m)
  tab = open_stacking("First Fire")
  press_keys(tab, "up a")
  expect news(tab).ends_with("lift pot 5 with Space.")
  press_keys(tab, "d space d d right right right right")
  expect news(tab) == "Pot 1 can stand here."
  tab.press("space")
  expect places(tab)[..2] == [(208, 150), (380, 150)]
  press_keys(tab, "space right right")
  expect news(tab) == "Pot 1 can't stand here."
  tab.press("space")
  expect news(tab) == "That's not on a shelf." and places(tab)[0] == (208, 150)

  // The last two of these steps would leave the kiln, and aren't taken.
  press_keys(tab, "space " + "down ".repeat(17) + "up up up up up space")
  expect places(tab)[0] == (208, 50)
}

test "the three buttons give the kiln the focus and lift nothing, and Done returns a lifted pot" {
  set_time_limit(2m)
  way = each(Way.all)
  tab = open_night("Falling Ash")
  own = places(tab)
  for button in ["Stack the kiln", "Put them back"] {
    work(tab, button, way)
    expect tab.is_focused(kiln()) and places(tab) == own
    expect tab.texts(css(".choices button")) == ["Done", "Put them back"]

    // A held Space lifts just once, and W does nothing.
    tab.key_down("space")
    tab.key_repeat("space")
    tab.key_up("space")
    press_keys(tab, "up w space space up")
    expect places(tab)[0] == (180, 120) and news(tab) == "Pot 1 can stand here."
  }

  work(tab, "Done", way)
  expect tab.is_focused(kiln()) and places(tab)[0] == (180, 120) and sticks_thrown(tab) == 0
  expect tab.attribute("Pine, 11 left", "aria-pressed") == some("true")
}
