// Letting one pot go on another, by mouse, keyboard and finger.
import test_tabs { BrowserTab, css, wait }
import ./helpers {
  advice, behind, carry_pot, color_at, foot_at, gauges, is_clay, mouse_to, move_pot, news,
  open_night, open_stacking, own_places, pixel_of, places, press_keys, slide_to, throw_at, touch,
}
import ./rules/flight { Point }
import ./rules/nights

with test_tabs

// Whether a pot that's drawn at this place reaches this many centimeters above the shelf.
fn reaches(tab: BrowserTab, place: (Int, Int), height: F64) -> Bool {
  wait(300ms)
  is_clay(color_at(tab, foot_at(tab, place, right: -2.0, down: -height * 1.2)))
}

test "a jar that's held on a teapot is shown in its place, and is fired there once it's let go" {
  set_time_limit(2m)
  tab = open_stacking("First Fire")
  expect reaches(tab, (980, 150), 45.0) and not reaches(tab, (180, 150), 45.0)
  carry_pot(tab, 5, 190, 160)
  expect news(tab) == "Pot 5 would change places with pot 1." and places(tab) == own_places
  expect reaches(tab, (980, 150), 12.0) and not reaches(tab, (980, 150), 45.0)
  expect reaches(tab, (180, 150), 45.0) and behind(tab) == ["2: Behind pot 5"]
  tab.pointer_up()
  expect news(tab) == "Pots 1 and 5 changed places."
  expect places(tab) == [(980, 150), (380, 150), (580, 230), (780, 90), (180, 150)]
  tab.press("space")
  expect news(tab) == "Pot 5 can stand here."
  tab.click("Done")
  throw_at(tab, [(80, 150)])
  expect tab.texts(css(".reading b")) == ["0", "0", "7", "0", "0", "0", "0", "0", "31", "4"]
}

test "the cards follow the other pot too" {
  set_time_limit(2m)
  tab = open_stacking("First Fire")
  carry_pot(tab, 1, 980, 150)
  expect behind(tab) == ["2: Behind pot 5"]
  tab.press("escape")
  expect behind(tab) == []
}

test "rims that only touch change nothing, and changing places twice gives the night's own stack" {
  set_time_limit(2m)
  tab = open_stacking("First Fire")
  move_pot(tab, 4, 380, 121)
  expect news(tab) == "That's too close to pot 2." and places(tab) == own_places
  move_pot(tab, 4, 380, 122)
  expect news(tab) == "Pots 2 and 4 changed places." and advice(tab).starts_with("Your own stack.")
  expect places(tab) == [(180, 150), (780, 90), (580, 230), (380, 150), (980, 150)]
  move_pot(tab, 2, 380, 150)
  expect news(tab) == "Pots 2 and 4 changed places."
  expect places(tab) == own_places and advice(tab) == nights.season[0].advice
}

test "a pot's middle has to be over a shelf to change places, and the two can be put back" {
  set_time_limit(2m)
  tab = open_stacking("First Fire")
  move_pot(tab, 3, 934, 150)
  expect news(tab) == "That's not on a shelf." and places(tab) == own_places
  move_pot(tab, 3, 935, 150)
  expect news(tab) == "Pots 3 and 5 changed places."
  expect places(tab) == [(180, 150), (380, 150), (980, 150), (780, 90), (580, 230)]
  tab.click("Put them back")
  expect places(tab) == own_places and news(tab).starts_with("Drag a pot")
}

test "on a full shelf, a pot changes places with the nearest, from that shelf or another" {
  set_time_limit(2m)
  tab = open_stacking("First Fire")
  move_pot(tab, 4, 380, 90)
  move_pot(tab, 3, 380, 210)
  move_pot(tab, 1, 380, 45)
  expect news(tab) == "That shelf is full."
  carry_pot(tab, 1, 380, 119)
  expect news(tab) == "Pot 1 would change places with pot 4."
  mouse_to(tab, foot_at(tab, (380, 120)))
  tab.pointer_up()
  expect news(tab) == "Pots 1 and 2 changed places."
  expect places(tab) == [(380, 150), (180, 150), (380, 210), (380, 90), (980, 150)]
  move_pot(tab, 3, 380, 90)
  expect places(tab) == [(380, 150), (180, 150), (380, 90), (380, 210), (980, 150)]
}

test "by keyboard, a pot is carried onto another and past it, and only changes places when set down" {
  set_time_limit(2m)
  tab = open_night("Falling Ash")
  own = places(tab)
  press_keys(tab, "tab tab enter d space" + " up".repeat(11))
  expect news(tab) == "Pot 2 can't stand here." and not reaches(tab, (380, 80), 12.0)
  tab.press("up")
  expect news(tab) == "Pot 2 would change places with pot 3." and reaches(tab, (380, 80), 12.0)
  for _ in 0..6 { tab.press("up") }
  expect news(tab) == "Pot 2 can stand here."
  expect reaches(tab, (380, 220), 12.0) and not reaches(tab, (380, 80), 12.0)
  press_keys(tab, "down down")
  expect news(tab) == "Pot 2 would change places with pot 3."
  tab.press("escape")
  expect places(tab) == own and reaches(tab, (380, 220), 12.0)
  press_keys(tab, "space" + " up".repeat(12) + " space")
  expect news(tab) == "Pots 2 and 3 changed places."
  expect places(tab) == own[..1] + [(380, 220), (380, 80)] + own[3..]
}

test "a pot that's too wide for the other's place is refused, whichever of the two is carried" {
  set_time_limit(2m)
  tab = open_stacking("First Fire")
  move_pot(tab, 1, 135, 150)
  before = places(tab)
  expect before[0] == (152, 150)
  for (pot, x) in [(5, 152), (1, 980)] {
    carry_pot(tab, pot, x, 150)
    expect news(tab) == "Pot {pot} can't stand here."
    tab.pointer_up()
    expect news(tab) == "Pot 5 is too wide for pot 1's place." and places(tab) == before
  }
}

fn hold_pot_4_on_7(tab: BrowserTab) {
  (from, to) = (foot_at(tab, (380, 225)), foot_at(tab, (780, 70)))
  touch(tab, from)
  slide_to(tab, to)
  expect news(tab) == "Pot 4 would change places with pot 7."
}

test "a finger changes two cups round, but not if the touch is canceled or the page is reloaded" {
  set_time_limit(2m)
  tab = open_night("The Great Firing", phone: (390, 800))
  own = places(tab)
  tab.tap("Stack the kiln")
  hold_pot_4_on_7(tab)
  tab.cancel_touch()
  expect places(tab) == own and news(tab).starts_with("Drag a pot")
  hold_pot_4_on_7(tab)
  tab.reload()
  tab.finger_up()
  expect places(tab) == own and advice(tab) == nights.season[4].advice

  tab.tap("Stack the kiln")
  hold_pot_4_on_7(tab)
  tab.finger_up()
  expect news(tab) == "Pots 4 and 7 changed places."
  tab.reload()
  var changed = copy own
  (changed[3], changed[6]) = ((780, 70), (380, 225))
  expect places(tab) == changed and advice(tab).starts_with("Your own stack.")
  orders = tab.texts(css(".order .heading strong"))
  expect orders[3] == "Peach blush" and orders[6] == "Amber"

  touch(tab, pixel_of(tab, Point { x: 280.0, y: 225.0 }))
  tab.finger_up()
  wait(1500ms)
  expect gauges(tab, 7) == ["31", "4"] and gauges(tab, 4) == ["0", "0"]
}
