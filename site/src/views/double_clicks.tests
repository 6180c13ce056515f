import test_tabs { css, wait }
import ../helpers {
  give_up, kiln, move_pot, open_game, open_stacking, places, press_at, sticks_left, sticks_thrown,
  turn_on_steady_hand,
}

with test_tabs

test "a double click on a night's name doesn't throw a stick at what was behind it" {
  tab = open_game()
  turn_on_steady_hand(tab)
  tab.click("Nights")
  tab.double_click("Tight Pack")
  wait(1s)
  expect sticks_left(tab) == ["Pine 10", "Oak 8"]
}

test "where a button gives way to the kiln, a second press throws only if it's made after a pause" {
  set_time_limit(3m)
  (opener, button) = each(
    (some("Nights"), "Tight Pack"),
    (some("Nights"), "Close"),
    (some("Wait for dawn"), "Keep stoking"),
    (none, "Fire this load again"),
  )

  is_finger = each(false, true)
  tab = open_game()
  turn_on_steady_hand(tab)
  if opener is some(name) { tab.click(name) } else { give_up(tab) }
  box = tab.bounding_box(button)
  (x, y) = (box.x + box.width / 2.0, box.y + box.height / 2.0)
  press_at(tab, button, x, y, is_finger)
  wait(200ms)

  // Nobody presses just the same pixel twice.
  press_at(tab, kiln(), x + 3.0, y - 2.0, is_finger)
  expect sticks_thrown(tab) == 0
  wait(500ms)
  press_at(tab, kiln(), x, y, is_finger)
  expect sticks_thrown(tab) == 1
}

test "a double click on a button doesn't undo it, or put the pots back" {
  set_time_limit(2m)
  (width, height) = each((1280, 800), (390, 800), (844, 390))
  tab = open_stacking("First Fire")
  tab.resize(width, height)
  move_pot(tab, 1, 180, 60)
  tab.double_click("Done")
  expect tab.is_visible("Stack the kiln") and tab.count(css("dialog")) == 0
  tab.double_click("Stack the kiln")
  expect tab.is_visible("Done") and places(tab)[0] == (180, 60)
}
