// Moving pots on the page, and firing them where they then stand.
import test_tabs { css }
import ./helpers {
  advice, behind, gauges, give_up, is_chipped, move_pot, moved_places, news, open_night,
  open_stacking, own_places, pick_night, places, reload_with, restacked_advice, sticks_left,
  throw_at,
}
import ./rules/nights

with test_tabs

test "a jar that's moved to the lowest shelf shelters the pot behind it" {
  set_time_limit(2m)
  tab = open_stacking("First Fire")
  move_pot(tab, 1, 180, 60)
  move_pot(tab, 5, 180, 150)
  expect behind(tab) == ["2: Behind pot 5"]
  tab.click("Done")
  expect sticks_left(tab) == ["Pine 11"]
  throw_at(tab, [(80, 150)])
  expect tab.texts(css(".reading b")) == ["0", "0", "7", "0", "0", "0", "0", "0", "31", "4"]
}

test "a pot goes back from the floor, slides in from an edge, and can be put back" {
  set_time_limit(2m)
  tab = open_stacking("First Fire")
  move_pot(tab, 5, 280, 150)
  expect news(tab) == "That's not on a shelf." and places(tab) == own_places
  move_pot(tab, 5, 140, 270)
  expect places(tab)[4] == (164, 246) and behind(tab) == ["3: Behind pot 5"]
  expect advice(tab) == restacked_advice
  tab.click("Put them back")
  expect places(tab) == own_places and advice(tab) == nights.season[0].advice
}

test "a stick chips the pot that now stands in its lane, and not the one that did" {
  set_time_limit(2m)
  tab = open_stacking("Tight Pack")
  move_pot(tab, 8, 780, 160)
  tab.click("Done")
  throw_at(tab, [(880, 290)])
  expect tab.count(css(".chip-note")) == 0 and tab.texts(css(".reading b")) == List.filled(18, "0")
  for button in ["Start this night again", "Abandon", "Stack the kiln"] { tab.click(button) }
  move_pot(tab, 4, 880, 215)
  tab.click("Done")
  throw_at(tab, [(880, 290)])
  expect is_chipped(tab, 4) and not is_chipped(tab, 8) and places(tab)[7] == (780, 160)
  expect gauges(tab, 9) == ["12", "1"]
}

test "starting again keeps the stack, and choosing a night gives its own" {
  set_time_limit(2m)
  tab = open_night("First Fire")
  reload_with(tab, moved_places)
  tab.click("Start this night again")
  throw_at(tab, [(80, 150)])
  tab.click("Start this night again")
  tab.click("Abandon")
  expect places(tab) == moved_places and advice(tab) == restacked_advice
  expect gauges(tab, 1) == ["0", "0"]
  if each(false, true) {
    pick_night(tab, "First Fire")
    expect places(tab) == own_places and advice(tab) == nights.season[0].advice
  } else {
    give_up(tab)
    tab.click("Next night")
    expect advice(tab) == nights.season[1].advice
  }

  expect tab.browser_messages() == []
}
