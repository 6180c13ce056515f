import test_tabs
import ../helpers { open_game, sticks_left, swing }

with test_tabs

test "the sound can be turned off in the middle of a night, and stays off on the next visit" {
  set_time_limit(2m)
  tab = open_game()
  swing(tab, 80.0, 150.0, 750ms)
  expect tab.attribute("Mute", "aria-pressed") == "false"
  tab.click("Mute")
  swing(tab, 80.0, 150.0, 750ms)
  expect sticks_left(tab) == ["Pine 9"]
  tab.reload()
  expect tab.attribute("Mute", "aria-pressed") == "true"
}
