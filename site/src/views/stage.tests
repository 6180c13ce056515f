import test_tabs { wait }
import ../helpers { open_game, sticks_left }

with test_tabs

test "a double click on a night's name doesn't throw a stick at what was behind it" {
  tab = open_game()
  tab.click("Steady hand")
  tab.click("Nights")
  tab.double_click("Tight Pack")
  wait(1s)
  expect sticks_left(tab) == ["Pine 10", "Oak 8"]
}
