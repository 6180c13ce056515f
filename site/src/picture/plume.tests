import test_tabs { wait }
import ../helpers { open_game, pick_night, point, redness }

with test_tabs

test "aiming lights the floor uphill of the mark, and not below it or far to one side" {
  tab = open_game()
  point(tab, 480.0, 230.0)
  wait(100ms)
  expect redness(tab, 680.0, 240.0) > 70
  expect redness(tab, 290.0, 230.0) < 55 and redness(tab, 690.0, 100.0) < 55
}

test "the floor behind a big jar stays dark, while the floor beside it is lit" {
  tab = open_game()
  pick_night(tab, "In the Lee")
  tab.click("Oak, 7 left")
  point(tab, 280.0, 200.0)
  wait(100ms)
  expect redness(tab, 480.0, 205.0) < 70 and redness(tab, 480.0, 272.0) > 75
}
