import test_tabs { BrowserTab, css }
import ../helpers { give_up, open_game, pick_night, sticks_left, swing, title }

with test_tabs

fn stars_earned(tab: BrowserTab) -> List<Int> {
  tab.click("Nights")
  stars = [1, 2, 3].map(row => tab.count(css(".nights li:nth-child({row}) .earned")))
  tab.click("Close")
  stars
}

test "each night has its own pots and woodpile" {
  tab = open_game()
  pick_night(tab, "In the Lee")
  expect title(tab) == "In the Lee" and tab.count(css(".order")) == 8
  expect sticks_left(tab) == ["Pine 11", "Oak 7"]
  tab.click("Oak, 7 left")
  swing(tab, 80.0, 150.0, 750ms)
  expect sticks_left(tab) == ["Pine 11", "Oak 6"]
}

test "a firing that has begun is only abandoned if the player says so" {
  tab = open_game()
  swing(tab, 80.0, 150.0, 750ms)
  pick_night(tab, "Tight Pack")
  tab.click("Keep stoking")
  expect title(tab) == "First Fire" and sticks_left(tab) == ["Pine 10"]
  tab.click("Start this night again")
  tab.click("Abandon")
  expect title(tab) == "First Fire" and sticks_left(tab) == ["Pine 11"]
}

test "a night's best stars outlast a worse firing and a reload, which opens the next night" {
  set_time_limit(2m)
  tab = open_game()
  tab.set_frame_rate(4)
  for x in [80.0, 80.0, 80.0, 280.0] { swing(tab, x, 150.0, 750ms) }
  give_up(tab)
  expect stars_earned(tab) == [1, 0, 0]
  tab.click("Fire this load again")
  give_up(tab)
  tab.click("Next night")
  expect title(tab) == "Falling Ash"
  tab.reload()
  expect title(tab) == "Falling Ash" and stars_earned(tab) == [1, 0, 0]
}

test "a saved ledger that makes no sense is ignored" {
  tab = open_game()
  tab.store(:local, "ledger", `{"best":{"First Fire":99}}`)
  tab.reload()
  expect title(tab) == "First Fire" and stars_earned(tab) == [0, 0, 0]
}

test "each potluck is a new load, and starting it again keeps that load" {
  set_time_limit(2m)
  tab = open_game()
  pick_night(tab, "Potluck")
  first = tab.texts(css(".order .heading"))
  tab.click("Start this night again")
  expect title(tab) == "Potluck" and tab.texts(css(".order .heading")) == first
  give_up(tab)
  tab.click("New potluck")
  expect tab.texts(css(".order .heading")) != first
}
