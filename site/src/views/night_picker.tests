import test_tabs { BrowserTab, css, wait }
import ../helpers {
  click_at, give_up, open_game, open_steady, pick_night, pixel, sleep_until_dawn, sticks_left,
  swing, throw_at, title, turn_on_steady_hand,
}
import ../rules/nights

with test_tabs

fn stars_earned(tab: BrowserTab) -> List<Int> {
  tab.click("Nights")
  stars = [1, 2, 3].map(row => tab.count(css(".nights li:nth-child({row}) .earned")))
  tab.click("Close")
  stars
}

fn stop_with_stick_flying(tab: BrowserTab, x: F64, y: F64) {
  click_at(tab, pixel(x, y))
  tab.click("Wait for dawn")
  tab.click("Stop")
}

test "each night has its own pots and woodpile" {
  tab = open_game()
  pick_night(tab, "In the Lee")
  expect title(tab) == "In the Lee" and tab.count(css(".order")) == 8
  expect sticks_left(tab) == ["Pine 11", "Oak 7"]
  tab.click("Oak, 7 left")
  swing(tab, 80.0, 150.0, 750ms)
  expect sticks_left(tab) == ["Pine 11", "Oak 6"]
}

test "a firing that has begun is only abandoned if the player says so" {
  tab = open_game()
  swing(tab, 80.0, 150.0, 750ms)
  pick_night(tab, "Tight Pack")
  tab.click("Keep stoking")
  expect title(tab) == "First Fire" and sticks_left(tab) == ["Pine 10"]
  tab.click("Start this night again")
  tab.click("Abandon")
  expect title(tab) == "First Fire" and sticks_left(tab) == ["Pine 11"]
}

test "a night's best stars outlast a worse firing and a reload, and a new tab opens the next night" {
  set_time_limit(2m)
  tab = open_game()
  tab.set_frame_rate(4)
  for x in [80.0, 80.0, 80.0, 280.0] { swing(tab, x, 150.0, 750ms) }
  give_up(tab)
  expect stars_earned(tab) == [1, 0, 0]
  tab.click("Fire this load again")
  give_up(tab)
  tab.click("Next night")
  expect title(tab) == "Falling Ash"
  tab.reload()
  expect title(tab) == "Falling Ash" and stars_earned(tab) == [1, 0, 0]
  expect title(open_game()) == "Falling Ash"
}

test "the stick that's in the air when the player stops counts toward the saved stars" {
  set_time_limit(2m)
  tab = open_steady()
  throw_at(tab, nights.solutions[0].pine[..8])
  stop_with_stick_flying(tab, 880.0, 150.0)
  expect stars_earned(tab) == [0, 0, 0]
  sleep_until_dawn(tab)
  expect tab.texts(css(".takings b")) == ["50 of 50 coins"]
  tab.reload()
  expect stars_earned(tab) == [3, 0, 0]
}

test "a last stick that spoils a pot costs its star, though the player stopped while it flew" {
  set_time_limit(2m)
  tab = open_steady()

  // Two pots are as ordered, until one more stick overheats the first.
  throw_at(tab, [(80, 150), (80, 150), (80, 150), (280, 150)])
  stop_with_stick_flying(tab, 80.0, 150.0)
  sleep_until_dawn(tab)
  expect tab.texts(css(".takings b")) == ["10 of 50 coins"] and stars_earned(tab) == [0, 0, 0]
}

test "a firing that's abandoned earns nothing" {
  set_time_limit(2m)
  tab = open_steady()
  throw_at(tab, nights.solutions[0].pine[..4])
  pick_night(tab, "Falling Ash")
  tab.click("Abandon")
  expect stars_earned(tab) == [0, 0, 0]
}

test "two tabs that play at once each keep the other's stars" {
  set_time_limit(2m)
  tabs = [open_game(), open_game()]
  pick_night(tabs[1], "Falling Ash")
  for tab in tabs { tab.set_frame_rate(4) }
  turn_on_steady_hand(tabs[0])
  throw_at(tabs[0], nights.solutions[0].pine[..4])
  for tab in tabs { tab.click("Wait for dawn") }
  for tab in tabs { tab.click("Stop") }
  wait(1s)
  for tab in tabs { expect stars_earned(tab) == [1, 0, 0] }
  expect tabs[1].stored(:local, "ledger") == some(`{"best":{"First Fire":1,"Falling Ash":0}}`)
}

test "a new tab opens the last night while it has no star, and the first once every night has one" {
  set_time_limit(2m)
  tab = open_game()
  four_nights = `{"best":{"First Fire":1,"Falling Ash":1,"In the Lee":1,"Tight Pack":1}}`
  tab.store(:local, "ledger", four_nights)
  expect title(open_game()) == "The Great Firing"
  tab.store(:local, "restacked ledger", `{"best":{"The Great Firing":1}}`)
  expect title(open_game()) == "First Fire"
}

test "a saved ledger that makes no sense is ignored" {
  tab = open_game()
  tab.store(:local, "ledger", `{"best":{"First Fire":99}}`)
  tab.reload()
  expect title(tab) == "First Fire" and stars_earned(tab) == [0, 0, 0]
  expect title(open_game()) == "First Fire"
}

test "each potluck is a new load, and starting it again keeps that load" {
  set_time_limit(2m)
  tab = open_game()
  pick_night(tab, "Potluck")
  first = tab.texts(css(".order .heading"))
  tab.click("Start this night again")
  expect title(tab) == "Potluck" and tab.texts(css(".order .heading")) == first
  give_up(tab)
  tab.click("New potluck")
  expect tab.texts(css(".order .heading")) != first
}
