import test_tabs { BrowserTab, css, wait }
import ../helpers {
  click_at, give_up, move_pot, moved_places, open_game, open_night, open_stacking, open_steady,
  pick_night, pixel, reload_with, sleep_until_dawn, sticks_left, swing, throw_at, title,
  turn_on_steady_hand,
}
import ../rules/nights

with test_tabs

fn stars_earned(tab: BrowserTab) -> List<Int> {
  tab.click("Nights")
  stars = [1, 2, 3].map(row => tab.count(css(".nights li:nth-child({row}) .earned")))
  tab.click("Close")
  stars
}

fn stop_with_stick_flying(tab: BrowserTab, x: F64, y: F64) {
  click_at(tab, pixel(x, y))
  tab.click("Wait for dawn")
  tab.click("Stop")
}

test "each night has its own pots and woodpile" {
  tab = open_game()
  pick_night(tab, "In the Lee")
  expect title(tab) == "In the Lee" and tab.count(css(".order")) == 8
  expect sticks_left(tab) == ["Pine 11", "Oak 7"]
  tab.click("Oak, 7 left")
  swing(tab, 80.0, 150.0, 750ms)
  expect sticks_left(tab) == ["Pine 11", "Oak 6"]
}

test "a firing that has begun is only abandoned if the player says so" {
  tab = open_game()
  swing(tab, 80.0, 150.0, 750ms)
  pick_night(tab, "Tight Pack")
  tab.click("Keep stoking")
  expect title(tab) == "First Fire" and sticks_left(tab) == ["Pine 10"]
  tab.click("Start this night again")
  tab.click("Abandon")
  expect title(tab) == "First Fire" and sticks_left(tab) == ["Pine 11"]
}

test "a night's best stars outlast a worse firing and a reload, and a new tab opens the next night" {
  set_time_limit(2m)
  tab = open_game()
  tab.set_frame_rate(4)
  for x in [80.0, 80.0, 80.0, 280.0] { swing(tab, x, 150.0, 750ms) }
  give_up(tab)
  expect stars_earned(tab) == [1, 0, 0]
  tab.click("Fire this load again")
  give_up(tab)
  tab.click("Next night")
  expect title(tab) == "Falling Ash"
  tab.reload()
  expect title(tab) == "Falling Ash" and stars_earned(tab) == [1, 0, 0]
  expect title(open_game()) == "Falling Ash"
}

test "the stick that's in the air when the player stops counts toward the saved stars" {
  set_time_limit(2m)
  tab = open_steady()
  throw_at(tab, nights.solutions[0].pine[..8])
  stop_with_stick_flying(tab, 880.0, 150.0)
  expect stars_earned(tab) == [0, 0, 0]
  sleep_until_dawn(tab)
  expect tab.texts(css(".takings b")) == ["50 of 50 coins"]
  tab.reload()
  expect stars_earned(tab) == [3, 0, 0]
}

test "a last stick that spoils a pot costs its star, though the player stopped while it flew" {
  set_time_limit(2m)
  tab = open_steady()

  // Two pots are as ordered, until one more stick overheats the first.
  throw_at(tab, [(80, 150), (80, 150), (80, 150), (280, 150)])
  stop_with_stick_flying(tab, 80.0, 150.0)
  sleep_until_dawn(tab)
  expect tab.texts(css(".takings b")) == ["10 of 50 coins"] and stars_earned(tab) == [0, 0, 0]
}

test "a firing that's abandoned earns nothing" {
  set_time_limit(2m)
  tab = open_steady()
  throw_at(tab, nights.solutions[0].pine[..4])
  pick_night(tab, "Falling Ash")
  tab.click("Abandon")
  expect stars_earned(tab) == [0, 0, 0]
}

test "two tabs that play at once each keep the other's stars" {
  set_time_limit(2m)
  tabs = [open_game(), open_game()]
  pick_night(tabs[1], "Falling Ash")
  for tab in tabs { tab.set_frame_rate(4) }
  turn_on_steady_hand(tabs[0])
  throw_at(tabs[0], nights.solutions[0].pine[..4])
  for tab in tabs { tab.click("Wait for dawn") }
  for tab in tabs { tab.click("Stop") }
  wait(1s)
  for tab in tabs { expect stars_earned(tab) == [1, 0, 0] }
  expect tabs[1].stored(:local, "ledger") == some(`{"best":{"First Fire":1,"Falling Ash":0}}`)
}

test "a new tab opens the last night while it has no star, and the first once every night has one" {
  set_time_limit(2m)
  tab = open_game()
  four_nights = `{"best":{"First Fire":1,"Falling Ash":1,"In the Lee":1,"Tight Pack":1}}`
  tab.store(:local, "ledger", four_nights)
  expect title(open_game()) == "The Great Firing"
  tab.store(:local, "restacked ledger", `{"best":{"The Great Firing":1}}`)
  expect title(open_game()) == "First Fire"
}

test "a saved ledger that makes no sense is ignored" {
  tab = open_game()
  tab.store(:local, "ledger", `{"best":{"First Fire":99}}`)
  tab.reload()
  expect title(tab) == "First Fire" and stars_earned(tab) == [0, 0, 0]
  expect title(open_game()) == "First Fire"
}

test "each potluck is a new load, and starting it again keeps that load" {
  set_time_limit(2m)
  tab = open_game()
  pick_night(tab, "Potluck")
  first = tab.texts(css(".order .heading"))
  tab.click("Start this night again")
  expect title(tab) == "Potluck" and tab.texts(css(".order .heading")) == first
  give_up(tab)
  tab.click("New potluck")
  expect tab.texts(css(".order .heading")) != first
}

// First Fire's own stars, and those under "Your stack" if that row shows.
fn first_fire_stars(tab: BrowserTab) -> List<Text?> {
  tab.click("Nights")
  choice = ".nights li:first-child button"
  var stars = [tab.attribute(css("{choice} > .stars"), "aria-label")].list()
  if tab.is_visible("Your stack") {
    stars.push(tab.attribute(css("{choice} .restacked .stars"), "aria-label"))
  }

  tab.click("Close")
  stars
}

test "the same four sticks earn a star in each row, at the player's stack and then at the night's" {
  set_time_limit(2m)
  sticks = [(80, 150), (80, 150), (80, 150), (280, 150)]
  tab = open_stacking("First Fire")
  move_pot(tab, 1, 180, 120)
  tab.click("Done")
  throw_at(tab, sticks)
  give_up(tab)
  expect tab.is_visible("Your own stack")
  expect tab.texts(css(".takings")) == ["2 of 5 pots came out as ordered. You made 20 of 50 coins."]
  expect tab.texts(css(".facts"))[0] == "1 Teapot · heat 84 · ash 9"
  expect first_fire_stars(tab) == ["0 of 3 stars", "1 of 3 stars"]
  expect title(open_game()) == "Falling Ash"
  for button in ["Fire this load again", "Stack the kiln", "Put them back", "Done"] {
    tab.click(button)
  }

  throw_at(tab, sticks)
  give_up(tab)
  expect tab.texts(css(".facts"))[0] == "1 Teapot · heat 93 · ash 12"
  expect first_fire_stars(tab) == ["1 of 3 stars", "1 of 3 stars"]
  expect not tab.is_visible("Your own stack")
}

test "a restacked firing's stars go in their own row, once there's one, and the best are kept" {
  set_time_limit(2m)
  tab = open_night("First Fire")
  reload_with(tab, moved_places)
  give_up(tab)
  expect first_fire_stars(tab) == ["0 of 3 stars"] and title(open_game()) == "First Fire"
  tab.click("Fire this load again")
  throw_at(tab, [(80, 150), (80, 150), (80, 150), (280, 150)])
  give_up(tab)
  expect tab.is_visible("Your own stack") and tab.stored(:local, "ledger") is none
  expect first_fire_stars(tab) == ["0 of 3 stars", "1 of 3 stars"]
  expect title(open_game()) == "Falling Ash"

  // These are stars that an older page has saved.
  tab.store(:local, "ledger", `{"best":{"First Fire":2}}`)
  tab.click("Fire this load again")
  give_up(tab)
  tab.reload()
  expect first_fire_stars(tab) == ["2 of 3 stars", "1 of 3 stars"]
}
