import test_tabs { css, role, wait }
import ../helpers {
  click_at, give_up, kiln, news, open_game, open_night, open_steady, pixel, sleep_until_dawn,
  sticks_left, swing, throw_at,
}
import ../rules/nights

with test_tabs

test "at dawn each pot has the finish that its heat and ash call for, and is priced" {
  set_time_limit(2m)
  tab = open_game()
  for _ in 0..3 { swing(tab, 80.0, 150.0, 750ms) }
  give_up(tab)
  expect tab.texts(css(".dawn h3")) == ["Fire red", "Sesame", "Raw clay", "Raw clay", "Raw clay"]
  expect tab.texts(css(".facts"))[..3]
    == ["1 Teapot · heat 93 · ash 12", "2 Bottle · heat 42 · ash 24", "3 Tea bowl · heat 0 · ash 6"]
  expect tab.texts(css(".sale"))[..3]
    == ["As ordered · 10 coins", "Wanted Amber · 4 coins", "Wanted Peach blush · 0 coins"]
  expect tab.texts(css(".takings")) == ["1 of 5 pots came out as ordered. You made 14 of 50 coins."]
  expect tab.is_visible(role(:img, "0 of 3 stars"))

  // The teapot is drawn in the red that it came out, and the raw vase is gray.
  teapot = tab.color_at(css(".dawn li:nth-child(1) canvas"), 100.0, 140.0)
  vase = tab.color_at(css(".dawn li:nth-child(4) canvas"), 100.0, 110.0)
  expect teapot.r > teapot.g + 70 and vase.a == 255 and vase.r < vase.b + 35
}

test "at first light, the finishes show on the pots while they're still in the kiln" {
  set_time_limit(2m)
  tab = open_game()
  tab.set_frame_rate(4)
  for _ in 0..3 { swing(tab, 80.0, 150.0, 750ms) }
  tab.click("Wait for dawn")
  tab.click("Stop")
  wait(4500ms)
  teapot = tab.color_at(kiln(), 315.0, 364.0)
  expect teapot.r > teapot.g + 60
}

test "dawn comes by itself when the wood runs out, and the load can be fired afresh" {
  set_time_limit(2m)
  tab = open_game()
  tab.set_frame_rate(4)
  for _ in 0..11 { swing(tab, 80.0, 150.0, 750ms) }
  expect news(tab).ends_with("The fire dies down, and the kiln cools.")
  expect tab.is_disabled("Wait for dawn")
  sleep_until_dawn(tab)
  expect tab.texts(css(".dawn h3"))[..2] == ["Slumped", "Slumped"]
  tab.click("Fire this load again")
  expect sticks_left(tab) == ["Pine 11"]
  expect tab.texts(css(".heat .reading b")) == ["0", "0", "0", "0", "0"]
}

test "someone who thinks better of stopping can go on stoking" {
  set_time_limit(2m)
  tab = open_game()
  tab.click("Wait for dawn")
  expect tab.is_visible("5 pots might yet fetch more, and you still have wood.")
  tab.click("Keep stoking")
  sleep_until_dawn(tab)
  swing(tab, 80.0, 150.0, 750ms)
  expect sticks_left(tab) == ["Pine 10"]
}

test "a perfect firing earns three stars, and needn't use all the wood" {
  set_time_limit(2m)
  tab = open_steady()
  throw_at(tab, nights.solutions[0].pine)
  expect news(tab).ends_with("No order needs more wood, so wait for dawn.")
  tab.click("Wait for dawn")
  sleep_until_dawn(tab)
  expect tab.texts(css(".takings")) == ["5 of 5 pots came out as ordered. You made 50 of 50 coins."]
  expect tab.is_visible(role(:img, "3 of 3 stars"))
}

test "a pot that's hit stays chipped until dawn, and fetches half" {
  set_time_limit(2m)
  tab = open_night("Tight Pack")
  throw_at(tab, [(280, 290)])
  expect news(tab).ends_with("It chipped pot 2.")
  throw_at(tab, [(250, 180), (250, 180), (250, 180)])
  expect tab.count(css(".chip-note")) == 1
  expect tab.texts(css(".progress"))[1].ends_with(", chipped")
  give_up(tab)
  expect tab.texts(css(".sale"))[1] == "Wanted Green glass · Chipped · 2 coins"

  // A flake is missing from the vase's rim.
  flake = tab.color_at(css(".dawn li:nth-child(2) canvas"), 89.5, 48.0)
  expect (flake.r, flake.g, flake.b) == (255, 246, 230)
}

test "the player isn't told to stop while a raw pot could still earn a star" {
  set_time_limit(3m)
  tab = open_night("Falling Ash")
  throw_at(tab, [(80, 100), (80, 150), (280, 200), (480, 150), (480, 250)])
  throw_at(tab, [(680, 50), (680, 100), (880, 150), (880, 250)])
  tab.click("Oak, 4 left")
  throw_at(tab, [(280, 100), (280, 200), (480, 100), (480, 250)])

  // Every order is filled or lost, and the pots would fetch 48 coins, which is one star.
  expect not tab.texts(css(".progress")).any(it => it.starts_with("Needs"))
  expect not news(tab).contains("wait for dawn")
  tab.click("Wait for dawn")
  tab.click("Keep stoking")
  throw_at(tab, [(480, 200)])
  expect news(tab).ends_with("so wait for dawn.")
  tab.click("Wait for dawn")
  sleep_until_dawn(tab)
  expect tab.texts(css(".takings b")) == ["52 of 70 coins"]
  expect tab.is_visible(role(:img, "2 of 3 stars"))
}

test "with the last stick in the air, waiting for dawn asks nothing, and that stick still burns" {
  set_time_limit(2m)
  tab = open_steady()
  throw_at(tab, List.filled(10, (80, 150)))
  click_at(tab, pixel(880.0, 150.0))
  tab.click("Wait for dawn")
  expect tab.count(css("dialog")) == 0
  sleep_until_dawn(tab)
  expect tab.texts(css(".facts"))[4] == "5 Big jar · heat 31 · ash 4"
}

test "a sale gives the order, any chip and the price as separate things, filled or not" {
  set_time_limit(2m)
  tab = open_night("Tight Pack")
  throw_at(tab, [(80, 120), (80, 120), (280, 290), (880, 290), (680, 200), (680, 200), (660, 200)])
  give_up(tab)
  sales = tab.texts(css(".sale"))
  expect [0, 1, 7, 8].map(pot => sales[pot]) == [
    "As ordered · 10 coins",
    "Wanted Green glass · Chipped · 0 coins",
    "As ordered · Chipped · 5 coins",
    "Wanted Sesame · 0 coins",
  ]
}

test "the last night's dawn offers a potluck, and no next night" {
  set_time_limit(2m)
  tab = open_night("The Great Firing")
  give_up(tab)
  expect tab.texts(css(".takings"))
    == ["0 of 10 pots came out as ordered. You made 0 of 100 coins."]
  expect tab.texts(css(".dawn button")) == ["Fire this load again", "New potluck"]
}
