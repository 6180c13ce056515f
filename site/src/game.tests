// What a tab keeps of its firing, through a reload or beside another tab.
import test_tabs { css, wait }
import ./helpers {
  advice, cards_and_pile, click_at, gauges, give_up, is_chipped, kiln, move_pot, moved_places, news,
  open_game, open_night, open_stacking, open_steady, own_places, pick_night, pixel, places,
  press_keys, reload_with, restacked_advice, sticks_left, swing, throw_at, title,
}

with test_tabs

test "a reload keeps the night, the woodpile and the damage, until the night is started again" {
  set_time_limit(2m)
  tab = open_night("Tight Pack")
  throw_at(tab, [(880, 290), (100, 120), (100, 120), (100, 120), (100, 120)])
  tab.reload()
  expect title(tab) == "Tight Pack" and sticks_left(tab) == ["Pine 5", "Oak 8"]
  expect tab.texts(css(".progress"))[0] == "Overheated" and gauges(tab, 1) == ["132", "12"]
  expect gauges(tab, 3) == ["60", "32"] and is_chipped(tab, 8) and gauges(tab, 9) == ["10", "1"]
  tab.click("Start this night again")
  tab.click("Abandon")
  tab.reload()
  expect title(tab) == "Tight Pack" and sticks_left(tab) == ["Pine 10", "Oak 8"]
  expect tab.texts(css(".reading b")) == List.filled(18, "0") and not is_chipped(tab, 8)
}

test "a stick that's in the air at a reload burns once, and chips what it would have chipped" {
  set_time_limit(2m)
  tab = open_night("Tight Pack")
  click_at(tab, pixel(880.0, 290.0))
  expect not is_chipped(tab, 8)
  for _ in 0..2 {
    tab.reload()
    wait(2s)
    expect sticks_left(tab)[0] == "Pine 9" and is_chipped(tab, 8) and gauges(tab, 9) == ["10", "1"]
  }
}

test "stoking that has stopped stays stopped, and each reload shows its dawn" {
  set_time_limit(2m)
  tab = open_night("Tight Pack")
  throw_at(tab, [(880, 290), (100, 120), (100, 120)])
  tab.click("Wait for dawn")
  tab.click("Stop")
  wait(1s)
  for _ in 0..2 {
    tab.reload()
    tab.press("space")
    expect tab.count(kiln()) == 0
    expect tab.texts(css(".takings"))
      == ["1 of 9 pots came out as ordered. You made 10 of 90 coins."]
    expect tab.texts(css(".sale"))[7] == "Wanted Sesame · Chipped · 0 coins"
  }
}

test "a night gets its stars, though the page was reloaded with the deciding stick in the air" {
  set_time_limit(2m)
  is_last_stick = each(false, true)
  tab = open_night("First Fire")

  // The sticks that fall outside only use up the wood.
  throw_at(
    tab,
    List.filled(3, (80, 150)) + List.filled(if is_last_stick { 7 } else { 0 }, (170, 60)),
  )
  click_at(tab, pixel(280.0, 150.0))
  if not is_last_stick {
    tab.click("Wait for dawn")
    tab.click("Stop")
  }

  expect tab.stored(:local, "ledger") is none
  tab.reload()
  expect tab.texts(css(".takings b")) == ["20 of 50 coins"]
  expect tab.stored(:local, "ledger") == some(`{"best":{"First Fire":1}}`)
}

test "a potluck is had back, and each tab keeps its own firing" {
  set_time_limit(2m)
  tab = open_night("Potluck")
  fresh = cards_and_pile(tab)
  throw_at(tab, [(80, 150)])
  before = cards_and_pile(tab)
  tab.reload()
  expect title(tab) == "Potluck" and cards_and_pile(tab) == before and before != fresh
  other = open_game()
  expect title(other) == "First Fire" and sticks_left(other) == ["Pine 11"]
  throw_at(other, [(80, 150)])
  expect cards_and_pile(tab) == before
  for either in [tab, other] { either.reload() }
  expect cards_and_pile(tab) == before and sticks_left(other) == ["Pine 10"]
  tab.click("Start this night again")
  tab.click("Abandon")
  tab.reload()
  expect cards_and_pile(tab) == fresh
}

test "a timed throw and the chosen wood are kept, and a swing that wasn't let go costs nothing" {
  set_time_limit(2m)
  tab = open_game()
  pick_night(tab, "Falling Ash")
  swing(tab, 80.0, 150.0, 650ms)
  tab.click("Oak, 4 left")
  before = cards_and_pile(tab)
  tab.key_down("space")
  wait(750ms)
  tab.reload()
  tab.key_up("space")
  expect cards_and_pile(tab) == before and sticks_left(tab) == ["Pine 10", "Oak 4"]
  expect tab.attribute("Oak, 4 left", "aria-pressed") == some("true")
}

test "a tab keeps the night that it opened on, though that has since earned stars" {
  set_time_limit(2m)
  tab = open_game()
  tab.store(:local, "ledger", `{"best":{"First Fire":2}}`)
  tab.reload()
  expect title(tab) == "First Fire" and title(open_game()) == "Falling Ash"
}

test "a kept firing that can't be read, or couldn't have been played, is left for a new tab's" {
  set_time_limit(2m)
  tab = open_night("Tight Pack")
  ledger = `{"best":{"First Fire":2}}`
  tab.store(:local, "ledger", ledger)
  throw_at(tab, [(880, 290)])
  kept = tab.stored(:session, "firing") else panic("Nothing was kept.")
  for spoiled in [
    "",
    "\{}",
    kept.first_bytes(40),
    kept.replace("Tight Pack", "Loose Pack"),
    kept.replace(`"Tight Pack"`, `"Potluck","seed":-1`),
    kept.replace("pine", "elm"),
    kept.replace("290", "900"),
    kept.replace("Tight Pack", "First Fire").replace("pine", "oak"),
  ] {
    tab.store(:session, "firing", spoiled)
    tab.reload()
    expect title(tab) == "Falling Ash" and sticks_left(tab) == ["Pine 11", "Oak 4"]
    expect tab.stored(:local, "ledger") == some(ledger)
    expect tab.attribute("Steady hand", "aria-pressed") == some("true")
  }
}

test "if a throw can't be kept, a reload doesn't go back to before it" {
  set_time_limit(2m)
  tab = open_night("Tight Pack")
  throw_at(tab, [(100, 120)])
  tab.set_storage_full(true)
  throw_at(tab, [(880, 290)])
  expect is_chipped(tab, 8)
  tab.reload()
  expect title(tab) == "First Fire"
}

// Back can wake a page that the browser had set aside, after the tab has played on in a later one.
test "a page that's behind the tab's firing catches up with it" {
  set_time_limit(2m)
  tabs = [open_night("Tight Pack"), open_night("Tight Pack")]
  throw_at(tabs[1], [(880, 290)])
  tabs[0].store(:session, "firing", tabs[1].stored(:session, "firing") else panic("It's not kept."))

  // No step wakes a page, but a write under the same key in shared storage is heard the same way.
  tabs[0].store(:local, "firing", "")
  expect sticks_left(tabs[0]) == ["Pine 9", "Oak 8"] and is_chipped(tabs[0], 8)
}

test "a reload keeps the news, and puts the mark back at the first port" {
  set_time_limit(2m)
  tab = open_night("First Fire")
  throw_at(tab, [(880, 150)])
  tab.reload()
  expect news(tab) == "That stick reached pot 5."
  tab.press("space")
  wait(1200ms)
  expect news(tab) == "That stick reached pots 1, 2 and 3." and sticks_left(tab) == ["Pine 9"]
  expect gauges(tab, 1) == ["31", "4"] and gauges(tab, 5) == ["31", "4"]
}

test "a reload keeps the stack and returns a lifted pot, and any throw ends the chance to stack" {
  set_time_limit(2m)
  tab = open_stacking("First Fire")
  move_pot(tab, 1, 180, 120)
  press_keys(tab, "d space up")
  expect news(tab) == "Pot 2 can stand here."
  tab.reload()
  expect places(tab) == moved_places and tab.browser_messages() == []
  click_at(tab, pixel(80.0, 150.0))
  expect not tab.is_visible("Stack the kiln") and gauges(tab, 1) == ["0", "0"]
  tab.reload()
  expect sticks_left(tab) == ["Pine 10"] and not tab.is_visible("Stack the kiln")
  expect gauges(tab, 1) == ["28", "3"]
  pick_night(tab, "First Fire")
  tab.click("Abandon")
  expect places(tab) == own_places and tab.is_visible("Stack the kiln")
  throw_at(tab, [(170, 60)])
  expect news(tab).starts_with("That stick fell outside") and not tab.is_visible("Stack the kiln")
}

test "a potluck can be restacked and had back, until the stoking stops, and a new one isn't restacked" {
  set_time_limit(2m)
  tab = open_stacking("Potluck")
  press_keys(tab, "space right space")
  orders = tab.texts(css(".order .heading"))
  tab.reload()
  expect advice(tab) == restacked_advice and tab.texts(css(".order .heading")) == orders
  expect tab.is_visible("Stack the kiln")
  for button in ["Wait for dawn", "Stop"] { tab.click(button) }
  expect not tab.is_visible("Stack the kiln")
  tab.reload()
  expect tab.is_visible("Your own stack")
  tab.click("New potluck")
  expect advice(tab).starts_with("Nobody has fired this load")
}

test "a kept stack that breaks the rules opens as a new tab would" {
  set_time_limit(2m)
  tab = open_night("First Fire")
  tab.store(:local, "ledger", `{"best":{"First Fire":2}}`)
  reload_with(tab, moved_places)
  expect title(tab) == "First Fire"
  reload_with(tab, [(180, 120), (180, 150), (580, 230), (780, 90), (980, 150)])
  expect title(tab) == "Falling Ash" and advice(tab) == nights.season[1].advice
}

test "the browser asks before a firing that's under way is left, and not when there's nothing to lose" {
  set_time_limit(2m)
  tab = open_steady()
  tab.reload()
  expect tab.browser_messages() == []
  throw_at(tab, [(80, 150)])
  tab.reload()
  expect tab.browser_messages() == ["Leave site?"]
  throw_at(tab, [(80, 150)])
  give_up(tab)
  tab.reload()
  expect tab.browser_messages() == ["Leave site?"]
}
