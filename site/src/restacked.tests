// Firing a load that the player has restacked.
import test_tabs { BrowserTab, css }
import ./helpers {
  advice, gauges, give_up, open_game, open_night, pick_night, places, reload_with, throw_at, title,
}
import ./rules/nights

with test_tabs

const own_places = [(180, 150), (380, 150), (580, 230), (780, 90), (980, 150)]
const moved_places = [(180, 120), (380, 150), (580, 230), (780, 90), (980, 150)]
const restacked_advice = "Your own stack. There may be no way to fill every order."

// First Fire's own stars, and those under "Your stack" if that row shows.
fn first_fire_stars(tab: BrowserTab) -> List<Text?> {
  tab.click("Nights")
  choice = ".nights li:first-child button"
  var stars = [tab.attribute(css("{choice} > .stars"), "aria-label")].list()
  if tab.is_visible("Your stack") {
    stars.push(tab.attribute(css("{choice} .restacked .stars"), "aria-label"))
  }

  tab.click("Close")
  stars
}

test "a restacked firing's stars go in their own row, once there's one, and the best are kept" {
  set_time_limit(2m)
  tab = open_night("First Fire")
  reload_with(tab, moved_places)
  give_up(tab)
  expect first_fire_stars(tab) == ["0 of 3 stars"] and title(open_game()) == "First Fire"
  tab.click("Fire this load again")
  throw_at(tab, [(80, 150), (80, 150), (80, 150), (280, 150)])
  give_up(tab)
  expect tab.is_visible("Your own stack") and tab.stored(:local, "ledger") is none
  expect first_fire_stars(tab) == ["0 of 3 stars", "1 of 3 stars"]
  expect title(open_game()) == "Falling Ash"

  // These are stars that an older page has saved.
  tab.store(:local, "ledger", `{"best":{"First Fire":2}}`)
  tab.click("Fire this load again")
  give_up(tab)
  tab.reload()
  expect first_fire_stars(tab) == ["2 of 3 stars", "1 of 3 stars"]
}

test "starting again keeps the stack, and choosing a night gives its own" {
  set_time_limit(2m)
  tab = open_night("First Fire")
  reload_with(tab, moved_places)
  tab.click("Start this night again")
  throw_at(tab, [(80, 150)])
  tab.click("Start this night again")
  tab.click("Abandon")
  expect places(tab) == moved_places and advice(tab) == restacked_advice
  expect gauges(tab, 1) == ["0", "0"]
  if each(false, true) {
    pick_night(tab, "First Fire")
    expect places(tab) == own_places and advice(tab) == nights.season[0].advice
  } else {
    give_up(tab)
    tab.click("Next night")
    expect advice(tab) == nights.season[1].advice
  }

  expect tab.browser_messages() == []
}

test "a kept stack that breaks the rules opens as a new tab would" {
  set_time_limit(2m)
  tab = open_night("First Fire")
  tab.store(:local, "ledger", `{"best":{"First Fire":2}}`)
  reload_with(tab, moved_places)
  expect title(tab) == "First Fire"
  reload_with(tab, [(180, 120), (180, 150), (580, 230), (780, 90), (980, 150)])
  expect title(tab) == "Falling Ash" and advice(tab) == nights.season[1].advice
}
