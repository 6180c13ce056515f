// Stacking the kiln, and firing a load that the player has restacked.
import test_tabs { BrowserTab, css, wait }
import ./helpers {
  advice, behind, camera_of, click_at, color_at, foot_at, gauges, give_up, is_chipped, is_clay,
  move_pot, news, open_game, open_night, open_stacking, own_places, pick_night, pixel, places,
  press_keys, reload_with, sticks_left, throw_at, title, zoom_of,
}
import ./picture/camera
import ./picture/ink { Pixel }
import ./picture/tags
import ./rules/kiln as plan { Spot }
import ./rules/nights

with test_tabs

const moved_places = [(180, 120), (380, 150), (580, 230), (780, 90), (980, 150)]
const restacked_advice = "Your own stack. There may be no way to fill every order."

test "a jar that's moved to the lowest shelf shelters the pot behind it" {
  set_time_limit(2m)
  tab = open_stacking("First Fire")
  move_pot(tab, 1, 180, 60)
  move_pot(tab, 5, 180, 150)
  expect behind(tab) == ["2: Behind pot 5"]
  tab.click("Done")
  expect sticks_left(tab) == ["Pine 11"]
  throw_at(tab, [(80, 150)])
  expect tab.texts(css(".reading b")) == ["0", "0", "7", "0", "0", "0", "0", "0", "31", "4"]
}

test "a pot goes back from the floor, slides in from an edge, and can be put back" {
  set_time_limit(2m)
  tab = open_stacking("First Fire")
  move_pot(tab, 5, 280, 150)
  expect news(tab) == "That's not on a shelf." and places(tab) == own_places
  move_pot(tab, 5, 140, 270)
  expect places(tab)[4] == (164, 246) and behind(tab) == ["3: Behind pot 5"]
  expect advice(tab) == restacked_advice
  tab.click("Put them back")
  expect places(tab) == own_places and advice(tab) == nights.season[0].advice
}

// Whether the dark ends of both bars show, on the tags of First Fire's pots as they now stand.
fn are_gauges_readable(tab: BrowserTab) -> Bool {
  wait(300ms)
  var load = nights.season[0].load
  for i, (x, y) in places(tab) { load.pots[i].spot = Spot { x, y } }
  tags.arrange(camera_of(tab), load.pots).all(tag => {
    [(-11.0, 6.2), (-11.0, 14.7), (27.0, 6.2), (27.0, 14.7)].all(((x, y)) => {
      color = color_at(tab, (tag.at + Pixel { x, y } * tag.scale) * zoom_of(tab))
      (color.r, color.g, color.b) == (0x33, 0x2a, 0x27)
    })
  })
}

test "a pot is refused if it's too close or the shelf is full, and a full shelf's gauges all show" {
  set_time_limit(2m)
  tab = open_stacking("First Fire")
  tab.resize(each(1280, 390), 800, pixel_ratio: 2.0)
  move_pot(tab, 4, 380, 112)
  expect news(tab) == "That's too close to pot 2." and places(tab) == own_places
  move_pot(tab, 4, 380, 111)
  move_pot(tab, 3, 380, 230)
  move_pot(tab, 1, 380, 50)
  expect news(tab) == "That shelf is full."
  expect places(tab) == [(180, 150), (380, 150), (380, 230), (380, 111), (980, 150)]
  move_pot(tab, 3, 390, 240)
  expect places(tab)[2] == (390, 240) and are_gauges_readable(tab)
}

// Whether Falling Ash's cup shows at its own place, from its foot to its rim.
fn is_cup_showing(tab: BrowserTab) -> Bool {
  wait(300ms)
  [-3.0, -9.0, -15.6, -24.0].all(
    down => is_clay(color_at(tab, foot_at(tab, (380, 220), right: -3.0, down: down)))
  )
}

test "gauges that would hide the pot in front hang below it, and each pot can be chosen" {
  set_time_limit(2m)
  tab = open_stacking("Falling Ash")
  move_pot(tab, 2, 380, 260)
  expect is_cup_showing(tab)
  click_at(tab, foot_at(tab, (380, 220), down: -15.6))
  expect news(tab).ends_with("lift pot 3 with Space.")

  // The cup keeps its own gauges at its foot, and the bottle's string goes past them.
  expect color_at(tab, foot_at(tab, (380, 260), down: 31.0)).b > 120
  click_at(tab, foot_at(tab, (380, 220), right: 14.0, down: 40.0))
  expect news(tab).ends_with("lift pot 2 with Space.")
  click_at(tab, foot_at(tab, (380, 220), down: 17.0))
  expect news(tab).ends_with("lift pot 3 with Space.")
  tab.click("Done")
  expect is_cup_showing(tab)
}

test "three pots in a row all show with their gauges, which go back to their feet with the pots" {
  set_time_limit(2m)
  (width, scale) = each((1280, camera.side_on.scale), (390, camera.end_on.scale))
  tab = open_stacking("First Fire")
  tab.resize(width, 800, pixel_ratio: 2.0)
  for (pot, y) in [(4, 260), (3, 215), (2, 170)] { move_pot(tab, pot, 380, y) }
  expect are_gauges_readable(tab)
  for (y, height) in [(260, 44.0), (215, 22.0), (170, 42.0)] {
    expect is_clay(color_at(tab, foot_at(tab, (380, y), right: -2.0, down: -height / 2.0 * scale)))
  }

  tab.click("Put them back")
  expect places(tab) == own_places and are_gauges_readable(tab)
}

test "a stick chips the pot that now stands in its lane, and not the one that did" {
  set_time_limit(2m)
  tab = open_stacking("Tight Pack")
  move_pot(tab, 8, 780, 160)
  tab.click("Done")
  throw_at(tab, [(880, 290)])
  expect tab.count(css(".chip-note")) == 0 and tab.texts(css(".reading b")) == List.filled(18, "0")
  for button in ["Start this night again", "Abandon", "Stack the kiln"] { tab.click(button) }
  move_pot(tab, 4, 880, 215)
  tab.click("Done")
  throw_at(tab, [(880, 290)])
  expect is_chipped(tab, 4) and not is_chipped(tab, 8) and places(tab)[7] == (780, 160)
  expect gauges(tab, 9) == ["12", "1"]
}

test "a reload keeps the stack and returns a lifted pot, and any throw ends the chance to stack" {
  set_time_limit(2m)
  tab = open_stacking("First Fire")
  move_pot(tab, 1, 180, 120)
  press_keys(tab, "d space up")
  expect news(tab) == "Pot 2 can stand here."
  tab.reload()
  expect places(tab) == moved_places and tab.browser_messages() == []
  click_at(tab, pixel(80.0, 150.0))
  expect not tab.is_visible("Stack the kiln") and gauges(tab, 1) == ["0", "0"]
  tab.reload()
  expect sticks_left(tab) == ["Pine 10"] and not tab.is_visible("Stack the kiln")
  expect gauges(tab, 1) == ["28", "3"]
  pick_night(tab, "First Fire")
  tab.click("Abandon")
  expect places(tab) == own_places and tab.is_visible("Stack the kiln")
  throw_at(tab, [(170, 60)])
  expect news(tab).starts_with("That stick fell outside") and not tab.is_visible("Stack the kiln")
}

test "a potluck can be restacked and had back, until the stoking stops, and a new one isn't restacked" {
  set_time_limit(2m)
  tab = open_stacking("Potluck")
  press_keys(tab, "space right space")
  orders = tab.texts(css(".order .heading"))
  tab.reload()
  expect advice(tab) == restacked_advice and tab.texts(css(".order .heading")) == orders
  expect tab.is_visible("Stack the kiln")
  for button in ["Wait for dawn", "Stop"] { tab.click(button) }
  expect not tab.is_visible("Stack the kiln")
  tab.reload()
  expect tab.is_visible("Your own stack")
  tab.click("New potluck")
  expect advice(tab).starts_with("Nobody has fired this load")
}

// First Fire's own stars, and those under "Your stack" if that row shows.
fn first_fire_stars(tab: BrowserTab) -> List<Text?> {
  tab.click("Nights")
  choice = ".nights li:first-child button"
  var stars = [tab.attribute(css("{choice} > .stars"), "aria-label")].list()
  if tab.is_visible("Your stack") {
    stars.push(tab.attribute(css("{choice} .restacked .stars"), "aria-label"))
  }

  tab.click("Close")
  stars
}

test "the same four sticks earn a star in each row, at the player's stack and then at the night's" {
  set_time_limit(2m)
  sticks = [(80, 150), (80, 150), (80, 150), (280, 150)]
  tab = open_stacking("First Fire")
  move_pot(tab, 1, 180, 120)
  tab.click("Done")
  throw_at(tab, sticks)
  give_up(tab)
  expect tab.is_visible("Your own stack")
  expect tab.texts(css(".takings")) == ["2 of 5 pots came out as ordered. You made 20 of 50 coins."]
  expect tab.texts(css(".facts"))[0] == "1 Teapot · heat 84 · ash 9"
  expect first_fire_stars(tab) == ["0 of 3 stars", "1 of 3 stars"]
  expect title(open_game()) == "Falling Ash"
  for button in ["Fire this load again", "Stack the kiln", "Put them back", "Done"] {
    tab.click(button)
  }

  throw_at(tab, sticks)
  give_up(tab)
  expect tab.texts(css(".facts"))[0] == "1 Teapot · heat 93 · ash 12"
  expect first_fire_stars(tab) == ["1 of 3 stars", "1 of 3 stars"]
  expect not tab.is_visible("Your own stack")
}

test "a restacked firing's stars go in their own row, once there's one, and the best are kept" {
  set_time_limit(2m)
  tab = open_night("First Fire")
  reload_with(tab, moved_places)
  give_up(tab)
  expect first_fire_stars(tab) == ["0 of 3 stars"] and title(open_game()) == "First Fire"
  tab.click("Fire this load again")
  throw_at(tab, [(80, 150), (80, 150), (80, 150), (280, 150)])
  give_up(tab)
  expect tab.is_visible("Your own stack") and tab.stored(:local, "ledger") is none
  expect first_fire_stars(tab) == ["0 of 3 stars", "1 of 3 stars"]
  expect title(open_game()) == "Falling Ash"

  // These are stars that an older page has saved.
  tab.store(:local, "ledger", `{"best":{"First Fire":2}}`)
  tab.click("Fire this load again")
  give_up(tab)
  tab.reload()
  expect first_fire_stars(tab) == ["2 of 3 stars", "1 of 3 stars"]
}

test "starting again keeps the stack, and choosing a night gives its own" {
  set_time_limit(2m)
  tab = open_night("First Fire")
  reload_with(tab, moved_places)
  tab.click("Start this night again")
  throw_at(tab, [(80, 150)])
  tab.click("Start this night again")
  tab.click("Abandon")
  expect places(tab) == moved_places and advice(tab) == restacked_advice
  expect gauges(tab, 1) == ["0", "0"]
  if each(false, true) {
    pick_night(tab, "First Fire")
    expect places(tab) == own_places and advice(tab) == nights.season[0].advice
  } else {
    give_up(tab)
    tab.click("Next night")
    expect advice(tab) == nights.season[1].advice
  }

  expect tab.browser_messages() == []
}

test "a kept stack that breaks the rules opens as a new tab would" {
  set_time_limit(2m)
  tab = open_night("First Fire")
  tab.store(:local, "ledger", `{"best":{"First Fire":2}}`)
  reload_with(tab, moved_places)
  expect title(tab) == "First Fire"
  reload_with(tab, [(180, 120), (180, 150), (580, 230), (780, 90), (980, 150)])
  expect title(tab) == "Falling Ash" and advice(tab) == nights.season[1].advice
}
