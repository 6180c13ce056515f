import test_tabs { BrowserTab, css, wait }
import ./helpers { kiln, news, open_game, pick_night, sticks_left }

with test_tabs

fn hold_space(tab: BrowserTab, time: Duration) {
  tab.key_down("space")
  wait(time)
  tab.key_up("space")
  wait(1200ms)
}

test "a stick can be aimed and thrown by keyboard, as soon as the page opens" {
  tab = open_game()

  // The last of these would be past the top port, and is ignored.
  for _ in 0..5 { tab.press("d") }
  expect tab.texts(css(".heat .gain")) == ["+31"]
  for _ in 0..2 { tab.press("right") }
  expect tab.texts(css(".heat .gain")) == ["+33"]
  hold_space(tab, 750ms)
  expect sticks_left(tab) == ["Pine 10"] and news(tab) == "That stick reached pot 5."
}

test "Escape stops a swing, and the held key doesn't start another" {
  tab = open_game()
  tab.key_down("space")
  wait(400ms)
  tab.press("escape")
  tab.key_repeat("space")
  wait(400ms)
  tab.key_up("space")
  expect sticks_left(tab) == ["Pine 11"]
}

test "a swing is dropped when the focus leaves the kiln" {
  tab = open_game()
  tab.key_down("space")
  wait(500ms)
  tab.focus("Nights")
  tab.key_up("space")
  expect sticks_left(tab) == ["Pine 11"]
}

test "Space presses a button that has the focus, and W changes the wood" {
  tab = open_game()
  pick_night(tab, "Falling Ash")
  tab.press("w")
  expect tab.is_focused(kiln())
  hold_space(tab, 750ms)
  tab.press_in("Pine, 11 left", "space")
  hold_space(tab, 750ms)
  expect sticks_left(tab) == ["Pine 10", "Oak 3"]
}

test "A goes to the port below, even from the foot of the second port's reach" {
  tab = open_game()

  // The first shelf is halfway between two ports, and past its middle the stoker uses the second.
  for _ in 0..11 { tab.press("right") }
  tab.press("a")
  for _ in 0..7 { tab.press("right") }
  expect tab.texts(css(".heat .gain")) == ["+31", "+14"]
}

fn first_pot(tab: BrowserTab) -> List<Text> { tab.texts(css(".order:first-child .reading b")) }

test "Space throws after a night is chosen by keyboard, and after the help is closed" {
  tab = open_game()
  tab.click("Steady hand")
  tab.press_in("Nights", "enter")
  tab.press_in("First Fire", "space")
  expect sticks_left(tab) == ["Pine 11"]
  hold_space(tab, 0s)
  expect tab.count(css("dialog")) == 0
  expect sticks_left(tab) == ["Pine 10"] and first_pot(tab) == ["31", "4"]
  tab.press_in("How to play", "space")
  tab.press_in("Back to the kiln", "space")
  hold_space(tab, 0s)
  expect sticks_left(tab) == ["Pine 9"] and first_pot(tab) == ["62", "8"]
}
