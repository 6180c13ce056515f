import test_tabs { BrowserTab, css, wait }
import ./helpers { open_game, pick_night, sticks_left, throw_at, title }

with test_tabs

fn open_night(name: Str) -> BrowserTab {
  tab = open_game()
  tab.set_frame_rate(4)
  tab.click("Steady hand")
  pick_night(tab, name)
  tab
}

// The heat and the ash of the pot that has this number.
fn gauges(tab: BrowserTab, pot: Int) -> List<Text> {
  tab.texts(css(".order:nth-child({pot}) .reading b"))
}

fn is_chipped(tab: BrowserTab, pot: Int) -> Bool {
  tab.count(css(".order:nth-child({pot}) .chip-note")) == 1
}

test "a reload keeps the night, the woodpile and the damage, until the night is started again" {
  set_time_limit(2m)
  tab = open_night("Tight Pack")
  throw_at(tab, [(880, 290), (100, 120), (100, 120), (100, 120), (100, 120)])
  tab.reload()
  expect title(tab) == "Tight Pack" and sticks_left(tab) == ["Pine 5", "Oak 8"]
  expect tab.texts(css(".progress"))[0] == "Overheated" and gauges(tab, 1) == ["132", "12"]
  expect gauges(tab, 3) == ["60", "32"] and is_chipped(tab, 8) and gauges(tab, 9) == ["10", "1"]
  tab.click("Start this night again")
  tab.click("Abandon")
  tab.reload()
  expect title(tab) == "Tight Pack" and sticks_left(tab) == ["Pine 10", "Oak 8"]
  expect tab.texts(css(".reading b")) == List.filled(18, "0") and not is_chipped(tab, 8)
}
