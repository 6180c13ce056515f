import test_tabs { css, wait }
import ../helpers { gauges, news, open_night, sticks_left, throw_at }

with test_tabs

test "once the oak has run out, pine is chosen, and W doesn't go back to oak" {
  set_time_limit(2m)
  tab = open_night("Falling Ash")
  chosen = css(`.wood[aria-pressed="true"] strong`)
  tab.press("w")
  throw_at(tab, List.filled(4, (880, 150)))
  expect gauges(tab, 7) == ["76", "40"]
  expect tab.is_disabled("Oak, 0 left") and tab.texts(chosen) == ["Pine 11"]
  tab.press("w")
  expect tab.texts(chosen) == ["Pine 11"]
  tab.press("space")
  wait(1200ms)
  expect news(tab) == "That stick reached pot 7. It overheated pot 7."
  expect gauges(tab, 7) == ["106", "44"] and sticks_left(tab) == ["Pine 10", "Oak 0"]
}
