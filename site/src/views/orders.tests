import test_tabs { BrowserTab, css, wait }
import ../helpers { kiln, open_game, point, swing }

with test_tabs

fn heats(tab: BrowserTab) -> List<Text> { tab.texts(css(".gauge.heat .reading")) }
fn ashes(tab: BrowserTab) -> List<Text> { tab.texts(css(".gauge.ash .reading")) }

test "each card says what was ordered, and the heat and ash that it calls for" {
  tab = open_game()
  expect tab.texts(css(".order small"))
    == ["1 Teapot", "2 Bottle", "3 Tea bowl", "4 Vase", "5 Big jar"]
  expect tab.texts(css(".order strong"))
    == ["Fire red", "Amber", "Peach blush", "Fire red", "Sesame"]
  expect tab.texts(css(".order .wanted"))[..4]
    == ["wants 70–99", "wants 0–19", "wants 70–99", "wants 20–49"]
}

test "the forecast is added to the records when the stick lands, and not before" {
  tab = open_game()
  point(tab, 80.0, 150.0)
  expect heats(tab) == ["Heat 0 +31", "Heat 0 +14", "Heat 0", "Heat 0", "Heat 0"]
  expect ashes(tab) == ["Ash 0 +4", "Ash 0 +8", "Ash 0 +2", "Ash 0", "Ash 0"]
  tab.pointer_down()
  wait(750ms)
  tab.pointer_up()
  point(tab, 880.0, 150.0)
  expect heats(tab) == ["Heat 0 +31", "Heat 0 +14", "Heat 0", "Heat 0", "Heat 0"]
  wait(1200ms)
  expect heats(tab) == ["Heat 31", "Heat 14", "Heat 0", "Heat 0", "Heat 0 +31"]
  expect ashes(tab) == ["Ash 4", "Ash 8", "Ash 2", "Ash 0", "Ash 0 +4"]

  // The teapot's tag has a bar that's 31 parts in 110 full, so it ends at 310 or so.
  expect tab.color_at(kiln(), 307.0, 388.0).r > 240 and tab.color_at(kiln(), 314.0, 388.0).r < 70
}

test "a gauge's bars and frame are as long as its numbers say" {
  tab = open_game()
  swing(tab, 80.0, 150.0, 750ms)
  track = tab.bounding_box(css(".order:first-child .heat .track"))
  ends = tab.bounding_boxes(css(".order:first-child .heat i")).map(bar => {
    [bar.x, bar.x + bar.width].map(x => ((x - track.x) / track.width * 110.0).round())
  })

  // These are the forecast, the heat so far, and the order.
  expect ends == [[0.0, 62.0], [0.0, 31.0], [70.0, 100.0]]
}

test "a pot goes from wanting heat, to just right, to overheated, and is warned of first" {
  set_time_limit(2m)
  tab = open_game()
  var states = List<Text>()
  for i in 0..4 {
    expect tab.count(css(".order:first-child .heat.over")) == (if i == 3 { 1 } else { 0 })
    swing(tab, 80.0, 150.0, 750ms)
    states.push(tab.texts(css(".order .progress"))[0])
  }

  expect states == ["Needs heat", "Needs heat", "Just right", "Overheated"]
}
