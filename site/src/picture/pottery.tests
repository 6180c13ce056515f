import test_tabs { BrowserTab, TestColor, css, wait }
import ../helpers { color_on_pot, open_game, open_night, point, throw_at }

with test_tabs

// Stops stoking, and waits until it's light, with the pots still in the kiln.
fn wait_for_first_light(tab: BrowserTab) {
  tab.click("Wait for dawn")
  tab.click("Stop")
  wait(4500ms)
}

// The flake that a chip leaves is paler than anything else on a pot that isn't hot.
fn is_flake(color: TestColor) -> Bool { color.r > 245 and color.g > 230 and color.b > 210 }

test "a chip shows from when its stick lands until the pots are sold" {
  set_time_limit(2m)
  tab = open_night("Tight Pack")
  point(tab, 880.0, 290.0)
  wait(500ms)

  // This is just under the rim of the urn, where a chip is only forecast so far.
  (x, y) = (977.5, 141.0)
  expect not is_flake(tab.color_at(helpers.kiln(), x, y))
  for spot in [(880, 290), (80, 100), (680, 200)] {
    throw_at(tab, [spot])
    wait(3s)
    expect is_flake(tab.color_at(helpers.kiln(), x, y))
  }

  wait_for_first_light(tab)
  expect is_flake(tab.color_at(helpers.kiln(), x, y))
  wait(4s)
  expect is_flake(color_on_pot(tab, css(".table > li:nth-child(8) canvas"), :urn, -5.0, 67.5))

  // The vase wasn't hit.
  expect not is_flake(color_on_pot(tab, css(".table > li:nth-child(2) canvas"), :vase, -3.2, 40.5))
}

// Where the neck of Tight Pack's vase is while it stands, and its shoulder once it has sagged.
fn vase_neck(tab: BrowserTab) -> TestColor { tab.color_at(helpers.kiln(), 439.0, 256.0) }
fn vase_shoulder(tab: BrowserTab) -> TestColor { tab.color_at(helpers.kiln(), 450.0, 279.0) }

test "a pot sags when it overheats, keeps its chip, and is still sagging at dawn" {
  set_time_limit(2m)
  tab = open_night("Tight Pack")
  throw_at(tab, [(280, 290), (100, 250), (100, 250), (100, 250), (100, 250)])
  wait(3s)
  expect tab.texts(css(".heat .reading"))[1] == "Heat 96 +24" and vase_neck(tab).g > 170
  throw_at(tab, [(100, 250)])
  wait(3s)
  expect vase_neck(tab).g < 120 and vase_shoulder(tab).g > 170

  // Now the bricks show where its neck was, and the rest of it is dark.
  wait_for_first_light(tab)
  expect vase_neck(tab).r > vase_neck(tab).b + 40 and vase_shoulder(tab).r < 100

  wait(4s)
  vase = css(".table > li:nth-child(2) canvas")
  expect color_on_pot(tab, vase, :vase, 0.0, 40.0).a == 0
  expect is_flake(color_on_pot(tab, vase, :vase, 5.6, 28.3))
}

test "on the chart, only the slumped vase is short and leans over" {
  tab = open_game()
  tab.click("How to play")
  for row in 1..=8 {
    vase = css(".chart > li:nth-child({row}) canvas")
    expect color_on_pot(tab, vase, :vase, 0.0, 40.0).a == (if row == 8 { 0 } else { 255 })
    expect color_on_pot(tab, vase, :vase, 16.5, 31.5).a == (if row == 8 { 255 } else { 0 })
  }
}
