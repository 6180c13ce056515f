import test_tabs { BrowserTab, css }
import ../helpers { color_on_pot, open_game, open_night, pick_night, sleep_until_dawn, throw_at }
import ../rules/nights

// The average color of the pot in a PotPicture.
fn tint(tab: BrowserTab, picture: Str, form: Form) -> Color {
  var total = rgb(0)
  for across in [-0.35, 0.0, 0.35] {
    for up in [0.25, 0.4, 0.55] {
      seen = color_on_pot(tab, picture, form, across * F64(form.radius), up * F64(form.height))
      total += Color { red: F64(seen.r), green: F64(seen.g), blue: F64(seen.b) }
    }
  }

  total / 9.0
}

// The finish that someone would take this color for. It goes by eye, and not by the table of
// colors.
fn taken_for(color: Color) -> Finish {
  Color { red, green, blue } = color
  if green > red and green > blue { return :jade }
  if blue > red { return :frost }
  if red < 100.0 { return :slumped }
  if blue > red * 0.75 { return :raw }
  if green < red * 0.52 { return :scarlet }
  if blue < red * 0.4 { return :amber }
  if red > 185.0 { :blush } else { :sesame }
}

// The finish that each pot in a list on the page appears to have.
fn finishes_seen(tab: BrowserTab, list: Str, forms: [Form]) -> List<Finish> {
  List.filled_by(
    forms.size,
    i => taken_for(tint(tab, css("{list} > li:nth-child({i + 1}) canvas"), forms[i])),
  )
}

test "each vase on the chart has the colors of its finish" with test_tabs {
  tab = open_game()
  tab.click("How to play")
  expect finishes_seen(tab, ".chart", List.filled(8, Form.vase))
    == [:raw, :blush, :sesame, :frost, :scarlet, :amber, :jade, :slumped]
}

test "each order's picture has the colors of its finish, whatever the pot's form" with test_tabs {
  set_time_limit(2m)
  tab = open_game()
  for night in nights.season {
    pick_night(tab, night.title)
    pots = night.load.pots
    expect finishes_seen(tab, ".orders", pots.map(it => it.form)) == pots.map(it => it.order)
  }
}

test "at dawn each pot has the colors of the finish that it got, chipped or not" with test_tabs {
  set_time_limit(3m)
  tab = open_night("Tight Pack")

  // The three spare sticks each chip a pot, and their ash turns the urn to Ash frost.
  throw_at(tab, nights.solutions[3].pine + [(880, 290)])
  throw_at(tab, nights.solutions[3].oak + [(280, 290), (480, 290)])
  sleep_until_dawn(tab)
  finishes: List<Finish> = [:blush, :jade, :amber, :frost, :frost, :amber, :sesame, :frost, :sesame]
  expect tab.texts(css(".dawn h3")) == finishes.map(it => copy it.label)
  expect tab.texts(css(".sale")).map(it => it.contains("Chipped"))
    == [false, true, false, true, false, false, false, true, false]
  expect finishes_seen(tab, ".table", nights.season[3].load.pots.map(it => it.form)) == finishes
}
