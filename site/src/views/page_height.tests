import test_tabs { BoundingBox, BrowserTab, css, wait }
import ../helpers {
  advice, click, click_at, in_window, kiln, move_pot, news, open_night, open_stacking, pick_night,
  pixel_of, places, point_in_window, sticks_left,
}
import ../rules/flight { Point }

with test_tabs

fn height_of(tab: BrowserTab) -> F64 { tab.bounding_box(css("html")).height }

test "the height that a press keeps is forgotten when the window changes its size" {
  set_time_limit(2m)
  tab = open_night("First Fire")
  at_first = height_of(tab)
  tab.resize(390, 800)
  click_at(tab, pixel_of(tab, Point { x: 80.0, y: 150.0 }))
  wait(1200ms)
  expect sticks_left(tab) == ["Pine 10"] and height_of(tab) > at_first
  tab.resize(1280, 800)
  expect height_of(tab) == at_first
}

test "the height that a press keeps is forgotten when another night is chosen" {
  set_time_limit(2m)
  tab = open_night("The Great Firing")
  tab.resize(390, 800)
  tab.click("Stack the kiln")
  move_pot(tab, 7, 380, 150)
  expect places(tab)[6] == (380, 150)
  kept = height_of(tab)
  pick_night(tab, "First Fire")
  shorter = height_of(tab)
  tab.reload()
  expect shorter < kept and shorter == height_of(tab)
}

// Scrolls this far down from the top, and returns where the kiln then is.
fn scroll_with_focus_elsewhere(tab: BrowserTab, distance: F64) -> BoundingBox {
  tab.click("Mute")
  tab.scroll_by(css(".top"), 0.0, distance)
  expect tab.bounding_box(css(".top")).y < 0.0
  tab.bounding_box(kiln())
}

test "however a window is scrolled, no press on the kiln moves the picture, or a pot that isn't dragged" {
  set_time_limit(2m)
  (width, height) = each((1280, 600), (560, 500), (844, 390), (390, 800))
  scroll = each(60.0, 2000.0)
  tab = open_stacking("First Fire")
  move_pot(tab, 5, 180, 220)
  tab.resize(width, height)
  own = places(tab)
  var picture = scroll_with_focus_elsewhere(tab, scroll)
  from = in_window(tab, own[0])

  // A click, a drop that's refused, and a pot that's held over the jar each change what the page
  // says.
  for place in [(181, 150), (280, 150), own[4]] {
    to = in_window(tab, place)
    point_in_window(tab, from)
    tab.pointer_down()
    expect tab.bounding_box(kiln()) == picture
    point_in_window(tab, to)
    expect tab.bounding_box(kiln()) == picture
    if place == own[4] { tab.press("escape") }
    tab.pointer_up()
    expect tab.bounding_box(kiln()) == picture
    expect places(tab) == own
  }

  // So does a throw. If it took away a scroll bar along the bottom, that would scroll the page too.
  tab.click("Done")
  expect not tab.overflows_horizontally(css("html"))
  picture = scroll_with_focus_elsewhere(tab, scroll)
  point_in_window(tab, in_window(tab, (80, 150)))
  click(tab)
  expect tab.bounding_box(kiln()) == picture
  wait(1200ms)
  expect news(tab).starts_with("That stick reached") and tab.bounding_box(kiln()) == picture
}

test "on an upright phone, the shorter advice after a drop neither moves the picture nor scrolls" {
  set_time_limit(2m)
  tab = open_stacking("First Fire")
  tab.resize(430, 700)
  picture = scroll_with_focus_elsewhere(tab, each(60.0, 2000.0))
  top = tab.bounding_box(css(".top"))
  (from, to) = (in_window(tab, (180, 150)), in_window(tab, (180, 220)))
  point_in_window(tab, from)
  tab.pointer_down()
  point_in_window(tab, to)
  tab.pointer_up()
  expect places(tab)[0] == (180, 220) and advice(tab).starts_with("Your own stack.")
  expect tab.bounding_box(kiln()) == picture and tab.bounding_box(css(".top")) == top
}
