import test_tabs { css }
import ../helpers {
  advice, carry_pot, foot_at, in_window, is_in_window, kiln, mouse_to, news, open_night,
  open_stacking, places, point, point_in_window, slide_finger_off, slide_to, sticks_left,
  sticks_thrown, touch,
}
import ../picture/ink { Pixel }
import ../rules/nights

with test_tabs

test "a pot goes as far as it's dragged, by whatever part, and a click that wobbles moves nothing" {
  tab = open_stacking("First Fire")
  mouse_to(tab, foot_at(tab, (980, 150), right: 10.0, down: -60.0))
  tab.pointer_down()
  mouse_to(tab, foot_at(tab, (980, 150), right: 13.0, down: -63.0))
  tab.pointer_up()
  expect places(tab)[4] == (980, 150)
  tab.pointer_down()
  mouse_to(tab, foot_at(tab, (780, 200), right: 13.0, down: -63.0))
  tab.pointer_up()
  expect places(tab)[4] == (780, 200)

  // Once it's a drag, it can end as near to its start as the player likes.
  carry_pot(tab, 5, 780, 240)
  mouse_to(tab, foot_at(tab, (781, 200)))
  tab.pointer_up()
  expect places(tab)[4] == (781, 200)
}

test "a finger drags a pot to another shelf, but a tap or a canceled touch moves nothing" {
  set_time_limit(2m)
  (width, height) = each((390, 800), (844, 390))
  tab = open_night("The Great Firing", phone: (width, height))
  expect is_in_window(tab.bounding_box("Stack the kiln"), width, height)
  tab.tap("Stack the kiln")
  (from, to) = (foot_at(tab, (780, 70)), foot_at(tab, (380, 150)))
  touch(tab, from - Pixel { y: 8.0 })
  tab.finger_up()
  expect places(tab)[6] == (780, 70) and advice(tab) == nights.season[4].advice
  for is_canceled in [true, false] {
    touch(tab, from)
    slide_to(tab, to)
    expect news(tab) == "Pot 7 can stand here."
    if is_canceled { tab.cancel_touch() } else { tab.finger_up() }
    expect places(tab)[6] == (if is_canceled { (780, 70) } else { (380, 150) })
    expect news(tab).starts_with("Drag a pot")
  }

  tab.tap("Done")
  expect advice(tab).starts_with("Your own stack.") and sticks_left(tab) == ["Pine 13", "Oak 7"]
}

test "a drag that starts on the bare floor lifts no pot, and throws nothing" {
  set_time_limit(2m)
  tab = open_stacking("First Fire")
  own = places(tab)
  prompt = "Drag a pot to move it. Or choose with A and D, and lift pot 2 with Space."
  tab.press("d")
  point(tab, 280.0, 150.0)
  tab.pointer_down()
  point(tab, 380.0, 230.0)
  expect news(tab) == prompt
  tab.pointer_up()
  expect news(tab) == prompt and places(tab) == own and advice(tab) == nights.season[0].advice
  tab.click("Done")
  expect sticks_left(tab) == ["Pine 11"]
}

test "in a low window that's scrolled down, a click only chooses a pot, and a drag finds its place" {
  set_time_limit(2m)
  tab = open_night("First Fire")
  tab.resize(1280, 600)
  tab.click("Stack the kiln")
  tab.scroll_by(kiln(), 0.0, 2000.0)
  picture = tab.bounding_box(kiln())
  expect tab.bounding_box(css(".top")).y < 0.0
  from = in_window(tab, (380, 150))
  to = in_window(tab, (380, 220))
  point_in_window(tab, from)
  tab.pointer_down()
  point_in_window(tab, from + Pixel { x: 1.0 })
  tab.pointer_up()
  expect places(tab)[1] == (380, 150) and advice(tab) == nights.season[0].advice
  expect news(tab).ends_with("lift pot 2 with Space.") and tab.bounding_box(kiln()) == picture
  point_in_window(tab, from)
  tab.pointer_down()
  point_in_window(tab, to)
  tab.pointer_up()
  expect places(tab)[1] == (380, 220)
  tab.press("d")
  expect news(tab).ends_with("lift pot 3 with Space.")
}

test "a click moves no pot, even if the page is scrolled between the press and the release" {
  set_time_limit(2m)
  (width, height) = each((1280, 600), (390, 800))
  tab = open_night("First Fire")
  tab.resize(width, height)
  tab.click("Stack the kiln")
  own = places(tab)
  from = in_window(tab, own[1])
  point_in_window(tab, from)
  tab.pointer_down()
  tab.scroll_by(kiln(), 0.0, 20.0)
  expect tab.bounding_box(css(".top")).y == -20.0
  point_in_window(tab, from + Pixel { x: 1.0 })
  tab.pointer_up()
  expect places(tab) == own and news(tab).ends_with("lift pot 2 with Space.")
}

type Return = escapes | drags_off | leaves_tab | is_done | puts_back

test "a dragged pot is returned by Escape, leaving the picture or the tab, or a button, and stays there" {
  set_time_limit(2m)
  tab = open_stacking("First Fire")
  own = places(tab)
  (x, y, shown) = each((180, 60, "can stand here"), (380, 150, "would change places with pot 2"))
  carry_pot(tab, 1, x, y)
  expect news(tab) == "Pot 1 {shown}."
  way = each(Return.all)
  match way {
    :escapes => tab.press("escape")
    :drags_off => tab.point_at(kiln(), 280.0, 640.0)
    :leaves_tab => {
      tab.hide()
      tab.show()
    }
    :is_done => tab.press_in("Done", "enter")
    :puts_back => tab.press_in("Put them back", "enter")
  }

  if way != :drags_off { point(tab, F64(x), F64(y + 30)) }
  tab.pointer_up()
  expect places(tab) == own and sticks_thrown(tab) == 0
  expect news(tab).starts_with(if way == :is_done { "Point between" } else { "Drag a pot" })
}

test "neither a second finger nor the keys disturb a pot that's being dragged" {
  tab = open_stacking("First Fire")
  (from, to) = (foot_at(tab, (180, 150)), foot_at(tab, (180, 60)))
  other = foot_at(tab, (380, 150))
  touch(tab, from)
  touch(tab, other, finger: 2)
  slide_to(tab, to)
  slide_to(tab, other + Pixel { x: 20.0, y: -40.0 }, finger: 2)
  tab.finger_up(finger: 2)
  slide_finger_off(tab)
  for key in ["d", "up", "space"] { tab.press(key) }
  tab.finger_up()
  expect places(tab)[..2] == [(180, 60), (380, 150)]
}
