import test_tabs { css, open_tab, wait }

with test_tabs

test "the page opens on the kiln, under a night sky" {
  tab = open_tab("/")
  wait(100ms)
  sky = tab.color_at(css("#kiln"), 300.0, 20.0)
  expect sky.a == 255 and sky.r < sky.b < 80
}

test "an unfired pot stands on its shelf, the color of clay" {
  tab = open_tab("/")
  wait(100ms)

  // This is the belly of the big jar, on the top shelf.
  clay = tab.color_at(css("#kiln"), 1042.0, 218.0)
  expect 140 < clay.r < 170 and 120 < clay.g < 145
}
