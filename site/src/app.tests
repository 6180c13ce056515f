import test_tabs { css, open_tab, wait }

with test_tabs

test "the page opens on the kiln, under a night sky" {
  tab = open_tab("/")
  wait(100ms)
  sky = tab.color_at(css("#kiln"), 300.0, 20.0)
  expect sky.a == 255 and sky.r < sky.b < 80
}
