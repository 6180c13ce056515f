import test_tabs { wait }
import ../helpers { kiln, open_game, point, redness, swing }

with test_tabs

test "a stick flares once where it lands, and the pot above it goes on glowing" {
  set_time_limit(2m)
  tab = open_game()
  swing(tab, 880.0, 150.0, 750ms)
  point(tab, 80.0, 150.0)
  wait(500ms)
  expect redness(tab, 905.0, 160.0) > 200
  wait(4s)
  expect redness(tab, 905.0, 160.0) < 120
  jar = tab.color_at(kiln(), 1042.0, 228.0)
  expect jar.r > jar.g + 60
}
