import test_tabs { TestColor, css, wait }
import ../helpers { click_at, color_at, open_game, pixel, pixel_of, point, turn_on_steady_hand }
import ../rules/aim
import ../rules/kiln { Spot }
import ../rules/nights

fn is_pine(color: TestColor) -> Bool { (color.r, color.g, color.b) == (230, 184, 114) }

// The ember is gray, and lies on a floor that's reddish brown.
fn is_ember(color: TestColor) -> Bool { (color.r, color.g, color.b) == (106, 98, 94) }

test "a stick is seen along its path until it burns, and its ember stays where it stopped"
    with test_tabs {
  set_time_limit(2m)
  tab = open_game()
  turn_on_steady_hand(tab)
  path = flight.fly(:pine, aim.straight_at(Spot { x: 480, y: 250 }), nights.season[0].load).path
  rest = path[path.size - 1]
  click_at(tab, pixel(480.0, 250.0))
  point(tab, 880.0, 150.0)

  // There are 30 steps in a quarter of a second, though rounding may leave the stick one short.
  for step in [30, 60, 90] {
    wait(250ms)
    expect is_pine(color_at(tab, pixel_of(tab, path[step])))
      or is_pine(color_at(tab, pixel_of(tab, path[step - 1])))
    expect not is_pine(color_at(tab, pixel_of(tab, path[step - 25])))
    expect tab.texts(css(".heat .reading b"))[2] == "0"
  }

  expect not is_ember(color_at(tab, pixel_of(tab, rest)))
  tab.set_frame_rate(4)
  wait(6s)
  expect is_ember(color_at(tab, pixel_of(tab, rest)))
    and tab.texts(css(".heat .reading b"))[2] == "30"
}
