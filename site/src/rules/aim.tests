test "the swing goes out along the line to the mark, and comes back" {
  mark = Spot { x: 304, y: 145 }
  expect swung_at(mark, 0.0) == Toss { port: 1, toward: Spot { x: 285, y: -50 } }
  expect swung_at(mark, 0.75).toward == mark
  expect swung_at(mark, 1.5).toward == Spot { x: 324, y: 340 }
  expect swung_at(mark, 2.25).toward.y == 145
}

test "a tired arm sways, but only so far" {
  xs = List.filled_by(600, i => swung_at(Spot { x: 280, y: 145 }, F64(i) / 10.0).toward.x)
  expect xs.min() == some(254) and xs.max() == some(306)
}

test "pointing outside the kiln aims at the nearest place in it" {
  expect mark_near(Point { x: -500.0, y: 9000.0 }) == Spot { x: 10, y: 290 }
}

test "changing the port keeps the mark's place in its lane, as far as the next lane reaches" {
  expect in_next_lane(Spot { x: 305, y: 70 }, true) == Spot { x: 505, y: 70 }
  expect [305, 190, 990].map(x => in_next_lane(Spot { x, y: 70 }, false).x) == [105, 10, 779]
}
