test "the floor under a pixel is the point that was drawn there" (x: u8, y: u8) {
  point = Point { x: F64(x) * 4.0, y: F64(y) }
  expect side_on.floor_under(side_on.see(point)).spot() == point.spot()
}
