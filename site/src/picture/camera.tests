test "the floor under a pixel is the point that was drawn there" (x: u8, y: u8) {
  point = Point { x: F64(x) * 4.0, y: F64(y) }
  for camera in [side_on, end_on] {
    expect camera.floor_under(camera.see(point)).spot() == point.spot()
  }
}
