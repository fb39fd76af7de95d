const frame = Frame { width: 800.0, height: 600.0 }

test "uphill is up the screen" {
  camera = Camera { frame, center: Point(10.0, 100.0), scale: 2.0 }
  expect camera.to_screen(Point(20.0, 150.0)) == Point(420.0, 200.0)
  expect camera.to_mountain(420.0, 200.0) == Point(20.0, 150.0)
}

test "a close-up leaves nothing out" (places: List<(i8, u8)>, year: u8) {
  points = places.map(((x, y)) => Point(5.0 * F64(x), 4.0 * F64(y)))
  camera = frame.close_up(points, Weather(1, Int(year) + 1))
  for pixel in points.map(point => camera.to_screen(point)) {
    expect 0.0 < pixel.x < 800.0 and 0.0 < pixel.y < 600.0
  }
}

test "zooming keeps the point under the pointer, and stops at the whole mountain" {
  (whole, pixel, still) = (frame.whole_mountain(), Point(450.0, 100.0), Point(0.0, 0.0))
  closer = whole.moved(pixel, still, 2.0)
  expect closer.to_screen(whole.to_mountain(450.0, 100.0)).distance(pixel) < 0.001
  expect closer.scale == 2.0 * whole.scale and closer.moved(pixel, still, 0.1) == whole
}
