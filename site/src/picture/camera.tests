test "the camera never sees past the 16 m of land that's painted round the map" (
  x: i8,
  y: i8,
  width: u16,
  height: u16,
) {
  area = Camera(point(F64(x), F64(y)), point(F64(width) + 1.0, F64(height) + 1.0)).area()
  expect area.from.x > -16.0 - 1e-9 and area.to.x < 104.0 + 1e-9
  expect area.from.y > -16.0 - 1e-9 and area.to.y < 64.0 + 1e-9
}

test "the view never moves farther than the car does, or changes its scale" (
  from: (i8, i8),
  step: (i8, i8),
  width: u16,
  height: u16,
) {
  size = point(F64(width) + 1.0, F64(height) + 1.0)
  (car, way) = (point(F64(from.0), F64(from.1)), point(F64(step.0), F64(step.1)) / 100.0)
  (before, after) = (Camera.following(car, size), Camera.following(car + way, size))
  expect (after.centre - before.centre).length() < way.length() + 1e-9
  expect after.scale == before.scale
}

expect Camera(point(40.0, 20.0), point(960.0, 960.0)).area().from == point(28.0, 8.0)
