import math { pi }

test "weight swings to the wheels that the car leans on" {
  expect Wheel.all.map(wheel => load_on(wheel, 1000, Lean {})) == [225, 225, 275, 275]
  lean = Lean { ahead: -5, right: 10 }
  expect Wheel.all.map(wheel => load_on(wheel, 1000, lean)) == [160, 240, 240, 360]
}

test "a car that faces south has its left wheels to the east" {
  pose = Pose { at: point(10.0, 10.0), heading: pi / 2.0 }
  expect (pose.place_of(:front_left) - point(10.7, 11.2)).length() < 1e-9
  expect (pose.place_of(:rear_right) - point(9.3, 8.8)).length() < 1e-9
}

// Both the haul and the frames between two ticks are made of these.
test "one pose becomes another by the shortest turn, however many circles each has made" (
  from_degrees: i16,
  to_degrees: i16,
) {
  from = Pose { at: point(0.0, 0.0), heading: F64(from_degrees).to_radians() }
  to = Pose { ..from, heading: F64(to_degrees).to_radians() }
  apart = (Int(to_degrees) - Int(from_degrees)).floor_mod(360)
  shortest = F64(min(apart, 360 - apart)).to_radians()
  for share in [0.0, 0.25, 1.0] {
    expect (from.mix(to, share).heading - from.heading).abs().is_near(shortest * share, 1e-9)
  }

  expect (direction(from.mix(to, 1.0).heading) - direction(to.heading)).length() < 1e-9
}
