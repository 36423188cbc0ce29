import math { pi }

test "weight swings to the wheels that the car leans on" {
  expect Wheel.all.map(wheel => load_on(wheel, 1000, Lean {})) == [225, 225, 275, 275]
  lean = Lean { ahead: -5, right: 10 }
  expect Wheel.all.map(wheel => load_on(wheel, 1000, lean)) == [160, 240, 240, 360]
}

test "a car that faces south has its left wheels to the east" {
  pose = Pose { at: point(10.0, 10.0), heading: pi / 2.0 }
  expect (pose.place_of(:front_left) - point(10.7, 11.2)).length() < 1e-9
  expect (pose.place_of(:rear_right) - point(9.3, 8.8)).length() < 1e-9
}
