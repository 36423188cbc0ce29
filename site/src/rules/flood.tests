import ./car { Car }
import ./chassis { Pose }
import ./drivers { drained_to }

fn swung(take flood: Flood, acceleration: Point) -> Lean {
  for _ in 0..60 { flood.drain(acceleration, 0.0) }
  flood.lean()
}

test "the last drop still counts as a litre, and an empty car weighs 880 kg" {
  left = [400_000, 399_001, 1, 0].map(millilitres => Flood { millilitres, slosh: point(0.0, 0.0) })
  pose = Pose { at: point(20.0, 24.0) }
  expect left.map(flood => Car { pose, flood }.weight()) == [1280, 1280, 881, 880]
}

test "a full car leans away from a hard push by a tenth of its weight, and a dry one by half that" {
  expect swung(Flood(), point(0.0, 0.0)) == Lean {}
  expect swung(Flood(), point(3.0, 0.0)) == Lean { ahead: -10 }
  expect swung(Flood(), point(0.0, 3.0)) == Lean { right: -10 }
  expect swung(Flood(), point(-1.0, -3.0)) == Lean { ahead: 4, right: 10 }
  expect swung(drained_to(0), point(-3.0, 3.0)) == Lean { ahead: 5, right: -5 }
}
