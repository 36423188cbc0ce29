import ./soil { Soil }

const crust = Soil { surface: :crust, strength: 1000 }
const slime = Soil { surface: :silt, softness: 100 }

fn parked() -> Car { Car { pose: Pose { at: point(20.0, 24.0) } } }

fn driven(ground: Ground, controls: Controls, seconds: Int) -> Car {
  var car = parked()
  for _ in 0..seconds * ticks_per_second { car.roll(controls, ground) }
  car
}

test "the car goes where the pedal and the steering say" {
  ground = Ground(_ => crust)
  expect driven(ground, Controls {}, 3).pose == parked().pose
  ahead = driven(ground, Controls { pedal: 0.7 }, 3).pose.at
  expect ahead.x > 24.0 and ahead.y.is_near(24.0, 0.05)
  expect driven(ground, Controls { pedal: -0.7 }, 3).pose.at.x < 16.0
  expect driven(ground, Controls { pedal: 0.7, steering: 1.0 }, 3).pose.at.y > 26.0
  expect driven(ground, Controls { pedal: 0.7, steering: -1.0 }, 3).pose.at.y < 22.0
}

test "a car that's left to coast comes to rest" {
  ground = Ground(_ => crust)
  var car = driven(ground, Controls { pedal: 1.0 }, 5)
  for _ in 0..6 * ticks_per_second { car.roll(Controls {}, ground) }
  expect car.speed() < 0.001
}

test "only the wheel that's on silt loses its grip and spins" {
  ground = Ground(spot => if spot.centre().y < 24.0 { slime } else { crust })
  expect Wheel.all.map(wheel => parked().contact(wheel, ground).grip) == [565, 1921, 690, 2348]
  car = driven(ground, Controls { pedal: 0.7 }, 1)
  expect Wheel.all.filter(wheel => car.is_spinning(wheel)) == [:rear_left]
}

test "the safe pedal is just where the wheels start to slip" (is_reverse: Bool) {
  ground = Ground(_ => slime)
  safe = parked().safe_pedal(ground, is_reverse) * (if is_reverse { -1.0 } else { 1.0 })
  var gentle = parked(), rough = parked()
  gentle.roll(Controls { pedal: safe * 0.99 }, ground)
  rough.roll(Controls { pedal: safe * 1.01 }, ground)
  expect gentle.slip(:rear_left) == 0.0 and rough.slip(:rear_left) != 0.0
}

test "water drains faster on the move, and takes its weight off the wheels" {
  ground = Ground(_ => crust)
  standing = driven(ground, Controls {}, 10)
  moving = driven(ground, Controls { pedal: 0.7 }, 10)
  expect 390 < standing.flood.litres() < 400
  expect moving.flood.litres() < 350
  expect Wheel.all.sum(wheel => moving.contact(wheel, ground).load) == 880 + moving.flood.litres()
}

test "pulling away throws weight onto the rear wheels" {
  ground = Ground(_ => crust)
  car = driven(ground, Controls { pedal: 0.9 }, 1)
  expect car.contact(:rear_left, ground).load > parked().contact(:rear_left, ground).load + 15
}
