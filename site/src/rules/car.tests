import ./drivers { drained_to }
import ./grid { spots_around }
import ./soil { Soil }

const crust = Soil { surface: :crust, strength: 1000 }
const slime = Soil { surface: :silt, softness: 100 }

fn parked() -> Car { Car { pose: Pose { at: point(20.0, 24.0) } } }

// Crust, with a puddle of slime under one wheel of the parked car.
fn slime_under(wheel: Wheel) -> Ground {
  puddle = parked().pose.place_of(wheel)
  Ground(spot => if (spot.centre() - puddle).length() < 0.3 { slime } else { crust })
}

fn driven(ground: Ground, controls: Controls, seconds: Int) -> Car {
  var car = parked()
  for _ in 0..seconds * ticks_per_second { car.roll(controls, ground) }
  car
}

test "the car goes where the pedal and the steering say" {
  ground = Ground(_ => crust)
  expect driven(ground, Controls {}, 3).pose == parked().pose
  ahead = driven(ground, Controls { pedal: 0.7 }, 3).pose.at
  expect ahead.x > 24.0 and ahead.y.is_near(24.0, 0.05)
  expect driven(ground, Controls { pedal: -0.7 }, 3).pose.at.x < 16.0
  expect driven(ground, Controls { pedal: 0.7, steering: 1.0 }, 3).pose.at.y > 26.0
  expect driven(ground, Controls { pedal: 0.7, steering: -1.0 }, 3).pose.at.y < 22.0
}

test "a car that's left to coast comes to rest" {
  ground = Ground(_ => crust)
  var car = driven(ground, Controls { pedal: 1.0 }, 5)
  for _ in 0..6 * ticks_per_second { car.roll(Controls {}, ground) }
  expect car.speed() < 0.001
}

test "only the wheel that's on silt loses its grip and spins" {
  ground = Ground(spot => if spot.centre().y < 24.0 { slime } else { crust })
  expect Wheel.all.map(wheel => parked().contact(wheel, ground).grip) == [565, 1921, 690, 2348]
  car = driven(ground, Controls { pedal: 0.7 }, 1)
  expect Wheel.all.filter(wheel => car.is_spinning(wheel)) == [:rear_left]
}

test "the safe pedal is just where the wheels start to slip" (is_reverse: Bool) {
  ground = Ground(_ => slime)
  safe = parked().safe_pedal(ground, is_reverse) * (if is_reverse { -1.0 } else { 1.0 })
  var gentle = parked(), rough = parked()
  gentle.roll(Controls { pedal: safe * 0.99 }, ground)
  rough.roll(Controls { pedal: safe * 1.01 }, ground)
  expect gentle.slip(:rear_left) == 0.0 and rough.slip(:rear_left) != 0.0
}

test "the safe pedal goes by whichever rear wheel has less grip" {
  (weaker, stronger) = each((Wheel.rear_left, Wheel.rear_right), (:rear_right, :rear_left))
  ground = slime_under(weaker)
  safe = parked().safe_pedal(ground, false)
  expect safe == 690.0 / 2000.0
  var gentle = parked(), rough = parked()
  gentle.roll(Controls { pedal: safe }, ground)
  rough.roll(Controls { pedal: safe * 1.01 }, ground)
  expect gentle.slips == [0.0; 4] and rough.slip(weaker) > 0.0 and rough.slip(stronger) == 0.0
}

test "a spin dies away once the pedal is back in the green" {
  ground = Ground(_ => Soil { surface: :silt, softness: 80, packing: 800 })
  var car = Car { ..parked(), flood: drained_to(100) }
  for done in 0..3 * ticks_per_second {
    if done == ticks_per_second { expect car.is_spinning(:rear_left) }
    pedal = if done < ticks_per_second { 1.0 } else { car.safe_pedal(ground, false) * 0.98 }
    car.roll(Controls { pedal }, ground)

    // The car is held where it is, as it would be by the end of a rut.
    car.velocity = point(0.0, 0.0)
  }

  expect car.slips == [0.0; 4]
}

// Each runs from -128 to 127, and is scaled to a little more than a car can reach in play.
data Motion { ahead: i8, sideways: i8, turning: i8, left_slip: i8, right_slip: i8 }

test "in the green, no slip begins and any slip shrinks, whatever the car is doing" (
  left: Soil,
  right: Soil,
  motion: Motion,
  is_reverse: Bool,
) {
  ground = Ground(spot => if spot.centre().y < 24.0 { left } else { right })
  before = Car {
    ..parked(),
    velocity: point(F64(motion.ahead) / 28.0, F64(motion.sideways) / 64.0),
    turn_rate: F64(motion.turning) / 100.0,
    slips: [0.0, 0.0, F64(motion.left_slip) / 32.0, F64(motion.right_slip) / 32.0],
  }

  var car = copy before
  pedal = car.safe_pedal(ground, is_reverse) * (if is_reverse { -1.0 } else { 1.0 })
  car.roll(Controls { pedal }, ground)
  for wheel in Wheel.all {
    expect car.slip(wheel).abs() <= before.slip(wheel).abs() * 0.95
  }
}

test "water drains faster on the move, and takes its weight off the wheels" {
  ground = Ground(_ => crust)
  standing = driven(ground, Controls {}, 10)
  moving = driven(ground, Controls { pedal: 0.7 }, 10)
  expect 390 < standing.flood.litres() < 400
  expect moving.flood.litres() < 350
  expect Wheel.all.sum(wheel => moving.contact(wheel, ground).load) == 880 + moving.flood.litres()
}

test "pulling away throws weight onto the rear wheels" {
  ground = Ground(_ => crust)
  car = driven(ground, Controls { pedal: 0.9 }, 1)
  expect car.contact(:rear_left, ground).load > parked().contact(:rear_left, ground).load + 15
}

// A tyre that slides sideways is held back by all of its grip, and by drag. At 2 m/s with the pedal
// up, drag is 9.5% of the load on crust and 22% on slime.
table skid_force(is_front: Bool, is_on_slime: Bool) -> F64 {
  true  | false => 1921.0 + 0.095 * 288.0 * 9.81
  true  | true  => 565.0 + 0.22 * 288.0 * 9.81
  false | false => 2348.0 + 0.095 * 352.0 * 9.81
  false | true  => 690.0 + 0.22 * 352.0 * 9.81
}

test "a skid is slowed by each wheel's own grip, whichever one is on slime" {
  slimy = each(Wheel.front_left, :front_right, :rear_left, :rear_right)
  ground = slime_under(slimy)
  var car = Car { ..parked(), velocity: point(0.0, 2.0) }
  car.roll(Controls {}, ground)
  front = skid_force(true, slimy == :front_left) + skid_force(true, slimy == :front_right)
  rear = skid_force(false, slimy == :rear_left) + skid_force(false, slimy == :rear_right)
  expect car.velocity.y.is_near(2.0 - (front + rear) / 1280.0 / 60.0, 1e-9)
  expect car.turn_rate.is_near((rear - front) * 1.2 / (1280.0 * 1.9) / 60.0, 1e-9)
}

// Half a pedal is 1,000 N at each rear wheel, which crust can give even to an empty car.
test "the same push moves a drained car faster" {
  (litres, kilograms) = each((400, 1280.0), (150, 1030.0), (0, 880.0))
  var car = Car { ..parked(), flood: drained_to(litres) }
  car.roll(Controls { pedal: 0.5 }, Ground(_ => crust))
  expect car.velocity.x.is_near(2000.0 / kilograms / 60.0, 1e-12)
  expect car.pose.at.x.is_near(20.0 + 2000.0 / kilograms / 3600.0, 1e-12)
}

test "a bend loads the outer wheels, whichever way the car is facing" {
  ground = Ground(_ => crust)
  var car = Car { pose: Pose { ..parked().pose, heading: each(0.0, 1.5, 3.0, -2.0) } }
  (steering, outer, inner) = each(
    (1.0, [Wheel.front_left, :rear_left], [Wheel.front_right, :rear_right]),
    (-1.0, [Wheel.front_right, :rear_right], [Wheel.front_left, :rear_left]),
  )

  for _ in 0..4 * ticks_per_second { car.roll(Controls { pedal: 0.7, steering }, ground) }
  for axle in 0..2 {
    expect car.contact(outer[axle], ground).load > car.contact(inner[axle], ground).load + 50
  }
}

// At a centimetre a second, a tyre asks for 0.36 N a kilogram, which is well within its grip.
test "a tyre resists a slow slide in proportion to its own load" {
  car = Car { ..parked(), velocity: point(0.0, 0.01) }
  ground = Ground(_ => crust)
  forces = Wheel.all.map(wheel => car.turn_wheel(wheel, car.contact(wheel, ground)).traction.y)
  expect forces == [-104.0, -104.0, -127.0, -127.0]
}

test "a slope is felt the same way, whichever way the wheel is facing" {
  var ground = Ground(_ => crust)

  // Each spot gives its mud to one a metre away, which leaves a bank that rises to the south-east.
  for spot in spots_around(point(20.0, 20.0), 0.45) {
    rise = (spot.column - 160) * 125 + (spot.row - 160) * 250
    ground.dig(spot, Spot { ..spot, column: spot.column + 8 }, 2000 - rise)
  }

  // Across the tyre, a slope only counts for three fifths.
  (heading, felt) = each(
    (0.0, point(0.1, 0.12)),
    (90.0, point(0.06, 0.2)),
    (180.0, point(0.1, 0.12)),
    (-90.0, point(0.06, 0.2)),
  )

  wheel = Pose { at: point(20.0, 20.0), heading: heading.to_radians() }
  expect (slope_under(wheel, ground) - felt).length() < 1e-9
}

test "each plank on the roof adds 20 kg, which the wheels share as they do the rest" {
  ground = Ground(_ => crust)
  (roof, front, rear) = each((List<Int>(), 288, 352), ([7, 3], 297, 363))
  var car = Car { ..parked(), roof }
  car.park(car.pose)
  expect Wheel.all.map(wheel => car.contact(wheel, ground).load) == [front, front, rear, rear]
}

test "a car with planks on its roof is that much slower away" {
  ground = Ground(_ => crust)
  var bare = parked(), laden = Car { ..parked(), roof: [0, 1] }
  bare.roll(Controls { pedal: 1.0 }, ground)
  laden.roll(Controls { pedal: 1.0 }, ground)
  expect (laden.speed() / bare.speed()).is_near(1280.0 / 1320.0, 0.005)
}
