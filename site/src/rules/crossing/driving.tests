import ../grid { point }
import ../helpers { dry_bed, hold }
import ../lakes { Lake }
import ../terrain { Obstacle, ObstacleKind }

test "neither the clock nor the water runs until the pedal is touched" {
  var crossing = Crossing(Lake.pond.terrain())
  hold(edit crossing, Controls { steering: 1.0 }, 20)
  expect crossing.seconds() == 0 and crossing.car.flood.litres() == 400
  hold(edit crossing, Controls { pedal: 0.3 }, 1)
  hold(edit crossing, Controls {}, 4)
  expect crossing.seconds() == 5 and crossing.car.flood.litres() < 400
}

test "the car is out only once all four wheels are on the ramp, and then the clock stops" {
  var crossing = Crossing(dry_bed(Pose { at: point(70.0, 24.0) }))
  expect crossing.metres_left().is_near(8.2, 1e-9)
  while crossing.stage != :out { crossing.advance(Controls { pedal: 0.5 }) }
  expect 78.2 <= crossing.car.pose.at.x < 78.3 and crossing.metres_left() == 0.0
  seconds = crossing.seconds()
  hold(edit crossing, Controls { pedal: -1.0 }, 10)
  expect crossing.seconds() == seconds and crossing.stage == :out and crossing.car.pose.at.x > 78.3
}

test "a boulder stops the car" {
  boulder = Obstacle { kind: :boulder, at: point(30.0, 24.0) }
  var crossing =
    Crossing(Terrain { ..dry_bed(Pose { at: point(20.0, 24.0) }), obstacles: [boulder] })
  hold(edit crossing, Controls { pedal: 0.6 }, 8)
  expect crossing.car.pose.at.x.is_near(30.0 - 0.85 - 1.9, 0.05)
}

test "every kind of obstacle turns aside a car that clips it" (kind: ObstacleKind) {
  side = each(1.0, -1.0)
  obstacle = Obstacle { kind, at: point(30.0, 24.0 + (0.5 + kind.radius) * side) }
  var crossing =
    Crossing(Terrain { ..dry_bed(Pose { at: point(20.0, 24.0) }), obstacles: [obstacle] })
  while crossing.car.pose.at.x < 29.5 and crossing.seconds() < 8 {
    crossing.advance(Controls { pedal: 0.6 })
  }

  expect crossing.car.pose.heading * side < -0.05
  expect (crossing.car.pose.at - obstacle.at).length() > 0.8 + kind.radius
}

test "the car can't climb the bank" {
  heading = F64(each(2, 3, 4, 5, 6, 7, 9, 10))
  var crossing = Crossing(dry_bed(Pose { at: point(43.0, 24.0), heading }))
  for _ in 0..20 {
    hold(edit crossing, Controls { pedal: 1.0 }, 1)
    expect crossing.stage == :out or crossing.terrain.shore_gap(crossing.car.pose.at) > 0.5
  }
}

test "thrown mud doesn't make crust or wood slippery" {
  planks: List<Slab> =
    each([], [Slab { pose: Pose { at: point(20.0, 24.0) }, length: 4.0, width: 3.0 }])
  var crossing = Crossing(Terrain { ..dry_bed(Pose { at: point(20.0, 24.0) }), planks })
  clean = crossing.car.contact(:rear_left, crossing.ground)
  spot = Spot.under(crossing.car.pose.place_of(:rear_left))
  crossing.ground.dig(Spot { ..spot, column: spot.column - 8 }, spot, 1000)
  expect crossing.car.contact(:rear_left, crossing.ground).grip == clean.grip
}
