import ./chassis { Pose }
import ./drivers { Driver, Habit }
import ./grid { Point, point }
import ./lakes { Lake }
import ./terrain { Obstacle }

// A lake bed that's all thick crust.
fn dry_bed(start: Pose) -> Terrain {
  Terrain { seed: 3, start, mires: [], planks: [], obstacles: [] }
}

fn Crossing.hold(edit self, controls: Controls, seconds: Int) {
  for _ in 0..seconds * ticks_per_second { @advance(controls) }
}

// Heads straight for the ramp, and gives up after five minutes.
fn attempt(lake: Lake, habit: Habit) -> Crossing {
  var crossing = Crossing(lake.terrain()), driver = Driver { habit }
  while crossing.stage != :out and crossing.seconds() < 300 {
    crossing.advance(driver.drive(crossing.car, crossing.ground, ramp.pose.at))
  }

  crossing
}

test "neither the clock nor the water runs until the pedal is touched" {
  var crossing = Crossing(Lake.pond.terrain())
  crossing.hold(Controls { steering: 1.0 }, 20)
  expect crossing.seconds() == 0 and crossing.car.flood.litres() == 400
  crossing.hold(Controls { pedal: 0.3 }, 1)
  crossing.hold(Controls {}, 4)
  expect crossing.seconds() == 5 and crossing.car.flood.litres() < 400
}

test "the car is out only once all four wheels are on the ramp, and then the clock stops" {
  var crossing = Crossing(dry_bed(Pose { at: point(70.0, 24.0) }))
  expect crossing.metres_left().is_near(8.2, 1e-9)
  while crossing.stage != :out { crossing.advance(Controls { pedal: 0.5 }) }
  expect 78.2 <= crossing.car.pose.at.x < 78.3
  seconds = crossing.seconds()
  crossing.hold(Controls { pedal: -1.0 }, 10)
  expect crossing.seconds() == seconds and crossing.stage == :out and crossing.car.pose.at.x > 78.3
}

test "a boulder stops the car" {
  boulder = Obstacle { kind: :boulder, at: point(30.0, 24.0) }
  var crossing =
    Crossing(Terrain { ..dry_bed(Pose { at: point(20.0, 24.0) }), obstacles: [boulder] })
  crossing.hold(Controls { pedal: 0.6 }, 8)
  expect crossing.car.pose.at.x.is_near(30.0 - 0.85 - 1.9, 0.05)
}

test "the car can't climb the bank" {
  heading = F64(each(2, 3, 4, 5, 6, 7, 9, 10))
  var crossing = Crossing(dry_bed(Pose { at: point(43.0, 24.0), heading }))
  for _ in 0..20 {
    crossing.hold(Controls { pedal: 1.0 }, 1)
    expect crossing.stage == :out or crossing.terrain.shore_gap(crossing.car.pose.at) > 0.5
  }
}

test "every lake can be crossed by rocking, and none by keeping the pedal down" (lake: Lake) {
  expect attempt(lake, :rock).stage == :out
  expect attempt(lake, :floor_it).stage == :driving
}

test "a light foot is enough for the pond, but not for the valley" {
  pond = attempt(:pond, :feather)
  expect pond.stage == :out and pond.seconds() < 90
  expect attempt(:valley, :feather).stage == :driving
}
