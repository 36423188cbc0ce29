import ./car { Controls, ticks_per_second }
import ./crossing { Crossing, boards_in, dry_bed, is_firm_all_round }
import ./grid { Point, point }
import ./lakes { Lake }
import ./terrain { Slab, Terrain }
import ./wood { lift }

fn hold(edit crossing: Crossing, pedal: F64, seconds: Int) {
  for _ in 0..seconds * ticks_per_second { crossing.advance(Controls { pedal }) }
}

fn floored(lake: Lake, seconds: Int) -> Crossing {
  var crossing = Crossing(lake.terrain())
  hold(edit crossing, 1.0, seconds)
  crossing
}

fn be_rescued(edit crossing: Crossing) {
  crossing.call_tractor()
  while crossing.stage is :towed(_) { crossing.advance(Controls {}) }
}

// A car that has just been started on thick crust, at (20, 24) and facing east.
fn started_among(planks: List<Slab>) -> Crossing {
  var crossing = Crossing(Terrain { ..dry_bed(Pose { at: point(20.0, 24.0) }), planks })
  crossing.advance(Controls { pedal: 0.001 })
  crossing
}

fn plank(x: F64, y: F64, length: F64) -> Slab {
  Slab { pose: Pose { at: point(x, y) }, length, width: 0.62 }
}

fn is_about(at: Point, x: F64, y: F64) -> Bool { (at - point(x, y)).length() < 0.1 }

fn total_load(crossing: Crossing) -> Int {
  Wheel.all.sum(wheel => crossing.car.contact(wheel, crossing.ground).load)
}

// Returns where the plank was lying.
fn fetch(edit crossing: Crossing) -> Slab {
  outlined = crossing.plank_to_pick_up()
  crossing.pick_up()
  expect crossing.prints.last() == outlined
  outlined else panic("it wasn't outlined")
}

fn expect_no_pick_up(before: Crossing, refusal: Refusal) {
  var after = before
  after.pick_up() catch given {
    expect given == refusal and after == before and before.plank_to_pick_up() is none
    return
  }

  panic("a plank was picked up")
}

test "a car that's bogged in the pond takes the two nearest planks, and then its roof is full" {
  var crossing = floored(:pond, 15)
  (first, second) = (fetch(edit crossing), fetch(edit crossing))
  expect is_about(first.pose.at, 34.2, 15.2) and first.length == 6.0
  expect first.distance_to(crossing.car.pose.at).is_near(6.1, 0.05)
  expect is_about(second.pose.at, 34.9, 13.8)
  expect crossing.seconds() == 19
  expect total_load(crossing) == 1238 and crossing.car.flood.litres() == 318
  for spot in first.spots() + second.spots() {
    expect crossing.ground.soil_at(spot).surface == :silt
  }

  expect_no_pick_up(crossing, :roof_full)
}

test "each stranded plank uncovers that place's own silt or crust" (lake: Lake) {
  terrain = lake.terrain()
  bare = Terrain { ..terrain, planks: [] }.untouched_ground()
  fresh = Crossing(terrain)
  var wood = fresh.wood, ground = fresh.ground
  while not wood.is_empty() { lift(edit wood, wood.size / 2, edit ground) }
  for spot in terrain.planks.flat_map(it => it.spots()) {
    expect ground.soil_at(spot) == bare.soil_at(spot)
  }
}

test "a plank's distance is to its nearest edge, and 8 m is the most" {
  for (near, far) in [
    (plank(20.0, 32.3, 3.0), plank(20.0, 32.32, 3.0)),
    (plank(31.99, 24.0, 8.0), plank(32.01, 24.0, 8.0)),
    // These have a corner 4.8 m east of the car, and about 6.4 m south.
    (plank(26.3, 30.7, 3.0), plank(26.3, 30.72, 3.0)),
  ] {
    expect started_among([near]).plank_to_pick_up() == near
    expect_no_pick_up(started_among([far]), :none_in_reach)
  }

  // The long one's middle is the farther.
  (short, long) = (plank(20.0, 29.0, 2.0), plank(28.0, 24.0, 8.0))
  expect started_among([short, long]).plank_to_pick_up() == long
}

test "a plank with any wheel on it is left, but one between the wheels can be taken" (
  wheel: Wheel,
) {
  (stood_on, between) = (plank(20.0 + wheel.ahead, 24.0 + wheel.right, 1.0), plank(20.0, 24.0, 6.0))
  expect_no_pick_up(started_among([stood_on]), :none_in_reach)
  expect started_among([stood_on, between]).plank_to_pick_up() == between
}

test "a rescued car takes a plank and not a board, and goes on waiting" {
  var crossing = floored(:pond, 15)
  be_rescued(edit crossing)
  (set_down, boards) = (crossing.car.pose, boards_in(crossing))
  taken = fetch(edit crossing)
  expect is_about(taken.pose.at, 19.5, 20.0) and taken.length == 3.2 and crossing.seconds() == 37
  hold(edit crossing, 0.0, 10)
  expect crossing.car.pose == set_down and is_firm_all_round(crossing) and crossing.stage == :parked
  expect not boards.is_empty() and boards_in(crossing) == boards
}

test "a board is left even when no wheel is on it" {
  ground = Lake.pond.terrain().untouched_ground()
  board = Timber(plank(20.0, 27.0, 2.0), none, ground)
  expect nearest_plank([board], Pose { at: point(20.0, 24.0) }) is none
}

test "nothing is picked up before the start, at speed, from too far, under tow or once out" {
  expect_no_pick_up(floored(:pond, 0), :not_started)
  expect floored(:pond, 2).car.speed().is_near(3.9, 0.05)
  expect_no_pick_up(floored(:pond, 2), :too_fast)
  expect_no_pick_up(floored(:reservoir, 15), :none_in_reach)

  var towed = floored(:pond, 15)
  towed.call_tractor()
  expect_no_pick_up(towed, :under_tow)

  var out = started_among([plank(76.0, 28.0, 4.0)])
  while out.stage != :out { out.advance(Controls { pedal: 0.5 }) }
  hold(edit out, 0.0, 10)
  expect_no_pick_up(out, :already_out)
}

test "a plank can be picked up at just under half a metre a second, forward or in reverse" {
  var crossing = started_among([plank(20.0, 27.0, 4.0)])
  pedal = each(0.3, -0.3)
  while crossing.car.speed() < 0.5 {
    expect crossing.plank_to_pick_up() is not none
    crossing.advance(Controls { pedal })
  }

  expect_no_pick_up(crossing, :too_fast)
}
