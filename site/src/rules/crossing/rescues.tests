import random
import ../drivers { Driver }
import ../grid { point, spots_around }
import ../helpers {
  be_rescued, boards_in, depth_in_anything, dry_bed, floored, hold, is_firm_all_round,
}
import ../lakes { Lake }
import ../soil { Soil }
import ../terrain { Mire, Obstacle, ObstacleKind }

// A rescue goes the same way whatever the player is holding.
const hard_over = Controls { pedal: 1.0, steering: 1.0 }

test "the tractor takes a bogged car back to the edge of the silt, for twenty seconds" {
  var crossing = floored(:pond, 15)
  bogged = crossing.car.pose.at
  dug = crossing.ground.earthworks().dug
  _ = be_rescued(edit crossing, controls: hard_over)
  expect 24.0 < crossing.car.pose.at.x < 28.0 and bogged.x > 33.0
  expect crossing.seconds() == 35 and crossing.rescues == [bogged]
  expect crossing.ground.earthworks().dug > dug * 9 / 10
}

test "the tractor doesn't come for a car that stands firm, or come twice" {
  var crossing = Crossing(Lake.pond.terrain())
  crossing.call_tractor()
  hold(edit crossing, Controls { pedal: 0.5 }, 1)
  crossing.call_tractor()
  expect crossing.rescues.is_empty()
  hold(edit crossing, Controls { pedal: 1.0 }, 15)
  crossing.call_tractor()
  hold(edit crossing, Controls {}, 1)
  crossing.call_tractor()
  expect crossing.rescues.size == 1
}

test "a rescued car stays where it's set down until the pedal is touched" {
  var crossing = floored(:reservoir, 30)
  _ = be_rescued(edit crossing)
  set_down = crossing.car
  hold(edit crossing, Controls {}, 10)
  expect crossing.car.pose == set_down.pose and is_firm_all_round(crossing)
  expect crossing.seconds() == 60 and crossing.car.flood.litres() < set_down.flood.litres()

  hold(edit crossing, Controls { steering: 1.0 }, 2)
  expect crossing.car.pose == set_down.pose and crossing.car.controls.steering == 1.0
  crossing.call_tractor()
  expect crossing.rescues.size == 1
  crossing.advance(Controls { pedal: -0.2 })
  expect crossing.car.pose != set_down.pose
}

test "a pedal that's already down drives off as soon as the tractor lets go" {
  var crossing = floored(:pond, 15)
  _ = be_rescued(edit crossing, controls: hard_over)
  crossing.advance(Controls { pedal: 1.0 })
  expect crossing.stage == :driving and crossing.car.speed() > 0.0
}

test "a hauled car leaves ruts and tread marks on the way back" {
  var crossing = Crossing(dry_bed(Pose { at: point(20.0, 24.0) }))
  hold(edit crossing, Controls { pedal: 0.01 }, 1)

  // The car is stood at the far side of some silt, so that only the haul can mark what's between.
  for spot in spots_around(point(28.0, 24.0), 5.0) {
    crossing.ground.set_soil(spot, Soil { surface: :silt, softness: 80 })
  }

  crossing.car.park(Pose { at: point(31.0, 24.0) })
  _ = be_rescued(edit crossing, controls: hard_over)
  for track in [point(26.0, 23.3), point(26.0, 24.7)] {
    soil = crossing.ground.soil_at(Spot.under(track))
    expect crossing.ground.height_at(track) < -0.03 and soil.packing > 0 and soil.tread == 0
  }

  expect crossing.ground.height_at(point(26.0, 26.0)) == 0.0
}

test "the tractor hauls the car round a boulder or a rock that's in the way" {
  (lake, steering, refuge) =
    each((Lake.valley, -1.0, point(14.1, 19.7)), (Lake.pond, 1.0, point(16.6, 27.5)))
  var crossing = floored(lake, 8, steering: steering)
  poses = be_rescued(edit crossing)
  for pose in poses { expect depth_in_anything(pose, crossing.terrain) < 0.01 }
  expect (crossing.car.pose.at - refuge).length() < 0.1 and poses.size < 9 * ticks_per_second
}

test "the wheels mark the way that they're really hauled" {
  var crossing = floored(:valley, 8, steering: -1.0)
  before = crossing.ground
  places = be_rescued(edit crossing).flat_map(pose => Wheel.all.map(wheel => pose.place_of(wheel)))
  for at in places {
    expect crossing.ground.soil_at(Spot.under(at)).stain > 0 or is_boarded(crossing, at)
  }

  for spot in spots_around(crossing.refuge.pose.at, 15.0) {
    if crossing.ground.soil_at(spot).tread == before.soil_at(spot).tread { continue }
    expect places.any(at => (at - spot.centre()).length() < 1.1)
  }
}

fn is_boarded(crossing: Crossing, at: Point) -> Bool {
  boards_in(crossing).any(board => board.margin(at) > -0.1)
}

test "with nothing in the way, the haul is straight" {
  var crossing = floored(:pond, 15)
  (from, way) = (crossing.car.pose.at, crossing.refuge.pose.at - crossing.car.pose.at)
  poses = be_rescued(edit crossing)
  expect way.length().is_near(12.2, 0.05) and poses.size == 1 + 400
  expect poses.all(pose => way.cross(pose.at - from).abs() < 1e-9)
}

test "a car that has wandered in a circle is hauled round the short way" {
  var crossing = Crossing(Lake.pond.terrain()), driver = Driver { habit: :rock }
  hold(edit crossing, Controls { pedal: 0.9 }, 5)
  while (crossing.car.pose.heading - crossing.refuge.pose.heading).abs().to_degrees() < 330.0 {
    pedal = driver.drive(crossing.car, crossing.ground, finish).pedal
    crossing.advance(Controls { pedal, steering: -pedal.sign() })
    expect crossing.seconds() < 300
  }

  // It's now facing just 30 degrees away from how it stood at the refuge.
  crossing.call_tractor()
  while crossing.stage is :towed(_) {
    crossing.advance(Controls {})
    expect (crossing.car.pose.heading - crossing.refuge.pose.heading).cos() > 0.85
  }
}

test "a refuge that has been dug up is boarded, so the car can leave it" {
  var crossing = Crossing(dry_bed(Pose { at: point(20.0, 24.0) }))
  hold(edit crossing, Controls { pedal: 0.01 }, 1)
  for spot in spots_around(point(18.8, 24.0), 1.0) {
    crossing.ground.set_soil(spot, Soil { surface: :silt, softness: 100 })
  }

  hold(edit crossing, Controls { pedal: 1.0 }, 8)
  expect crossing.car.speed() < 0.05
  _ = be_rescued(edit crossing, controls: hard_over)
  expect boards_in(crossing).size == 2 and is_firm_all_round(crossing)
  hold(edit crossing, Controls { pedal: 0.7 }, 3)
  expect crossing.car.pose.at.x > 23.0
}

test "only the wheel whose ground has gone gets a board, even at the edge of the grid" {
  refuge = Pose { at: each(point(20.0, 24.0), point(-3.0, 24.0)), heading: each(0.0, 0.8, -2.0) }
  wheel = each(Wheel.front_left, :front_right, :rear_left, :rear_right)
  hole = Spot.under(refuge.place_of(wheel))
  var ground = Ground(spot => Soil { surface: if spot == hole { :silt } else { :crust } })
  var wood = List<Timber>()
  shore_up(edit wood, edit ground, refuge)
  boards = wood.map(timber => timber.slab)
  expect boards.size == 1 and ground.soil_at(hole).surface == :wood
  expect Spot.under(boards[0].pose.at) == hole and boards[0].pose.heading == refuge.heading
}

test "a board reaches a metre ahead of its wheel and behind it, and covers nothing else" {
  refuge = Pose { at: point(20.0, 24.0) }
  wheel = refuge.place_of(:rear_left)
  var ground =
    Ground(spot => Soil { surface: if spot == Spot.under(wheel) { :silt } else { :crust } })
  var wood = List<Timber>()
  shore_up(edit wood, edit ground, refuge)
  for spot in spots_around(wheel, 100.0) {
    away = (spot.centre() - wheel).abs()
    expect (ground.soil_at(spot).surface == :wood) == (away.x <= 1.0 and away.y <= 0.25)
  }
}

// Each move is a pedal and a steering position, held for a second and a half.
test "after any driving, a rescue ends where all four last stood firm" (moves: [(u8, i8); 10]) {
  var crossing =
    Crossing(Terrain { ..Lake.valley.terrain(), start: Pose { at: point(11.0, 22.0) } })
  var last_firm = crossing.car.pose
  for (pedal, steering) in moves {
    controls = Controls { pedal: 1.0 - F64(pedal) / 128.0, steering: F64(steering) / 128.0 }
    for _ in 0..90 {
      crossing.advance(controls)
      if is_firm_all_round(crossing) { last_firm = crossing.car.pose }
      expect crossing.car.speed() < 6.0
    }
  }

  _ = be_rescued(edit crossing, controls: hard_over)
  expect crossing.car.pose == last_firm and is_firm_all_round(crossing)
}

// The car is driven hard for so many seconds, on each of three turns of the steering.
fn after_a_wild_drive(lake: Lake, turns: [(u8, i8); 3]) -> Crossing {
  var crossing = Crossing(lake.terrain())
  for (seconds, steering) in turns {
    hold(edit crossing, Controls { pedal: 1.0, steering: F64(steering) / 128.0 }, 3 + seconds % 8)
  }

  crossing
}

test "after any rescue, nothing but the pedal moves the car or the ground" (
  lake: Lake,
  turns: [(u8, i8); 3],
  steering: [i8; 5],
) {
  var crossing = after_a_wild_drive(lake, turns)
  if not crossing.can_call_tractor() { return }
  _ = be_rescued(edit crossing)
  set_down = crossing
  for position in steering {
    hold(edit crossing, Controls { steering: F64(position) / 128.0 }, 1)
  }

  expect crossing.car.pose == set_down.car.pose and is_firm_all_round(crossing)
  expect crossing.ground == set_down.ground
  expect crossing.seconds() == set_down.seconds() + 5
}

// Shallow silt from shore to shore, which a car can wander far in. The only firm ground is the ramp
// and a raft at the start, and obstacles are strewn about.
fn littered_bed(start: Point, seed: u64) -> Terrain {
  var rng = random.new(seed), obstacles = List<Obstacle>()
  for _ in 0..12 {
    for kind in ObstacleKind.all {
      at = start + point(rng.float() - 0.5, rng.float() - 0.5) * 36.0
      if (at - start).length() > 3.5 { obstacles.push(Obstacle { kind, at }) }
    }
  }

  pose = Pose { at: start, heading: rng.float() * 7.0 }
  Terrain {
    seed: 3,
    start: pose,
    mires: [Mire { from: point(0.0, 24.0), to: point(88.0, 24.0), radius: 40.0, wetness: 45 }],
    planks: [Slab { pose, length: 4.0, width: 3.0 }],
    obstacles,
  }
}

// The starts are in the open, in a bay of the bank, and beside the ramp.
test "a haul keeps out of everything, without a jump, and is straight if it can be" (seed: u64) {
  set_time_limit(120s)
  start = [point(43.0, 24.0), point(34.0, 7.0), point(77.0, 18.5)][Int(seed % 3)]
  var crossing = Crossing(littered_bed(start, seed)), rng = random.new(seed), driven_depth = 0.0
  for _ in 0..4 + rng.below(12) {
    pedal = if rng.below(4) == 0 { -0.4 } else { 0.45 }
    controls = Controls { pedal, steering: rng.float() * 2.0 - 1.0 }
    for _ in 0..180 {
      crossing.advance(controls)
      driven_depth = max(driven_depth, depth_in_anything(crossing.car.pose, crossing.terrain))
    }
  }

  if not crossing.can_call_tractor() { return }
  (from, to) = (crossing.car.pose, crossing.refuge.pose)
  poses = be_rescued(edit crossing)
  expect crossing.car.pose == to and poses.size < 9 * ticks_per_second

  // A car that was driven through a tight spot went a hair deeper between two ticks than at either.
  for i in 1..poses.size {
    expect depth_in_anything(poses[i], crossing.terrain) <= max(0.01, driven_depth + 0.001)
    for wheel in Wheel.all {
      expect (poses[i].place_of(wheel) - poses[i - 1].place_of(wheel)).length() < 0.3
    }
  }

  straight = List.filled_by(1001, i => from.mix(to, F64(i) / 1000.0))
  if straight.all(pose => depth_in_anything(pose, crossing.terrain) == 0.0) {
    expect poses.all(pose => (to.at - from.at).cross(pose.at - from.at).abs() < 1e-9)
  }
}
