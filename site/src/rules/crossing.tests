import random
import ./drivers { Driver, attempt, waypoint }
import ./grid { point, spots_around }
import ./ground { units_per_litre }
import ./handling
import ./helpers {
  be_rescued, boards_in, depth_in_anything, dry_bed, floored, hold, is_about, is_firm_all_round,
}
import ./lakes { Lake }
import ./readings { Summary }
import ./soil { Soil }
import ./terrain { Mire, Obstacle, ObstacleKind }

test "neither the clock nor the water runs until the pedal is touched" {
  var crossing = Crossing(Lake.pond.terrain())
  hold(edit crossing, Controls { steering: 1.0 }, 20)
  expect crossing.seconds() == 0 and crossing.car.flood.litres() == 400
  hold(edit crossing, Controls { pedal: 0.3 }, 1)
  hold(edit crossing, Controls {}, 4)
  expect crossing.seconds() == 5 and crossing.car.flood.litres() < 400
}

test "the car is out only once all four wheels are on the ramp, and then the clock stops" {
  var crossing = Crossing(dry_bed(Pose { at: point(70.0, 24.0) }))
  expect crossing.metres_left().is_near(8.2, 1e-9)
  while crossing.stage != :out { crossing.advance(Controls { pedal: 0.5 }) }
  expect 78.2 <= crossing.car.pose.at.x < 78.3 and crossing.metres_left() == 0.0
  seconds = crossing.seconds()
  hold(edit crossing, Controls { pedal: -1.0 }, 10)
  expect crossing.seconds() == seconds and crossing.stage == :out and crossing.car.pose.at.x > 78.3
}

test "a boulder stops the car" {
  boulder = Obstacle { kind: :boulder, at: point(30.0, 24.0) }
  var crossing =
    Crossing(Terrain { ..dry_bed(Pose { at: point(20.0, 24.0) }), obstacles: [boulder] })
  hold(edit crossing, Controls { pedal: 0.6 }, 8)
  expect crossing.car.pose.at.x.is_near(30.0 - 0.85 - 1.9, 0.05)
}

test "every kind of obstacle turns aside a car that clips it" (kind: ObstacleKind) {
  side = each(1.0, -1.0)
  obstacle = Obstacle { kind, at: point(30.0, 24.0 + (0.5 + kind.radius) * side) }
  var crossing =
    Crossing(Terrain { ..dry_bed(Pose { at: point(20.0, 24.0) }), obstacles: [obstacle] })
  while crossing.car.pose.at.x < 29.5 and crossing.seconds() < 8 {
    crossing.advance(Controls { pedal: 0.6 })
  }

  expect crossing.car.pose.heading * side < -0.05
  expect (crossing.car.pose.at - obstacle.at).length() > 0.8 + kind.radius
}

test "the car can't climb the bank" {
  heading = F64(each(2, 3, 4, 5, 6, 7, 9, 10))
  var crossing = Crossing(dry_bed(Pose { at: point(43.0, 24.0), heading }))
  for _ in 0..20 {
    hold(edit crossing, Controls { pedal: 1.0 }, 1)
    expect crossing.stage == :out or crossing.terrain.shore_gap(crossing.car.pose.at) > 0.5
  }
}

test "every lake can be crossed by rocking, and none by keeping the pedal down" (lake: Lake) {
  expect attempt(lake, :rock).stage == :out
  expect attempt(lake, :floor_it).stage == :driving
}

// A slight change to the handling or the mud would grow into other figures by the ramp.
test "a crossing with no rescue takes a known time, and moves a known amount of mud" {
  (lake, ticks, litres) =
    each((Lake.pond, 2161, 2266), (:reservoir, 2526, 2735), (:valley, 3882, 3573))
  crossing = attempt(lake, :rock)
  earthworks = crossing.ground.earthworks()
  expect crossing.ticks == ticks
  expect earthworks.dug / units_per_litre == litres and earthworks.piled / units_per_litre == litres
}

test "a light foot is enough for the pond, but not for the valley" {
  pond = attempt(:pond, :feather)
  expect pond.stage == :out and pond.seconds() < 90
  expect attempt(:valley, :feather).stage == :driving
}

// A rescue goes the same way whatever the player is holding.
const hard_over = Controls { pedal: 1.0, steering: 1.0 }

test "the tractor takes a bogged car back to the edge of the silt, for twenty seconds" {
  var crossing = floored(:pond, 15)
  bogged = crossing.car.pose.at
  dug = crossing.ground.earthworks().dug
  _ = be_rescued(edit crossing, controls: hard_over)
  expect 24.0 < crossing.car.pose.at.x < 28.0 and bogged.x > 33.0
  expect crossing.seconds() == 35 and crossing.rescues == [bogged]
  expect crossing.ground.earthworks().dug > dug * 9 / 10
}

test "a rescued car stays where it's set down until the pedal is touched" {
  var crossing = floored(:reservoir, 30)
  _ = be_rescued(edit crossing)
  set_down = crossing.car
  hold(edit crossing, Controls {}, 10)
  expect crossing.car.pose == set_down.pose and is_firm_all_round(crossing)
  expect crossing.seconds() == 60 and crossing.car.flood.litres() < set_down.flood.litres()

  hold(edit crossing, Controls { steering: 1.0 }, 2)
  expect crossing.car.pose == set_down.pose and crossing.car.controls.steering == 1.0
  crossing.call_tractor()
  expect crossing.rescues.size == 1
  crossing.advance(Controls { pedal: -0.2 })
  expect crossing.car.pose != set_down.pose
}

test "a pedal that's already down drives off as soon as the tractor lets go" {
  var crossing = floored(:pond, 15)
  _ = be_rescued(edit crossing, controls: hard_over)
  crossing.advance(Controls { pedal: 1.0 })
  expect crossing.stage == :driving and crossing.car.speed() > 0.0
}

test "a hauled car leaves ruts and tread marks on the way back" {
  var crossing = Crossing(dry_bed(Pose { at: point(20.0, 24.0) }))
  hold(edit crossing, Controls { pedal: 0.01 }, 1)

  // The car is stood at the far side of some silt, so that only the haul can mark what's between.
  for spot in spots_around(point(28.0, 24.0), 5.0) {
    crossing.ground.set_soil(spot, Soil { surface: :silt, softness: 80 })
  }

  crossing.car.park(Pose { at: point(31.0, 24.0) })
  _ = be_rescued(edit crossing, controls: hard_over)
  for track in [point(26.0, 23.3), point(26.0, 24.7)] {
    soil = crossing.ground.soil_at(Spot.under(track))
    expect crossing.ground.height_at(track) < -0.03 and soil.packing > 0 and soil.tread == 0
  }

  expect crossing.ground.height_at(point(26.0, 26.0)) == 0.0
}

test "the tractor hauls the car round a boulder or a rock that's in the way" {
  (lake, steering, refuge) =
    each((Lake.valley, -1.0, point(14.1, 19.7)), (Lake.pond, 1.0, point(16.6, 27.5)))
  var crossing = floored(lake, 8, steering: steering)
  poses = be_rescued(edit crossing)
  for pose in poses { expect depth_in_anything(pose, crossing.terrain) < 0.01 }
  expect (crossing.car.pose.at - refuge).length() < 0.1 and poses.size < 9 * ticks_per_second
}

test "the wheels mark the way that they're really hauled" {
  var crossing = floored(:valley, 8, steering: -1.0)
  before = crossing.ground
  places = be_rescued(edit crossing).flat_map(pose => Wheel.all.map(wheel => pose.place_of(wheel)))
  for at in places {
    expect crossing.ground.soil_at(Spot.under(at)).stain > 0 or is_boarded(crossing, at)
  }

  for spot in spots_around(crossing.refuge.pose.at, 15.0) {
    if crossing.ground.soil_at(spot).tread == before.soil_at(spot).tread { continue }
    expect places.any(at => (at - spot.centre()).length() < 1.1)
  }
}

fn is_boarded(crossing: Crossing, at: Point) -> Bool {
  boards_in(crossing).any(board => board.margin(at) > -0.1)
}

test "with nothing in the way, the haul is straight" {
  var crossing = floored(:pond, 15)
  (from, way) = (crossing.car.pose.at, crossing.refuge.pose.at - crossing.car.pose.at)
  poses = be_rescued(edit crossing)
  expect way.length().is_near(12.2, 0.05) and poses.size == 1 + 400
  expect poses.all(pose => way.cross(pose.at - from).abs() < 1e-9)
}

test "a car that has wandered in a circle is hauled round the short way" {
  var crossing = Crossing(Lake.pond.terrain()), driver = Driver { habit: :rock }
  hold(edit crossing, Controls { pedal: 0.9 }, 5)
  while (crossing.car.pose.heading - crossing.refuge.pose.heading).abs().to_degrees() < 330.0 {
    pedal = driver.drive(crossing.car, crossing.ground, finish).pedal
    crossing.advance(Controls { pedal, steering: -pedal.sign() })
    expect crossing.seconds() < 300
  }

  // It's now facing just 30 degrees away from how it stood at the refuge.
  crossing.call_tractor()
  while crossing.stage is :towed(_) {
    crossing.advance(Controls {})
    expect (crossing.car.pose.heading - crossing.refuge.pose.heading).cos() > 0.85
  }
}

test "thrown mud doesn't make crust or wood slippery" {
  planks: List<Slab> =
    each([], [Slab { pose: Pose { at: point(20.0, 24.0) }, length: 4.0, width: 3.0 }])
  var crossing = Crossing(Terrain { ..dry_bed(Pose { at: point(20.0, 24.0) }), planks })
  clean = crossing.car.contact(:rear_left, crossing.ground)
  spot = Spot.under(crossing.car.pose.place_of(:rear_left))
  crossing.ground.dig(Spot { ..spot, column: spot.column - 8 }, spot, 1000)
  expect crossing.car.contact(:rear_left, crossing.ground).grip == clean.grip
}

test "the tractor doesn't come for a car that stands firm, or come twice" {
  var crossing = Crossing(Lake.pond.terrain())
  crossing.call_tractor()
  hold(edit crossing, Controls { pedal: 0.5 }, 1)
  crossing.call_tractor()
  expect crossing.rescues.is_empty()
  hold(edit crossing, Controls { pedal: 1.0 }, 15)
  crossing.call_tractor()
  hold(edit crossing, Controls {}, 1)
  crossing.call_tractor()
  expect crossing.rescues.size == 1
}

fn Crossing.wait(edit self, ticks: Int) {
  for _ in 0..ticks { @advance(Controls {}) }
}

fn Crossing.call_and_call_off(edit self) {
  @call_tractor()
  @wait(30)
  @call_off()
}

test "calling the tractor off gives back its twenty seconds, once, and it's no rescue" {
  var crossing = floored(:pond, 15)
  crossing.call_tractor()
  expect crossing.seconds() == 35 and crossing.rescues.size == 1 and crossing.can_call_off()
  crossing.wait(30)
  for _ in 0..2 { crossing.call_off() }
  expect crossing.seconds() == 15 and crossing.rescues.is_empty() and not crossing.can_call_off()
  expect is_about(crossing.car.pose.at, 39.5, 21.3) and crossing.car.flood.litres() == 318
  expect Summary(crossing).caption()
    == "Still in after 0:15, with no help and 796 litres of mud moved"
}

test "after calling off, planks can be moved at once, and the clock runs" {
  var crossing = floored(:pond, 15)
  crossing.call_and_call_off()
  for _ in 0..2 { crossing.pick_up() }
  expect crossing.car.roof.size == 2 and crossing.seconds() == 19
  expect crossing.tractor_pose() is not none
  crossing.wait(5 * ticks_per_second)
  expect crossing.seconds() == 24 and crossing.tractor_pose() is none
  crossing.lay()
  expect crossing.planks_laid == 1
}

test "calling off five times over leaves a moving car at rest, and costs nothing" {
  var crossing = floored(:pond, 7)
  expect crossing.car.speed().is_near(2.4, 0.05)
  for _ in 0..5 { crossing.call_and_call_off() }
  expect crossing.car.is_at_rest() and is_about(crossing.car.pose.at, 35.6, 21.8)
  expect crossing.seconds() == 7 and crossing.rescues.is_empty()
}

test "a tractor that's called again hauls the car round the boulder, as after a single call" {
  var once = floored(:valley, 8, steering: -1.0)
  var twice = copy once
  twice.call_and_call_off()
  expect be_rescued(edit twice) == be_rescued(edit once) and twice == once
  expect is_about(twice.car.pose.at, 14.1, 19.7) and twice.seconds() == 28
  expect twice.rescues.size == 1 and Summary(twice).litres_dug == 411
}

test "the way back round the boulder is kept when the car drives on after calling off" {
  var crossing = floored(:valley, 8, steering: -1.0)
  crossing.call_and_call_off()
  hold(edit crossing, Controls { pedal: 0.3 }, 1)
  for pose in be_rescued(edit crossing) { expect depth_in_anything(pose, crossing.terrain) < 0.01 }
  expect is_about(crossing.car.pose.at, 14.1, 19.7)
}

test "an earlier rescue still counts, and keeps its flag" {
  var crossing = floored(:reservoir, 15)
  _ = be_rescued(edit crossing)
  hold(edit crossing, Controls { pedal: 1.0 }, 10)
  crossing.call_and_call_off()
  crossing.call_off()
  expect crossing.seconds() == 45 and crossing.rescues.size == 1
  expect is_about(crossing.rescues[0], 31.3, 20.4)
}

test "the tractor can be called off for a second and a half, and then not at all" {
  var crossing = floored(:pond, 15)
  bogged = crossing
  crossing.call_tractor()
  for ticks in 0..410 {
    var pressed = copy crossing
    pressed.call_off()
    if ticks <= 90 {
      expect pressed.stage == :driving and pressed.seconds() == 15
      expect pressed.car.pose == bogged.car.pose and pressed.ground == bogged.ground
    } else {
      expect pressed == crossing
    }

    crossing.advance(Controls { pedal: 1.0 })
  }

  expect crossing.stage == :driving and crossing.rescues.size == 1
}

fn Crossing.tractor(self) -> Pose { @tractor_pose() else panic("the tractor isn't about") }

// Lets so many ticks pass, or fewer if the tractor goes. Returns how far from the car it is after
// each, and checks that it never jumps.
fn Crossing.watch_tractor(edit self, ticks: Int) -> List<F64> {
  var gaps = List<F64>()
  for _ in 0..ticks {
    was = @tractor()
    @advance(Controls {})
    now = @tractor_pose() else break
    expect was.travel_to(now) < 0.6
    gaps.push((now.at - @car.pose.at).length())
  }

  gaps
}

test "a tractor that's called off pulls up in sight of the car, and drives far away" {
  var crossing = floored(:pond, 15)
  crossing.call_tractor()
  crossing.wait(each(0, 30, 90))
  was = crossing.tractor()
  crossing.call_off()
  expect crossing.tractor() == was
  gaps = crossing.watch_tractor(3 * ticks_per_second)
  expect gaps.any(gap => gap < 6.0) and gaps[gaps.size - 1] > 31.0
  expect crossing.tractor_pose() is none
}

test "called again before it has gone, the same tractor comes back from where it is" {
  var crossing = floored(:valley, 8, steering: -1.0)
  crossing.call_and_call_off()
  crossing.wait(each(0, 60, 100, 129))
  was = crossing.tractor()
  crossing.call_tractor()
  expect crossing.tractor() == was
  gaps = crossing.watch_tractor(9 * ticks_per_second)
  expect gaps[89].is_near(5.5, 1e-9) and crossing.stage == :parked
  expect crossing.tractor_pose() is none
}

type Step = call | call_off | pick_up | lay | wait(u8) | drive(pedal: i8, steering: i8)

// The tally is what a bystander with a stopwatch would note down.
test "however the tractor is called and called off, the clock adds up" (steps: [Step; 24]) {
  set_time_limit(120s)
  var crossing = floored(:pond, 9), ticks = 9 * 60, planks = 0, flags = List<Point>()
  var since_call: Int? = none
  for step in steps {
    before = crossing
    match step {
      :call => {
        crossing.call_tractor()
        if crossing != before {
          flags.push(before.car.pose.at)
          since_call = 0
        }
      }
      :call_off => {
        crossing.call_off()
        if since_call.take() is some(0..=90) { _ = flags.pop() } else { expect crossing == before }
        expect crossing.ground == before.ground and crossing.wood == before.wood
        expect crossing.car == before.car
      }
      :pick_up => crossing.pick_up() catch _ { continue }
      :lay => crossing.lay() catch _ { continue }
      else => {}
    }

    if step is :pick_up | :lay { planks += 1 }
    (controls, length) = match step {
      :wait(length) => (Controls {}, Int(length))
      :drive(pedal, steering) =>
        (Controls { pedal: F64(pedal) / 128.0, steering: F64(steering) / 128.0 }, 45)
      else => (Controls {}, 0)
    }

    for _ in 0..length {
      if crossing.stage is :driving | :parked { ticks += 1 }
      since_call = since_call.map(waited => waited + 1)
      crossing.advance(controls)
    }

    expect crossing.rescues == flags
    expect crossing.seconds() == ticks / 60 + 2 * planks + 20 * flags.size
  }
}

test "a refuge that has been dug up is boarded, so the car can leave it" {
  var crossing = Crossing(dry_bed(Pose { at: point(20.0, 24.0) }))
  hold(edit crossing, Controls { pedal: 0.01 }, 1)
  for spot in spots_around(point(18.8, 24.0), 1.0) {
    crossing.ground.set_soil(spot, Soil { surface: :silt, softness: 100 })
  }

  hold(edit crossing, Controls { pedal: 1.0 }, 8)
  expect crossing.car.speed() < 0.05
  _ = be_rescued(edit crossing, controls: hard_over)
  expect boards_in(crossing).size == 2 and is_firm_all_round(crossing)
  hold(edit crossing, Controls { pedal: 0.7 }, 3)
  expect crossing.car.pose.at.x > 23.0
}

test "only the wheel whose ground has gone gets a board, even at the edge of the grid" {
  refuge = Pose { at: each(point(20.0, 24.0), point(-3.0, 24.0)), heading: each(0.0, 0.8, -2.0) }
  wheel = each(Wheel.front_left, :front_right, :rear_left, :rear_right)
  hole = Spot.under(refuge.place_of(wheel))
  var ground = Ground(spot => Soil { surface: if spot == hole { :silt } else { :crust } })
  var wood = List<Timber>()
  shore_up(edit wood, edit ground, refuge)
  boards = wood.map(timber => timber.slab)
  expect boards.size == 1 and ground.soil_at(hole).surface == :wood
  expect Spot.under(boards[0].pose.at) == hole and boards[0].pose.heading == refuge.heading
}

test "a board reaches a metre ahead of its wheel and behind it, and covers nothing else" {
  refuge = Pose { at: point(20.0, 24.0) }
  wheel = refuge.place_of(:rear_left)
  var ground =
    Ground(spot => Soil { surface: if spot == Spot.under(wheel) { :silt } else { :crust } })
  var wood = List<Timber>()
  shore_up(edit wood, edit ground, refuge)
  for spot in spots_around(wheel, 100.0) {
    away = (spot.centre() - wheel).abs()
    expect (ground.soil_at(spot).surface == :wood) == (away.x <= 1.0 and away.y <= 0.25)
  }
}

// Each move is a pedal and a steering position, held for a second and a half.
test "after any driving, a rescue ends where all four last stood firm" (moves: [(u8, i8); 10]) {
  var crossing =
    Crossing(Terrain { ..Lake.valley.terrain(), start: Pose { at: point(11.0, 22.0) } })
  var last_firm = crossing.car.pose
  for (pedal, steering) in moves {
    controls = Controls { pedal: 1.0 - F64(pedal) / 128.0, steering: F64(steering) / 128.0 }
    for _ in 0..90 {
      crossing.advance(controls)
      if is_firm_all_round(crossing) { last_firm = crossing.car.pose }
      expect crossing.car.speed() < 6.0
    }
  }

  _ = be_rescued(edit crossing, controls: hard_over)
  expect crossing.car.pose == last_firm and is_firm_all_round(crossing)
}

// The car is driven hard for so many seconds, on each of three turns of the steering.
fn after_a_wild_drive(lake: Lake, turns: [(u8, i8); 3]) -> Crossing {
  var crossing = Crossing(lake.terrain())
  for (seconds, steering) in turns {
    hold(edit crossing, Controls { pedal: 1.0, steering: F64(steering) / 128.0 }, 3 + seconds % 8)
  }

  crossing
}

test "after any rescue, nothing but the pedal moves the car or the ground" (
  lake: Lake,
  turns: [(u8, i8); 3],
  steering: [i8; 5],
) {
  var crossing = after_a_wild_drive(lake, turns)
  if not crossing.can_call_tractor() { return }
  _ = be_rescued(edit crossing)
  set_down = crossing
  for position in steering {
    hold(edit crossing, Controls { steering: F64(position) / 128.0 }, 1)
  }

  expect crossing.car.pose == set_down.car.pose and is_firm_all_round(crossing)
  expect crossing.ground == set_down.ground
  expect crossing.seconds() == set_down.seconds() + 5
}

// Shallow silt from shore to shore, which a car can wander far in. The only firm ground is the ramp
// and a raft at the start, and obstacles are strewn about.
fn littered_bed(start: Point, seed: u64) -> Terrain {
  var rng = random.new(seed), obstacles = List<Obstacle>()
  for _ in 0..12 {
    for kind in ObstacleKind.all {
      at = start + point(rng.float() - 0.5, rng.float() - 0.5) * 36.0
      if (at - start).length() > 3.5 { obstacles.push(Obstacle { kind, at }) }
    }
  }

  pose = Pose { at: start, heading: rng.float() * 7.0 }
  Terrain {
    seed: 3,
    start: pose,
    mires: [Mire { from: point(0.0, 24.0), to: point(88.0, 24.0), radius: 40.0, wetness: 45 }],
    planks: [Slab { pose, length: 4.0, width: 3.0 }],
    obstacles,
  }
}

// The starts are in the open, in a bay of the bank, and beside the ramp.
test "a haul keeps out of everything, without a jump, and is straight if it can be" (seed: u64) {
  set_time_limit(120s)
  start = [point(43.0, 24.0), point(34.0, 7.0), point(77.0, 18.5)][Int(seed % 3)]
  var crossing = Crossing(littered_bed(start, seed)), rng = random.new(seed), driven_depth = 0.0
  for _ in 0..4 + rng.below(12) {
    pedal = if rng.below(4) == 0 { -0.4 } else { 0.45 }
    controls = Controls { pedal, steering: rng.float() * 2.0 - 1.0 }
    for _ in 0..180 {
      crossing.advance(controls)
      driven_depth = max(driven_depth, depth_in_anything(crossing.car.pose, crossing.terrain))
    }
  }

  if not crossing.can_call_tractor() { return }
  (from, to) = (crossing.car.pose, crossing.refuge.pose)
  poses = be_rescued(edit crossing)
  expect crossing.car.pose == to and poses.size < 9 * ticks_per_second

  // A car that was driven through a tight spot went a hair deeper between two ticks than at either.
  for i in 1..poses.size {
    expect depth_in_anything(poses[i], crossing.terrain) <= max(0.01, driven_depth + 0.001)
    for wheel in Wheel.all {
      expect (poses[i].place_of(wheel) - poses[i - 1].place_of(wheel)).length() < 0.3
    }
  }

  straight = List.filled_by(1001, i => from.mix(to, F64(i) / 1000.0))
  if straight.all(pose => depth_in_anything(pose, crossing.terrain) == 0.0) {
    expect poses.all(pose => (to.at - from.at).cross(pose.at - from.at).abs() < 1e-9)
  }
}

// This player floors it until the car is bogged, and from then on taps the keys six times a second,
// with a heavier foot than is wise.
test "every lake can be crossed on the keys, after a bad start" (lake: Lake) {
  var crossing = floored(lake, 15), driver = Driver { habit: :rock }
  while crossing.stage != :out and crossing.seconds() < 200 {
    wanted = driver.drive(crossing.car, crossing.ground, waypoint(lake, crossing.car))
    is_tapped = crossing.car.controls.pedal / wanted.pedal < 1.2
    for _ in 0..10 {
      key = if is_tapped { wanted.pedal.sign() } else { 0.0 }
      crossing.advance(handling.eased(crossing.car.controls, :keys(key), :lever(wanted.steering)))
      _ = driver.drive(crossing.car, crossing.ground, waypoint(lake, crossing.car))
    }
  }

  expect crossing.stage == :out
}
