import ./car { Controls, ticks_per_second }
import ./crossing { Crossing }
import ./drivers { Driver, Habit, attempt }
import ./grid { point, spots_around }
import ./helpers { be_rescued, boards_in, dry_bed, floored, hold, is_about, is_firm_all_round }
import ./lakes { Lake }
import ./readings { Summary, wheel_reading }
import ./soil { Soil }
import ./terrain { Obstacle, ObstacleKind, ramp }
import ./wood { lift, untouched_ground }

// A car that has just been started on thick crust, at (20, 24) and facing east.
fn started_among(planks: List<Slab>) -> Crossing {
  var crossing = Crossing(Terrain { ..dry_bed(Pose { at: point(20.0, 24.0) }), planks })
  crossing.advance(Controls { pedal: 0.001 })
  crossing
}

fn plank(x: F64, y: F64, length: F64) -> Slab {
  Slab { pose: Pose { at: point(x, y) }, length, width: 0.62 }
}

fn total_load(crossing: Crossing) -> Int {
  Wheel.all.sum(wheel => crossing.car.contact(wheel, crossing.ground).load)
}

// Returns where the plank was lying.
fn fetch(edit crossing: Crossing) -> Slab {
  outlined = crossing.plank_to_pick_up()
  crossing.pick_up()
  expect crossing.pick_ups.last() == outlined
  outlined else panic("it wasn't outlined")
}

fn expect_no_pick_up(before: Crossing, refusal: Refusal) {
  var after = before
  after.pick_up() catch given {
    expect given == refusal and after == before and before.plank_to_pick_up() is none
    return
  }

  panic("a plank was picked up")
}

test "a car that's bogged in the pond takes the two nearest planks, and then its roof is full" {
  var crossing = floored(:pond, 15)
  (first, second) = (fetch(edit crossing), fetch(edit crossing))
  expect is_about(first.pose.at, 34.2, 15.2) and first.length == 6.0
  expect first.distance_to(crossing.car.pose.at).is_near(6.1, 0.05)
  expect is_about(second.pose.at, 34.9, 13.8)
  expect crossing.seconds() == 19
  expect total_load(crossing) == 1238 and crossing.car.flood.litres() == 318
  for spot in first.spots() + second.spots() {
    expect crossing.ground.soil_at(spot).surface == :silt
  }

  expect_no_pick_up(crossing, :roof_full)
}

test "each stranded plank uncovers that place's own silt or crust" (lake: Lake) {
  terrain = lake.terrain()
  bare = terrain.bare_ground()
  fresh = Crossing(terrain)
  var wood = fresh.wood, ground = fresh.ground
  while not wood.is_empty() { lift(edit wood, wood.size / 2, edit ground) }
  for spot in terrain.planks.flat_map(it => it.spots()) {
    expect ground.soil_at(spot) == bare.soil_at(spot)
  }
}

test "a plank's distance is to its nearest edge, and 8 m is the most" {
  for (near, far) in [
    (plank(20.0, 32.3, 3.0), plank(20.0, 32.32, 3.0)),
    (plank(31.99, 24.0, 8.0), plank(32.01, 24.0, 8.0)),
    // These have a corner 4.8 m east of the car, and about 6.4 m south.
    (plank(26.3, 30.7, 3.0), plank(26.3, 30.72, 3.0)),
  ] {
    expect started_among([near]).plank_to_pick_up() == near
    expect_no_pick_up(started_among([far]), :none_in_reach)
  }

  // The long one's middle is the farther.
  (short, long) = (plank(20.0, 29.0, 2.0), plank(28.0, 24.0, 8.0))
  expect started_among([short, long]).plank_to_pick_up() == long
}

test "a plank with any wheel on it is left, but one between the wheels can be taken" (
  wheel: Wheel,
) {
  (stood_on, between) = (plank(20.0 + wheel.ahead, 24.0 + wheel.right, 1.0), plank(20.0, 24.0, 6.0))
  expect_no_pick_up(started_among([stood_on]), :none_in_reach)
  expect started_among([stood_on, between]).plank_to_pick_up() == between
}

test "a rescued car takes a plank and not a board, and goes on waiting" {
  var crossing = floored(:pond, 15)
  _ = be_rescued(edit crossing)
  (set_down, boards) = (crossing.car.pose, boards_in(crossing))
  taken = fetch(edit crossing)
  expect is_about(taken.pose.at, 19.5, 20.0) and taken.length == 3.2 and crossing.seconds() == 37
  hold(edit crossing, Controls {}, 10)
  expect crossing.car.pose == set_down and is_firm_all_round(crossing) and crossing.stage == :parked
  expect not boards.is_empty() and boards_in(crossing) == boards
}

test "a board is left even when no wheel is on it" {
  ground = untouched_ground(Lake.pond.terrain())
  board = Timber(plank(20.0, 27.0, 2.0), none, ground)
  expect nearest_plank([board], Pose { at: point(20.0, 24.0) }) is none
}

test "nothing is picked up before the start, at speed, from too far, under tow or once out" {
  expect_no_pick_up(floored(:pond, 0), :not_started)
  expect floored(:pond, 2).car.speed().is_near(3.9, 0.05)
  expect_no_pick_up(floored(:pond, 2), :too_fast)
  expect_no_pick_up(floored(:reservoir, 15), :none_in_reach)

  var towed = floored(:pond, 15)
  towed.call_tractor()
  expect_no_pick_up(towed, :under_tow)

  var out = started_among([plank(76.0, 28.0, 4.0)])
  while out.stage != :out { out.advance(Controls { pedal: 0.5 }) }
  hold(edit out, Controls {}, 10)
  expect_no_pick_up(out, :already_out)
}

test "a plank can be picked up at just under half a metre a second, forward or in reverse" {
  var crossing = started_among([plank(20.0, 27.0, 4.0)])
  pedal = each(0.3, -0.3)
  while crossing.car.speed() < 0.5 {
    expect crossing.plank_to_pick_up() is not none
    crossing.advance(Controls { pedal })
  }

  expect_no_pick_up(crossing, :too_fast)
}

// Returns where the plank now lies.
fn lay_one(edit crossing: Crossing) -> Slab {
  outlined = crossing.place_to_lay()
  crossing.lay()
  expect crossing.wood.last()?.slab == outlined
  outlined else panic("it wasn't outlined")
}

fn expect_no_lay(before: Crossing, refusal: Refusal) {
  var after = before
  after.lay() catch given {
    expect given == refusal and after == before and before.place_to_lay() is none
    return
  }

  panic("a plank was laid")
}

fn footings(crossing: Crossing) -> List<Text> {
  Wheel.all.map(wheel => wheel_reading(crossing, wheel).footing)
}

fn ease_on(edit crossing: Crossing) {
  crossing.advance(Controls { pedal: crossing.car.safe_pedal(crossing.ground, false) * 0.9 })
}

fn planked_in_the_pond() -> Crossing {
  var crossing = floored(:pond, 15)
  for _ in 0..2 { crossing.pick_up() }
  for _ in 0..2 { crossing.lay() }
  crossing
}

test "two planks laid under a bogged car make it firm, move no mud, and let it drive off" {
  var crossing = planked_in_the_pond()
  summary = Summary(crossing)
  expect crossing.seconds() == 23 and total_load(crossing) == 1198
  expect footings(crossing) == ["Plank", "Plank", "Plank", "Plank"]
  expect (summary.litres_dug, summary.litres_piled, summary.planks_laid) == (796, 796, 2)
  expect not crossing.can_call_tractor() and crossing.refuge.pose == crossing.car.pose
  expect_no_lay(crossing, :roof_empty)
  expect_no_pick_up(crossing, :none_in_reach)
  for timber in crossing.wood {
    expect timber.slab.spots().all(spot => crossing.ground.mud_on_top(spot) == 0)
  }

  bogged_at = crossing.car.pose.at
  for _ in 0..3 * ticks_per_second { ease_on(edit crossing) }
  expect (crossing.car.pose.at - bogged_at).length() > 5.0
}

test "lifted planks leave the holes that they bridged, and the tractor boards their place" {
  bogged = floored(:pond, 15)
  var crossing = planked_in_the_pond(), last_firm = crossing.car.pose
  while (crossing.car.pose.at - bogged.car.pose.at).length() < 5.6 or crossing.car.speed() > 0.1 {
    if is_firm_all_round(crossing) { ease_on(edit crossing) } else { crossing.advance(Controls {}) }
    if is_firm_all_round(crossing) { last_firm = crossing.car.pose }
    if crossing.car.speed() < 0.1 and not is_firm_all_round(crossing) { ease_on(edit crossing) }
    expect crossing.seconds() < 60
  }

  covered = crossing.ground
  for _ in 0..2 { crossing.pick_up() }
  for wheel in [Wheel.rear_left, :rear_right] {
    hole = Spot.under(bogged.car.pose.place_of(wheel))
    expect crossing.ground.soil_at(hole) == bogged.ground.soil_at(hole)
    expect crossing.ground.mud_at(hole) == bogged.ground.mud_at(hole) + covered.mud_on_top(hole)
    expect crossing.ground.height_of(hole) < -0.25
  }

  _ = be_rescued(edit crossing)
  expect crossing.car.pose == last_firm and is_firm_all_round(crossing)
  expect not boards_in(crossing).is_empty() and crossing.car.roof.size == 2
}

test "one plank goes under the wheel with less grip, and doesn't move the refuge" {
  var crossing = floored(:valley, 15)
  first = fetch(edit crossing)
  expect is_about(first.pose.at, 21.4, 27.4) and first.length == 5.5
  crossing.lay()
  expect footings(crossing) == ["Plank", "Silt", "Plank", "Silt"]
  expect is_about(fetch(edit crossing).pose.at, 20.6, 28.6) and crossing.seconds() == 21
  _ = be_rescued(edit crossing)
  expect is_about(crossing.car.pose.at, 13.5, 22.9)
}

// A car that has just been started, and has picked up a 6 m plank from behind it. Its rear axle
// then bears 715 kg, with the odd one on the left, so on level crust the right wheel has less grip.
fn carrying_one(terrain: Terrain) -> Crossing {
  behind = Pose { ..terrain.start, at: terrain.start.offset(-5.0, 0.0) }
  planks = terrain.planks + [Slab { pose: behind, length: 6.0, width: 0.62 }]
  var crossing = Crossing(Terrain { ..terrain, planks })
  crossing.advance(Controls { pedal: 0.001 })
  crossing.pick_up()
  crossing
}

test "the last plank picked up goes on the left in a tie, and the other on the right" {
  var crossing = started_among([plank(20.0, 27.0, 6.0), plank(20.0, 29.0, 3.0)])
  for _ in 0..2 { crossing.pick_up() }

  // With two planks aboard, the rear axle's load is even.
  (left, right) = (lay_one(edit crossing), lay_one(edit crossing))
  expect (left.pose.at - point(19.8, 23.3)).length() < 1e-3 and left.length == 3.0
  expect (right.pose.at - point(21.3, 24.7)).length() < 1e-3 and right.length == 6.0
}

test "the rear wheel that's in need is the one with less grip, unless it's on wood" {
  (silt, crust, wood) = (Soil { surface: :silt }, Soil { surface: :crust }, Soil { surface: :wood })
  (left, right, wheel) = each<(Soil, Soil, Wheel?)>(
    (silt, crust, some(Wheel.rear_left)),
    (crust, silt, some(Wheel.rear_right)),
    (silt, silt, some(Wheel.rear_left)),
    (wood, Soil { surface: :stone }, some(Wheel.rear_right)),
    (wood, wood, none),
  )

  ground = Ground(spot => if spot.centre().y < 24.0 { left } else { right })
  expect wheel_in_need(Car { pose: Pose { at: point(20.0, 24.0) } }, ground) == wheel
}

test "a plank runs forward from half a metre behind the wheel, whichever way the car faces" {
  start = Pose { at: point(40.0, 24.0), heading: each(0.0, 1.0, 3.0, -2.0) }
  wheel = each(Wheel.rear_left, :rear_right)
  at = start.place_of(wheel)
  under_other = Slab {
    pose: Pose { at: start.offset(-1.2, -wheel.right) },
    length: 1.0,
    width: 1.0,
  }

  var crossing = carrying_one(Terrain { ..dry_bed(start), planks: [under_other] })
  laid = lay_one(edit crossing)
  expect (laid.pose.offset(-2.5, 0.0) - at).length() < 1e-3
  expect laid.pose.heading == crossing.car.pose.heading and laid.width == 0.62
}

test "nothing is laid with both rear wheels on wood, at speed, under tow or once out" {
  raft = Slab { pose: Pose { at: point(18.8, 24.0) }, length: 1.0, width: 3.0 }
  var rafted = started_among([raft, plank(20.0, 28.0, 4.0)])
  rafted.pick_up()
  expect_no_lay(rafted, :on_wood)
  expect_no_lay(floored(:pond, 0), :not_started)

  var towed = floored(:pond, 15)
  towed.pick_up()
  towed.call_tractor()
  expect_no_lay(towed, :under_tow)

  var crossing = carrying_one(dry_bed(Pose { at: point(60.0, 24.0) }))
  hold(edit crossing, Controls { pedal: 0.5 }, 1)
  expect_no_lay(crossing, :too_fast)
  while crossing.stage != :out { crossing.advance(Controls { pedal: 0.5 }) }
  hold(edit crossing, Controls {}, 10)
  expect_no_lay(crossing, :already_out)
}

test "laying a plank doesn't end a rescued car's wait" {
  var crossing = floored(:valley, 15)
  crossing.pick_up()
  _ = be_rescued(edit crossing)
  set_down = crossing.car.pose
  crossing.lay()
  hold(edit crossing, Controls {}, 5)
  expect crossing.stage == :parked and crossing.car.pose == set_down and crossing.seconds() == 44
}

// The plank would reach from 18.3 m east to 24.3, and from 24.39 m south to 25.01.
test "a plank may come within a centimetre of an obstacle, but not touch it" (kind: ObstacleKind) {
  (edge, way) = each((point(24.3, 24.7), point(1.0, 0.0)), (point(23.5, 25.01), point(0.0, 1.0)))
  gap = each(-0.01, 0.01)
  obstacles: List<Obstacle> = [Obstacle { kind, at: edge + way * (kind.radius + gap) }]
  crossing = carrying_one(Terrain { ..dry_bed(Pose { at: point(20.0, 24.0) }), obstacles })
  if gap < 0.0 {
    expect_no_lay(crossing, :obstacle)
  } else {
    expect crossing.place_to_lay() is not none
  }
}

test "nor may it touch the ramp, even where only the ramp's corner reaches it" {
  // The ramp begins 77 m east, and its north side is 21.5 m south.
  corner = Pose { at: point(77.0, 21.5), heading: -0.5 }
  for (clear, touching) in [
    (Pose { at: point(72.69, 24.0) }, Pose { at: point(72.71, 24.0) }),
    (
      Pose { ..corner, at: corner.offset(-2.0, -1.02) },
      Pose { ..corner, at: corner.offset(-2.0, -1.0) },
    ),
  ] {
    expect carrying_one(dry_bed(clear)).place_to_lay() is not none
    expect_no_lay(carrying_one(dry_bed(touching)), :ramp)
  }
}

test "nor may it touch the bank" {
  terrain = dry_bed(Pose { at: point(43.0, 24.0), heading: each(1.0, 2.0, 3.2, 4.5, 5.5) })
  var start = terrain.start
  while terrain.shore_gap(start.offset(4.3, 0.39)) > 0.0
      and terrain.shore_gap(start.offset(4.3, 1.01)) > 0.0 {
    start.at = start.offset(0.02, 0.0)
  }

  expect_no_lay(carrying_one(Terrain { ..terrain, start }), :bank)
  start.at = start.offset(-0.04, 0.0)
  expect carrying_one(Terrain { ..terrain, start }).place_to_lay() is not none
}

// This driver stays in the green, and moves both planks up once the car has been stalled for so
// many ticks.
fn cross_the_pit_on_planks(patience: Int) -> Crossing {
  var crossing = Crossing(Lake.clay_pit.terrain()), driver = Driver { habit: Habit.feather }
  var stalled_ticks = 0
  while crossing.stage != :out and crossing.seconds() < 300 {
    crossing.advance(driver.drive(crossing.car, crossing.ground, ramp.pose.at))
    is_stalled = crossing.car.speed() < 0.3 and crossing.can_call_tractor()
    stalled_ticks = if is_stalled { stalled_ticks + 1 } else { 0 }
    if stalled_ticks > patience {
      for _ in 0..2 { crossing.pick_up() }
      for _ in 0..2 { crossing.lay() }
    }
  }

  crossing
}

// The driver who rocks takes 70 ticks to notice a stall.
test "moving two planks up is a quicker way across the clay pit than rocking" {
  (planked, rocked) = (cross_the_pit_on_planks(each(10, 70, 180)), attempt(:clay_pit, :rock))
  expect planked.stage == :out and planked.rescues.is_empty() and rocked.stage == :out
  expect planked.seconds() + 15 < rocked.seconds()

  // Each pair of pick-ups is a stride farther on, and the last is in reach of where the planks lie.
  easts = planked.pick_ups.map(plank => plank.pose.at.x) + [planked.wood[1].slab.pose.at.x]
  expect planked.planks_laid == planked.pick_ups.size >= 8
  for i in 2..easts.size { expect 6.0 < easts[i] - easts[i - 2] < 16.0 }
}

type Move = pick_up | lay | tractor | drive(pedal: i8, steering: i8)

// What a bystander would note down: the soil and the mud of each spot, just before wood covered it.
type Notes = Map<Spot, (Soil, Int)>

fn check_move(before: Crossing, after: Crossing, edit notes: Notes) {
  numbers = after.wood.filter_map(timber => timber.number) + after.car.roof
  expect numbers.sorted() == List.filled_by(after.terrain.planks.size, i => i)
  expect total_load(after) == 880 + after.car.flood.litres() + 20 * after.car.roof.size
  for spot in spots_around(after.car.pose.at, 14.0) {
    is_wood = after.wood.any(timber => timber.slab.margin(spot.centre()) >= 0.0)
    expect after.ground.has_wood_at(spot) == is_wood
    expect after.ground.mud_at(spot) == before.ground.mud_at(spot)
    if is_wood and not before.ground.has_wood_at(spot) {
      notes[spot] = (before.ground.soil_at(spot), before.ground.mud_at(spot))
    } else if not is_wood and notes.swap_remove(spot) is some((soil, mud)) {
      expect after.ground.soil_at(spot) == soil and after.ground.mud_at(spot) >= mud
    }
  }
}

test "however planks are moved, none is lost, wood is where it lies, and the ground is kept" (
  moves: [Move; 14],
) {
  set_time_limit(120s)
  var crossing = floored(:valley, 12), notes = Notes(), last_firm = crossing.refuge.pose
  for move in moves {
    before = crossing
    match move {
      :pick_up => crossing.pick_up() catch _ { expect crossing == before }
      :lay => crossing.lay() catch _ { expect crossing == before }
      :tractor => _ = be_rescued(edit crossing)
      :drive(pedal, steering) => {
        controls = Controls { pedal: 0.4 + F64(pedal) / 220.0, steering: F64(steering) / 128.0 }
        for tick in 0..150 {
          crossing.advance(if tick < 90 { controls } else { Controls {} })
          if is_firm_all_round(crossing) { last_firm = crossing.car.pose }
        }
      }
    }

    if is_firm_all_round(crossing) { last_firm = crossing.car.pose }
    expect crossing.refuge.pose == last_firm
    if crossing.seconds() == before.seconds() + 2 and move is :pick_up | :lay {
      check_move(before, crossing, edit notes)
    }
  }
}
