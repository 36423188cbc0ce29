// One attempt at one lake, from the first touch of the pedal to the boat ramp.
import ./bumps
import ./car { Car, Controls, tick, ticks_per_second }
import ./chassis { Pose, Wheel }
import ./flood { Flood }
import ./grid { Point, Spot }
import ./ground { Ground }
import ./ruts
import ./terrain { Slab, Terrain, lay_plank, only_boards, ramp }
import ./tow { Tow }
import ./trail { Trail }
import ./wood { Timber, lies_on }

// What a rescue adds to the clock.
pub const rescue_seconds = 20

// Where the middle of the car is when it has just got all four wheels on the ramp.
pub const finish = ramp.pose.offset(1.2 - ramp.length / 2.0, 0.0)

// A car is `parked` from when the tractor lets go until the pedal is touched.
pub type Stage = waiting | driving | towed(Tow) | parked | out

pub type Crossing {
  pub readonly terrain: Terrain,
  pub readonly ground: Ground,
  pub readonly car: Car,
  pub readonly stage: Stage = :waiting,
  // The last place where all four wheels stood firm.
  pub readonly refuge: Pose,
  // Where the car was each time that the tractor was called.
  pub readonly rescues: List<Point> = [],
  // The planks that are lying about and the tractor's boards, in the order that they were laid.
  pub readonly wood: List<Timber>,
  trail: Trail,
  ticks: Int = 0,
}
  // The refuge only ever moves to where the car is, and only if all four wheels are firm there.
  claim every method {
    identical(@refuge, old @refuge)
      or (identical(@refuge, @car.pose) and stands_firm(@refuge, @ground))
  }
  // While the car is driven, no such place is missed.
  claim if @stage is :driving and stands_firm(@car.pose, @ground) { identical(@refuge, @car.pose) }
  // The trail leads from there to the car, ready for the tractor to follow back.
  claim if @stage is :waiting | :driving | :parked { @trail.joins(@refuge, @car.pose) }
  claim if @stage is :towed(_) { @trail.joins(@refuge, @refuge) }
  // The tractor is only ever headed for the refuge.
  claim if @stage is :towed(tow) { identical(tow.to, @refuge) }
  // From the moment that the car is set down, it's there, with all four wheels on firm ground.
  claim if @stage is :towed(tow) and tow.has_delivered() {
    identical(@car.pose, @refuge) and stands_firm(@car.pose, @ground)
  }
  // A rescue only ends with the car parked at the refuge.
  claim every method {
    old @stage is not :towed(_)
      or @stage is :towed(_)
      or (@stage is :parked and identical(@car.pose, old @refuge))
  }
  // A parked car is at rest there with all four wheels firm, and neither it nor the ground moves.
  claim if @stage is :parked {
    identical(@car.pose, @refuge) and @car.is_at_rest() and stands_firm(@car.pose, @ground)
  }
  claim every method {
    if old @stage is :parked and @stage is :parked {
      identical(@car.pose, old @car.pose) and identical(@ground, old @ground)
    }
  }
  // A rescue does end. It never lasts nine seconds, nothing sets it back, and `advance` moves it
  // on.
  claim if @stage is :towed(tow) { 0 <= tow.ticks < 9 * ticks_per_second }
  claim every method {
    if old @stage is :towed(was) and @stage is :towed(now) { now.ticks >= was.ticks }
  }
  // The lake bed keeps the whole struggle. Only boards and the car's own marks ever change it.
  claim every method {
    only_boards(old @ground, @ground) or identical(@ground, marked(old @ground, @car))
  }
  // The wheels find wood just where wood lies.
  claim lies_on(@wood, @ground)
  // Nothing lets water back in, not even a rescue.
  claim every method { @car.flood.litres() <= old @car.flood.litres() }

pub fn Crossing.new(take terrain: Terrain) -> Crossing {
  claim result.stage is :waiting and result.seconds() == 0
  claim identical(result.refuge, result.car.pose)

  (start, ground) = (terrain.start, terrain.untouched_ground())
  Crossing {
    wood: List.filled_by(terrain.planks.size, i => Timber(terrain.planks[i], i, ground)),
    ground,
    car: Car { pose: start },
    refuge: start,
    trail: Trail(start),
    terrain,
  }
}

// The ground with one more tick of the car's marks on it.
spec fn marked(ground: Ground, car: Car) -> Ground {
  var after = ground
  ruts.mark(edit after, car)
  after
}

fn stands_firm(pose: Pose, ground: Ground) -> Bool {
  claim result == every wheel: Wheel { ground.soil_at(Spot.under(pose.place_of(wheel))).is_firm() }

  Wheel.all.all(wheel => ground.soil_at(Spot.under(pose.place_of(wheel))).is_firm())
}

pub fn Crossing.seconds(self) -> Int { @ticks / ticks_per_second + @rescues.size * rescue_seconds }

pub fn Crossing.metres_left(self) -> F64 {
  if @stage is :out { return 0.0 }
  (finish - @car.pose.at).length()
}

// Lets one tick pass. Nothing starts, not even the clock, until the pedal is touched.
pub fn Crossing.advance(edit self, controls: Controls) {
  claim if old @stage is :towed(_) { identical(@refuge, old @refuge) }
  claim if old @stage is :towed(was) and @stage is :towed(now) { now.ticks == was.ticks + 1 }
  claim if stands_firm(old @refuge, old @ground) { lay_plank never called }
  claim terminates

  // Only the pedal ends a rescued car's wait. Meanwhile the steering turns, and the water drains.
  claim if old @stage is :parked { (@stage is :parked) == (controls.pedal == 0.0) }
  spec is_left_parked = old @stage is :parked and controls.pedal == 0.0
  claim if is_left_parked {
    identical(@car.controls, controls) and Flood.drain.calls.size == 1
  }

  // Whether it's driven, hauled or coasting up the ramp, the car marks the mud wherever it goes.
  spec is_driven =
    old @stage is :driving or (old @stage is :waiting | :parked and controls.pedal != 0.0)
  claim if is_driven or old @stage is :out { identical(@ground, marked(old @ground, @car)) }
  claim if @stage is :towed(tow) and tow.is_hauling() {
    identical(@car.pose, tow.car_pose()) and identical(@ground, marked(old @ground, @car))
  }

  // A driven car rolls once, from where it was, over this lake bed as the last tick left it.
  claim if is_driven { Car.roll.calls.size == 1 }
  claim before Car.roll(car, _, ground) {
    identical(car, old @car) and identical(ground, old @ground)
  }

  // The clock only runs while it's driven or parked.
  claim @ticks == old @ticks + (if is_driven or is_left_parked { 1 } else { 0 })
  claim identical(@rescues, old @rescues)

  match @stage {
    :waiting if controls.pedal == 0.0 => @car.controls = controls
    :parked if controls.pedal == 0.0 => {
      @car.idle(controls)
      @ticks += 1
    }
    :waiting | :parked | :driving => @drive(controls)
    :towed(tow) => @haul(Tow { ..tow, ticks: tow.ticks + 1 })
    :out => move(edit @car, edit @ground, @terrain, Controls {})
  }
}

fn Crossing.drive(edit self, controls: Controls) {
  proved require @stage is :waiting | :parked | :driving

  move(edit @car, edit @ground, @terrain, controls)
  @ticks += 1
  if stands_firm(@car.pose, @ground) {
    (@refuge, @trail) = (@car.pose, Trail(@car.pose))
  } else {
    @trail.extend(@car.pose, @terrain)
  }

  @stage = if is_on_ramp(@car) { :out } else { :driving }
}

fn move(edit car: Car, edit ground: Ground, terrain: Terrain, controls: Controls) {
  car.roll(controls, ground)
  bumps.keep_clear(edit car, terrain)
  ruts.mark(edit ground, car)
}

fn is_on_ramp(car: Car) -> Bool {
  Wheel.all.all(wheel => ramp.margin(car.pose.place_of(wheel)) >= 0.0)
}

// A car that stands firm is already where the tractor would take it.
pub fn Crossing.can_call_tractor(self) -> Bool {
  claim result
    == (@stage is :driving and any wheel: Wheel { not @car.contact(wheel, @ground).soil.is_firm() })

  @stage is :driving and not stands_firm(@car.pose, @ground)
}

pub fn Crossing.call_tractor(edit self) {
  claim if old @can_call_tractor() { @stage is :towed(_) } else { identical(self, old self) }
  claim if old @can_call_tractor() { @seconds() == old @seconds() + 20 and @car.is_at_rest() }
  claim identical(@car.pose, old @car.pose)

  if not @can_call_tractor() { return }
  @rescues.push(@car.pose.at)
  @car.park(@car.pose)
  @stage = :towed(Tow { from: @car.pose, bends: @trail.bends_back(@terrain), to: @refuge })
  @trail = Trail(@refuge)
}

// The car's wheels go on marking the mud as it's dragged.
fn Crossing.haul(edit self, tow: Tow) {
  proved require identical(tow.to, @refuge)
  proved require @stage is :towed(was) and tow.ticks == was.ticks + 1

  if tow.has_delivered() {
    @car.park(tow.to)
    boards = shore_up(edit @ground, tow.to)
    @wood.append(boards.map(board => Timber(board, none, @ground)))
  } else if tow.is_hauling() {
    pose = tow.car_pose()
    @car.velocity = (pose.at - @car.pose.at) / tick
    @car.pose = pose
    ruts.mark(edit @ground, @car)
  }

  @stage = if tow.is_over() { :parked } else { :towed(tow) }
}

// The refuge may have been dug up since the car stood there, and a rescue that left it in a hole
// would be no rescue. So a board goes under each wheel whose ground is no longer firm.
fn shore_up(edit ground: Ground, refuge: Pose) -> List<Slab> {
  claim stands_firm(refuge, ground)
  claim only_boards(old ground, ground)
  claim result.is_empty() == stands_firm(refuge, old ground)
  claim if result.is_empty() { identical(ground, old ground) }

  var boards = List<Slab>()
  for done, wheel in Wheel.all {
    invariant every earlier: Wheel {
      Int(earlier) >= done or ground.soil_at(Spot.under(refuge.place_of(earlier))).is_firm()
    }

    at = refuge.place_of(wheel)
    if ground.soil_at(Spot.under(at)).is_firm() { continue }
    board = Slab { pose: Pose { ..refuge, at }, length: 2.0, width: 0.5 }
    lay_plank(edit ground, board)
    boards.push(board)
  }

  boards
}
