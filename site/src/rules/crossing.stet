// One attempt at one lake, from the first touch of the pedal to the boat ramp.
import ./bumps
import ./car { Car, Controls, tick, ticks_per_second }
import ./chassis { Pose, Wheel, planks_on_a_roof }
import ./flood { Flood }
import ./grid { Point, Spot }
import ./ground { Ground, is_same_bed }
import ./planks { Refusal, can_be_taken, nearest_plank, place_for }
import ./refuge { Refuge, stands_firm }
import ./ruts
import ./terrain { Slab, Terrain, ramp }
import ./tow { Departure, Tow }
import ./wood { Timber, cover_ground, lies_on, lift, only_gains_wood, put_down, untouched_ground }

// What a rescue adds to the clock, and what picking up a plank or laying one does.
pub const rescue_seconds = 20
pub const plank_seconds = 2

// Planks can only be moved below this many metres a second.
const crawl = 0.5

// Where the middle of the car is when it has just got all four wheels on the ramp.
pub const finish = ramp.pose.offset(1.2 - ramp.length / 2.0, 0.0)

// A car is `parked` from when the tractor lets go until the pedal is touched.
pub type Stage = waiting | driving | towed(Tow) | parked | out

pub type Crossing {
  pub readonly terrain: Terrain,
  pub readonly ground: Ground,
  pub readonly car: Car,
  pub readonly stage: Stage = :waiting,
  pub readonly refuge: Refuge,
  // Where the car was each time that the tractor was called, and not called off.
  pub readonly rescues: List<Point> = [],
  // The planks that are lying about and the tractor's boards, in the order that they were laid.
  pub readonly wood: List<Timber>,
  // Where the plank was lying each time that one was picked up.
  pub readonly pick_ups: List<Slab> = [],
  pub readonly planks_laid: Int = 0,
  departure: Departure? = none,
  ticks: Int = 0,
}
  // The refuge only ever moves to where the car is, and only if all four wheels are firm there.
  claim every method {
    identical(@refuge.pose, old @refuge.pose)
      or (identical(@refuge.pose, @car.pose) and stands_firm(@refuge.pose, @ground))
  }
  // While the car is driven, no such place is missed.
  claim if @stage is :driving and stands_firm(@car.pose, @ground) {
    identical(@refuge.pose, @car.pose)
  }
  // The trail leads from there to the car, ready for the tractor to follow back. It's kept until
  // the tractor hooks on, in case that's called off and called again.
  claim if @stage is :waiting | :driving | :parked { @refuge.leads_to(@car.pose) }
  claim if @stage is :towed(tow) {
    @refuge.leads_to(if tow.is_coming() { @car.pose } else { @refuge.pose })
  }
  // The tractor is only ever headed for the refuge.
  claim if @stage is :towed(tow) { identical(tow.to, @refuge.pose) }
  // From the moment that the car is set down, it's there, with all four wheels on firm ground.
  claim if @stage is :towed(tow) and tow.has_delivered() {
    identical(@car.pose, @refuge.pose) and stands_firm(@car.pose, @ground)
  }
  // A rescue only ends with the car parked at the refuge, unless it's called off in time.
  claim every method {
    old @stage is not :towed(_)
      or @stage is :towed(_)
      or (@stage is :parked and identical(@car.pose, old @refuge.pose))
      or (old @can_call_off() and @stage is :driving)
  }
  // Until the tractor hooks on, the car is at rest where it was called, and nothing is moved. So a
  // call that's taken back has done nothing but stop the car.
  claim if @stage is :towed(tow) and tow.is_coming() {
    identical(@car.pose, tow.from) and @car.is_at_rest() and not stands_firm(@car.pose, @ground)
  }
  claim every method {
    if old @can_call_off() and (@can_call_off() or @stage is :driving) {
      identical(@car, old @car) and identical(@ground, old @ground) and identical(@wood, old @wood)
    }
  }
  // Each call is counted as the tractor sets out. Only calling that same tractor off uncounts it,
  // so no call is refunded twice, and earlier rescues stand.
  claim if @stage is :towed(tow) { identical(@rescues.last(), some(tow.from.at)) }
  claim every method {
    if old @stage is not :towed(_) and @stage is :towed(_) {
      identical(@rescues, old @rescues + [@car.pose.at])
    } else if old @stage is :towed(tow) and @stage is :driving {
      identical(@rescues + [tow.from.at], old @rescues)
    } else {
      identical(@rescues, old @rescues)
    }
  }
  // No command adds to the time played, or takes from it.
  claim every method except [advance, drive] { @ticks == old @ticks }
  // Nobody is hauled for free: a refund only comes with the car where it was at the call.
  claim every method {
    if @rescues.size < old @rescues.size { identical(old @rescues.last(), some(@car.pose.at)) }
  }
  // A parked car is at rest there with all four wheels firm. Only moving a plank changes the
  // ground.
  claim if @stage is :parked {
    identical(@car.pose, @refuge.pose) and @car.is_at_rest() and stands_firm(@car.pose, @ground)
  }
  claim every method except [pick_up, lay] {
    if old @stage is :parked and @stage is :parked {
      identical(@car.pose, old @car.pose) and identical(@ground, old @ground)
    }
  }
  // A rescue does end. It never lasts nine seconds, nothing sets it back, and `advance` moves it
  // on.
  claim if @stage is :towed(tow) { 0 <= tow.ticks < 9 * ticks_per_second }
  claim every method {
    if old @stage is :towed(was) and @stage is :towed(now) { now.ticks >= was.ticks }
  }
  // The lake bed keeps the whole struggle. Wood comes and goes, and only the car's own marks ever
  // change what's under it. Only picking up a plank takes wood away.
  claim every method {
    is_same_bed(old @ground, @ground) or identical(@ground, marked(old @ground, @car))
  }
  claim every method except [pick_up] {
    only_gains_wood(old @ground, @ground) or identical(@ground, marked(old @ground, @car))
  }
  // No plank is lost or copied. Each is on the roof or in one place, and keeps its size.
  claim every method { identical(@terrain, old @terrain) }
  claim every number: Int {
    @wood.count(timber => timber.number == number) + @car.roof.count(carried => carried == number)
      == (if 0 <= number < @terrain.planks.size { 1 } else { 0 })
  }
  claim every timber in @wood { is_whole(timber, @terrain) }
  // The wheels find wood just where wood lies.
  claim lies_on(@wood, @ground)
  // Nothing lets water back in, not even a rescue.
  claim every method { @car.flood.litres() <= old @car.flood.litres() }

pub fn Crossing.new(take terrain: Terrain) -> Crossing {
  claim result.stage is :waiting and result.seconds() == 0
  claim identical(result.refuge.pose, result.car.pose)

  (start, ground) = (terrain.start, untouched_ground(terrain))
  Crossing {
    wood: List.filled_by(terrain.planks.size, i => Timber(terrain.planks[i], i, ground)),
    ground,
    car: Car { pose: start },
    refuge: Refuge(start),
    terrain,
  }
}

// The ground with one more tick of the car's marks on it.
spec fn marked(ground: Ground, car: Car) -> Ground {
  var after = ground
  ruts.mark(edit after, car)
  after
}

spec fn is_whole(timber: Timber, terrain: Terrain) -> Bool {
  number = timber.number else return true
  plank = terrain.planks.get(number) else return false
  identical(timber.slab.length, plank.length) and identical(timber.slab.width, plank.width)
}

// The rescues and the pick-ups are counted from the same lists that the picture draws its flags and
// prints from, so the two can't disagree.
pub fn Crossing.seconds(self) -> Int {
  claim result == @ticks / 60 + 2 * (@pick_ups.size + @planks_laid) + 20 * @rescues.size

  planks_moved = @pick_ups.size + @planks_laid
  @ticks / ticks_per_second + @rescues.size * rescue_seconds + planks_moved * plank_seconds
}

pub fn Crossing.metres_left(self) -> F64 {
  if @stage is :out { return 0.0 }
  (finish - @car.pose.at).length()
}

// Lets one tick pass. Nothing starts, not even the clock, until the pedal is touched.
pub fn Crossing.advance(edit self, controls: Controls) {
  claim if old @stage is :towed(_) { identical(@refuge.pose, old @refuge.pose) }
  claim if old @stage is :towed(was) and @stage is :towed(now) { now.ticks == was.ticks + 1 }
  claim if stands_firm(old @refuge.pose, old @ground) { cover_ground never called }
  claim terminates

  // Only the pedal ends a rescued car's wait. Meanwhile the steering turns, and the water drains.
  claim if old @stage is :parked { (@stage is :parked) == (controls.pedal == 0.0) }
  spec is_left_parked = old @stage is :parked and controls.pedal == 0.0
  claim if is_left_parked {
    identical(@car.controls, controls) and Flood.drain.calls.size == 1
  }

  // Whether it's driven, hauled or coasting up the ramp, the car marks the mud wherever it goes.
  spec is_driven =
    old @stage is :driving or (old @stage is :waiting | :parked and controls.pedal != 0.0)
  claim if is_driven or old @stage is :out { identical(@ground, marked(old @ground, @car)) }
  claim if @stage is :towed(tow) and tow.is_hauling() {
    identical(@car.pose, tow.car_pose()) and identical(@ground, marked(old @ground, @car))
  }

  // A driven car rolls once, from where it was, over this lake bed as the last tick left it.
  claim if is_driven { Car.roll.calls.size == 1 }
  claim before Car.roll(car, _, ground) {
    identical(car, old @car) and identical(ground, old @ground)
  }

  // The clock only runs while it's driven or parked.
  claim @ticks == old @ticks + (if is_driven or is_left_parked { 1 } else { 0 })
  claim identical(@rescues, old @rescues)
  claim identical(@pick_ups, old @pick_ups) and @planks_laid == old @planks_laid

  // Planks stay aboard, even through a rescue.
  claim identical(@car.roof, old @car.roof)

  if @departure is some(departure) { @departure = departure.after_a_tick() }
  match @stage {
    :waiting if controls.pedal == 0.0 => @car.controls = controls
    :parked if controls.pedal == 0.0 => {
      @car.idle(controls)
      @ticks += 1
    }
    :waiting | :parked | :driving => @drive(controls)
    :towed(tow) => @haul(Tow { ..tow, ticks: tow.ticks + 1 })
    :out => move(edit @car, edit @ground, @terrain, Controls {})
  }
}

fn Crossing.drive(edit self, controls: Controls) {
  proved require @stage is :waiting | :parked | :driving

  move(edit @car, edit @ground, @terrain, controls)
  @ticks += 1
  @refuge.follow(@car.pose, @ground, @terrain)
  @stage = if is_on_ramp(@car) { :out } else { :driving }
}

fn move(edit car: Car, edit ground: Ground, terrain: Terrain, controls: Controls) {
  car.roll(controls, ground)
  bumps.keep_clear(edit car, terrain)
  ruts.mark(edit ground, car)
}

fn is_on_ramp(car: Car) -> Bool {
  Wheel.all.all(wheel => ramp.margin(car.pose.place_of(wheel)) >= 0.0)
}

// A car that stands firm is already where the tractor would take it.
pub fn Crossing.can_call_tractor(self) -> Bool {
  claim result
    == (@stage is :driving and any wheel: Wheel { not @car.contact(wheel, @ground).soil.is_firm() })

  @stage is :driving and not stands_firm(@car.pose, @ground)
}

pub fn Crossing.call_tractor(edit self) {
  claim if old @can_call_tractor() {
    @stage is :towed(tow) and tow.ticks == 0
  } else {
    identical(self, old self)
  }

  claim if old @can_call_tractor() { @seconds() == old @seconds() + 20 and @car.is_at_rest() }
  claim identical(@car.pose, old @car.pose) and identical(@car.roof, old @car.roof)
  claim identical(@ground, old @ground) and identical(@wood, old @wood)

  if not @can_call_tractor() { return }
  @rescues.push(@car.pose.at)
  @car.park(@car.pose)
  bends = @refuge.bends_back(@terrain)
  tractor_from = @departure.take().map(departure => departure.tractor_pose())
  @stage = :towed(Tow { from: @car.pose, bends, to: @refuge.pose, tractor_from })
}

// Any later, the car would be left short of its refuge, or be hauled there for nothing.
pub fn Crossing.can_call_off(self) -> Bool {
  claim result == (@stage is :towed(tow) and tow.ticks <= 90)

  @stage is :towed(tow) and tow.is_coming()
}

pub fn Crossing.call_off(edit self) {
  claim if old @can_call_off() {
    @seconds() == old @seconds() - 20
  } else {
    identical(self, old self)
  }

  claim if old @can_call_off() {
    @stage is :driving and @car.is_at_rest() and @can_call_tractor()
  }

  // It moves no mud and no plank, and nor does it move the car or the refuge.
  claim identical(self, Crossing {
    ..old self,
    stage: @stage,
    rescues: @rescues,
    departure: @departure,
  })

  if not @can_call_off() { return }
  if @stage is :towed(tow) { @departure = Departure { tow } }
  _ = @rescues.pop()
  @stage = :driving
}

// This is none if the tractor isn't about.
pub fn Crossing.tractor_pose(self) -> Pose? {
  if @stage is :towed(tow) { return tow.tractor_pose() }
  @departure.map(departure => departure.tractor_pose())
}

// The car's wheels go on marking the mud as it's dragged.
fn Crossing.haul(edit self, tow: Tow) {
  proved require identical(tow.to, @refuge.pose)
  proved require @stage is :towed(was)
    and tow.ticks == was.ticks + 1
    and identical(tow.from, was.from)

  if not tow.is_coming() { @refuge = Refuge(@refuge.pose) }
  if tow.has_delivered() {
    @car.park(tow.to)
    shore_up(edit @wood, edit @ground, tow.to)
  } else if tow.is_hauling() {
    pose = tow.car_pose()
    @car.velocity = (pose.at - @car.pose.at) / tick
    @car.pose = pose
    ruts.mark(edit @ground, @car)
  }

  @stage = if tow.is_over() { :parked } else { :towed(tow) }
}

// The refuge may have been dug up since the car stood there, and a rescue that left it in a hole
// would be no rescue. So a board goes under each wheel whose ground is no longer firm.
fn shore_up(edit wood: List<Timber>, edit ground: Ground, refuge: Pose) {
  claim stands_firm(refuge, ground)
  claim only_gains_wood(old ground, ground) and is_same_bed(old ground, ground)
  claim if lies_on(old wood, old ground) { lies_on(wood, ground) }
  claim (wood.size == old wood.size) == stands_firm(refuge, old ground)
  claim if wood.size == old wood.size { identical(ground, old ground) }

  // All that it adds is boards.
  claim every number: Int {
    wood.count(timber => timber.number == number)
      == (old wood).count(timber => timber.number == number)
  }

  claim every i, timber in wood {
    timber.number is none or (i < old wood.size and identical(timber, (old wood)[i]))
  }

  for done, wheel in Wheel.all {
    invariant every earlier: Wheel {
      Int(earlier) >= done or ground.soil_at(Spot.under(refuge.place_of(earlier))).is_firm()
    }

    at = refuge.place_of(wheel)
    if ground.soil_at(Spot.under(at)).is_firm() { continue }
    board = Slab { pose: Pose { ..refuge, at }, length: 2.0, width: 0.5 }
    spec before = ground
    put_down(edit wood, board, none, edit ground)
    proof wood_keeps_firm(before, ground, refuge)
  }
}

// Laying wood never takes the firm ground from under a wheel.
proof fn wood_keeps_firm(before: Ground, after: Ground, pose: Pose) {
  require only_gains_wood(before, after)
  claim every wheel: Wheel { stays_firm(before, after, Spot.under(pose.place_of(wheel))) }
}

spec fn stays_firm(before: Ground, after: Ground, spot: Spot) -> Bool {
  not before.soil_at(spot).is_firm() or after.soil_at(spot).is_firm()
}

spec fn Crossing.is_still_enough(self) -> Bool {
  @stage is :parked or (@stage is :driving and @car.speed() < 0.5)
}

fn Crossing.check_still(self) {
  claim succeeds == @is_still_enough()

  match @stage {
    :parked => {}
    :driving if @car.speed() < crawl => {}
    :driving => fail Refusal.too_fast
    :waiting => fail Refusal.not_started
    :towed(_) => fail Refusal.under_tow
    :out => fail Refusal.already_out
  }
}

// Where in `wood` the plank is that `pick_up` would take.
fn Crossing.choose_plank(self) -> Int {
  @check_still()
  if @car.roof.size == planks_on_a_roof { fail Refusal.roof_full }
  nearest_plank(@wood, @car.pose) else fail Refusal.none_in_reach
}

// This is none if `pick_up` would be refused.
pub fn Crossing.plank_to_pick_up(self) -> Slab? {
  claim (result is not none) == @could_pick_up()

  @wood[@choose_plank() catch _ { return none }].slab
}

spec fn Crossing.could_pick_up(self) -> Bool {
  @is_still_enough()
    and @car.roof.size < 2
    and any timber in @wood { can_be_taken(timber, @car.pose) }
}

pub fn Crossing.pick_up(edit self) {
  claim succeeds == (old self).could_pick_up()
  claim if fails { identical(self, old self) } else { @seconds() == old @seconds() + 2 }
  claim if succeeds {
    nearest_plank(old @wood, @car.pose) is some(i)
      and (old @wood)[i].number is some(number)
      and @car.roof == old @car.roof + [number]
      and identical(@pick_ups, old @pick_ups + [(old @wood)[i].slab])
  }

  // It moves no mud and mends no rut. Nor does it move the car or the refuge, or end a wait.
  claim is_same_bed(old @ground, @ground)
  claim identical(@car, Car { ..old @car, roof: @car.roof })
  claim identical(@refuge.pose, old @refuge.pose) and identical(@stage, old @stage)

  index = @choose_plank()
  @car.roof.push(@wood[index].number else panic("a board is never chosen"))
  @pick_ups.push(@wood[index].slab)
  lift(edit @wood, index, edit @ground)
}

fn Crossing.choose_place(self) -> Slab {
  @check_still()
  number = @car.roof.last() else fail Refusal.roof_empty
  place_for(@terrain.planks[number], @car, @ground, @terrain)
}

// This is none if `lay` would be refused.
pub fn Crossing.place_to_lay(self) -> Slab? {
  @choose_place() catch _ { return none }
}

pub fn Crossing.lay(edit self) {
  claim succeeds == ((old self).place_to_lay() is not none)
  claim if fails { identical(self, old self) } else { @seconds() == old @seconds() + 2 }
  claim if succeeds {
    (old self).is_still_enough() and @planks_laid == old @planks_laid + 1
  }

  // It's the plank that was last picked up, and it goes where it was outlined.
  claim if succeeds {
    @wood.last() is some(laid)
      and laid.number is some(number)
      and old @car.roof == @car.roof + [number]
      and identical(some(laid.slab), (old self).place_to_lay())
  }

  // It moves no mud and mends no rut. Nor does it move the car, or end a wait.
  claim is_same_bed(old @ground, @ground)
  claim identical(@car, Car { ..old @car, roof: @car.roof }) and identical(@stage, old @stage)

  place = @choose_place()
  put_down(edit @wood, place, @car.roof.pop(), edit @ground)
  proof wood_keeps_firm(old @ground, @ground, @car.pose)
  @planks_laid += 1
  _ = @refuge.move_if_firm(@car.pose, @ground)
}
