// One attempt at one lake, from the first touch of the pedal to the boat ramp.
import ./bumps
import ./car { Car, Controls, tick, ticks_per_second }
import ./chassis { Pose, Wheel, planks_on_a_roof }
import ./flood { Flood }
import ./grid { Point, Spot }
import ./ground { Ground, is_same_bed }
import ./planks { Refusal, can_be_taken, nearest_plank, place_for }
import ./refuge { Refuge, stands_firm }
import ./ruts
import ./terrain { Slab, Terrain, ramp }
import ./tow { Departure, Tow }
import ./wood { Timber, cover_ground, lies_on, lift, only_gains_wood, put_down, untouched_ground }

part crossing/driving, crossing/rescues, crossing/calling_off, crossing/plank_moves

// What a rescue adds to the clock, and what picking up a plank or laying one does.
pub const rescue_seconds = 20
pub const plank_seconds = 2

// A car is `parked` from when the tractor lets go until the pedal is touched.
pub type Stage = waiting | driving | towed(Tow) | parked | out

pub type Crossing {
  pub readonly terrain: Terrain,
  pub readonly ground: Ground,
  pub readonly car: Car,
  pub readonly stage: Stage = :waiting,
  pub readonly refuge: Refuge,
  // Where the car was each time that the tractor was called, and not called off.
  pub readonly rescues: List<Point> = [],
  // The planks that are lying about and the tractor's boards, in the order that they were laid.
  pub readonly wood: List<Timber>,
  // Where the plank was lying each time that one was picked up.
  pub readonly pick_ups: List<Slab> = [],
  pub readonly planks_laid: Int = 0,
  departure: Departure? = none,
  ticks: Int = 0,
}
  // The refuge only ever moves to where the car is, and only if all four wheels are firm there.
  claim every method {
    identical(@refuge.pose, old @refuge.pose)
      or (identical(@refuge.pose, @car.pose) and stands_firm(@refuge.pose, @ground))
  }
  // While the car is driven, no such place is missed.
  claim if @stage is :driving and stands_firm(@car.pose, @ground) {
    identical(@refuge.pose, @car.pose)
  }
  // The trail leads from there to the car, ready for the tractor to follow back. It's kept until
  // the tractor hooks on, in case that's called off and called again.
  claim if @stage is :waiting | :driving | :parked { @refuge.leads_to(@car.pose) }
  claim if @stage is :towed(tow) {
    @refuge.leads_to(if tow.is_coming() { @car.pose } else { @refuge.pose })
  }
  // The tractor is only ever headed for the refuge.
  claim if @stage is :towed(tow) { identical(tow.to, @refuge.pose) }
  // From the moment that the car is set down, it's there, with all four wheels on firm ground.
  claim if @stage is :towed(tow) and tow.has_delivered() {
    identical(@car.pose, @refuge.pose) and stands_firm(@car.pose, @ground)
  }
  // A rescue only ends with the car parked at the refuge, unless it's called off in time.
  claim every method {
    old @stage is not :towed(_)
      or @stage is :towed(_)
      or (@stage is :parked and identical(@car.pose, old @refuge.pose))
      or (old @can_call_off() and @stage is :driving)
  }
  // Until the tractor hooks on, the car is at rest where it was called, and nothing is moved. So a
  // call that's taken back has done nothing but stop the car.
  claim if @stage is :towed(tow) and tow.is_coming() {
    identical(@car.pose, tow.from) and @car.is_at_rest() and not stands_firm(@car.pose, @ground)
  }
  claim every method {
    if old @can_call_off() and (@can_call_off() or @stage is :driving) {
      identical(@car, old @car) and identical(@ground, old @ground) and identical(@wood, old @wood)
    }
  }
  // Each call is counted as the tractor sets out. Only calling that same tractor off uncounts it,
  // so no call is refunded twice, and earlier rescues stand.
  claim if @stage is :towed(tow) { identical(@rescues.last(), some(tow.from.at)) }
  claim every method {
    if old @stage is not :towed(_) and @stage is :towed(_) {
      identical(@rescues, old @rescues + [@car.pose.at])
    } else if old @stage is :towed(tow) and @stage is :driving {
      identical(@rescues + [tow.from.at], old @rescues)
    } else {
      identical(@rescues, old @rescues)
    }
  }
  // No command adds to the time played, or takes from it.
  claim every method except [advance, drive] { @ticks == old @ticks }
  // Nobody is hauled for free: a refund only comes with the car where it was at the call.
  claim every method {
    if @rescues.size < old @rescues.size { identical(old @rescues.last(), some(@car.pose.at)) }
  }
  // A parked car is at rest there with all four wheels firm. Only moving a plank changes the
  // ground.
  claim if @stage is :parked {
    identical(@car.pose, @refuge.pose) and @car.is_at_rest() and stands_firm(@car.pose, @ground)
  }
  claim every method except [pick_up, lay] {
    if old @stage is :parked and @stage is :parked {
      identical(@car.pose, old @car.pose) and identical(@ground, old @ground)
    }
  }
  // A rescue does end. It never lasts nine seconds, nothing sets it back, and `advance` moves it
  // on.
  claim if @stage is :towed(tow) { 0 <= tow.ticks < 9 * ticks_per_second }
  claim every method {
    if old @stage is :towed(was) and @stage is :towed(now) { now.ticks >= was.ticks }
  }
  // The lake bed keeps the whole struggle. Wood comes and goes, and only the car's own marks ever
  // change what's under it. Only picking up a plank takes wood away.
  claim every method {
    is_same_bed(old @ground, @ground) or identical(@ground, marked(old @ground, @car))
  }
  claim every method except [pick_up] {
    only_gains_wood(old @ground, @ground) or identical(@ground, marked(old @ground, @car))
  }
  // No plank is lost or copied. Each is on the roof or in one place, and keeps its size.
  claim every method { identical(@terrain, old @terrain) }
  claim every number: Int {
    @wood.count(timber => timber.number == number) + @car.roof.count(carried => carried == number)
      == (if 0 <= number < @terrain.planks.size { 1 } else { 0 })
  }
  claim every timber in @wood { is_whole(timber, @terrain) }
  // The wheels find wood just where wood lies.
  claim lies_on(@wood, @ground)
  // Nothing lets water back in, not even a rescue.
  claim every method { @car.flood.litres() <= old @car.flood.litres() }

pub fn Crossing.new(take terrain: Terrain) -> Crossing {
  claim result.stage is :waiting and result.seconds() == 0
  claim identical(result.refuge.pose, result.car.pose)

  (start, ground) = (terrain.start, untouched_ground(terrain))
  Crossing {
    wood: List.filled_by(terrain.planks.size, i => Timber(terrain.planks[i], i, ground)),
    ground,
    car: Car { pose: start },
    refuge: Refuge(start),
    terrain,
  }
}

// The rescues and the pick-ups are counted from the same lists that the picture draws its flags and
// prints from, so the two can't disagree.
pub fn Crossing.seconds(self) -> Int {
  claim result == @ticks / 60 + 2 * (@pick_ups.size + @planks_laid) + 20 * @rescues.size

  planks_moved = @pick_ups.size + @planks_laid
  @ticks / ticks_per_second + @rescues.size * rescue_seconds + planks_moved * plank_seconds
}

// Lets one tick pass. Nothing starts, not even the clock, until the pedal is touched.
pub fn Crossing.advance(edit self, controls: Controls) {
  claim if old @stage is :towed(_) { identical(@refuge.pose, old @refuge.pose) }
  claim if old @stage is :towed(was) and @stage is :towed(now) { now.ticks == was.ticks + 1 }
  claim if stands_firm(old @refuge.pose, old @ground) { cover_ground never called }
  claim terminates

  // Only the pedal ends a rescued car's wait. Meanwhile the steering turns, and the water drains.
  claim if old @stage is :parked { (@stage is :parked) == (controls.pedal == 0.0) }
  spec is_left_parked = old @stage is :parked and controls.pedal == 0.0
  claim if is_left_parked {
    identical(@car.controls, controls) and Flood.drain.calls.size == 1
  }

  // Whether it's driven, hauled or coasting up the ramp, the car marks the mud wherever it goes.
  spec is_driven =
    old @stage is :driving or (old @stage is :waiting | :parked and controls.pedal != 0.0)
  claim if is_driven or old @stage is :out { identical(@ground, marked(old @ground, @car)) }
  claim if @stage is :towed(tow) and tow.is_hauling() {
    identical(@car.pose, tow.car_pose()) and identical(@ground, marked(old @ground, @car))
  }

  // A driven car rolls once, from where it was, over this lake bed as the last tick left it.
  claim if is_driven { Car.roll.calls.size == 1 }
  claim before Car.roll(car, _, ground) {
    identical(car, old @car) and identical(ground, old @ground)
  }

  // The clock only runs while it's driven or parked.
  claim @ticks == old @ticks + (if is_driven or is_left_parked { 1 } else { 0 })
  claim identical(@rescues, old @rescues)
  claim identical(@pick_ups, old @pick_ups) and @planks_laid == old @planks_laid

  // Planks stay aboard, even through a rescue.
  claim identical(@car.roof, old @car.roof)

  if @departure is some(departure) { @departure = departure.after_a_tick() }
  match @stage {
    :waiting if controls.pedal == 0.0 => @car.controls = controls
    :parked if controls.pedal == 0.0 => {
      @car.idle(controls)
      @ticks += 1
    }
    :waiting | :parked | :driving => @drive(controls)
    :towed(tow) => @haul(Tow { ..tow, ticks: tow.ticks + 1 })
    :out => move(edit @car, edit @ground, @terrain, Controls {})
  }
}

// Laying wood never takes the firm ground from under a wheel.
proof fn wood_keeps_firm(before: Ground, after: Ground, pose: Pose) {
  require only_gains_wood(before, after)
  claim every wheel: Wheel { stays_firm(before, after, Spot.under(pose.place_of(wheel))) }
}

spec fn stays_firm(before: Ground, after: Ground, spot: Spot) -> Bool {
  not before.soil_at(spot).is_firm() or after.soil_at(spot).is_firm()
}
