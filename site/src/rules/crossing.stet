// One attempt at one lake, from the first touch of the pedal to the boat ramp. Each part has the
// code for one job, and ends with the rules about that job that `Crossing` claims.
import ./bumps
import ./car { Car, Controls, tick, ticks_per_second }
import ./chassis { Pose, Wheel, planks_on_a_roof }
import ./flood { Flood }
import ./grid { Point, Spot }
import ./ground { Ground, is_same_bed }
import ./planks { Refusal, can_be_taken, nearest_plank, place_for }
import ./refuge { Refuge, stands_firm }
import ./ruts
import ./terrain { Slab, Terrain, ramp }
import ./tow { Departure, Tow }
import ./wood { Timber, cover_ground, lies_on, lift, only_gains_wood, put_down, untouched_ground }

part crossing/driving, crossing/rescues, crossing/calling_off, crossing/plank_moves

// What a rescue adds to the clock, and what picking up a plank or laying one does.
pub const rescue_seconds = 20
pub const plank_seconds = 2

// A car is `parked` from when the tractor lets go until the pedal is touched.
pub type Stage = waiting | driving | towed(Tow) | parked | out

pub type Crossing {
  pub readonly terrain: Terrain,
  pub readonly ground: Ground,
  pub readonly car: Car,
  pub readonly stage: Stage = :waiting,
  pub readonly refuge: Refuge,
  // Where the car was each time that the tractor was called, and not called off.
  pub readonly rescues: List<Point> = [],
  // The planks that are lying about and the tractor's boards, in the order that they were laid.
  pub readonly wood: List<Timber>,
  // Where the plank was lying each time that one was picked up.
  pub readonly pick_ups: List<Slab> = [],
  pub readonly planks_laid: Int = 0,
  departure: Departure? = none,
  ticks: Int = 0,
}
  // Only playing adds to the time played, and nothing lets water back in or changes the lake.
  claim every method except [advance, drive] { @ticks == old @ticks }
  claim every method { @car.flood.litres() <= old @car.flood.litres() }
  claim every method { identical(@terrain, old @terrain) }
  // The last firm place and the struggle's marks, as crossing/driving.stet spells out.
  claim every method { refuge_only_moves_to_a_firm_car(old self, self) }
  claim refuge_misses_no_firm_place(self)
  claim every method { only_marks_change_the_bed(old self, self) }
  // The tractor returns the car to that place, as crossing/rescues.stet spells out.
  claim trail_is_ready_for_the_tractor(self)
  claim tow_leads_to_the_refuge(self)
  claim tow_is_within_its_time(self)
  claim every method { tow_is_never_set_back(old self, self) }
  claim every method { rescue_ends_at_the_refuge(old self, self) }
  claim parked_car_rests_at_the_refuge(self)
  claim every method except [pick_up, lay] { nothing_moves_while_parked(old self, self) }
  // Calling off refunds a call once and moves nothing, as crossing/calling_off.stet spells out.
  claim car_waits_where_it_was_called(self)
  claim every method { nothing_moves_before_hooking_on(old self, self) }
  claim tow_is_the_last_rescue(self)
  claim every method { only_calls_change_the_rescues(old self, self) }
  claim every method { nobody_is_hauled_for_free(old self, self) }
  // No plank is lost or copied, as crossing/plank_moves.stet spells out.
  claim each_plank_is_in_one_place(self)
  claim every timber in @wood { is_whole(timber, @terrain) }
  claim every method except [pick_up] { no_wood_is_taken_away(old self, self) }
  // The wheels find wood just where wood lies.
  claim lies_on(@wood, @ground)

pub fn Crossing.new(take terrain: Terrain) -> Crossing {
  claim result.stage is :waiting and result.seconds() == 0
  claim identical(result.refuge.pose, result.car.pose)

  (start, ground) = (terrain.start, untouched_ground(terrain))
  Crossing {
    wood: List.filled_by(terrain.planks.size, i => Timber(terrain.planks[i], i, ground)),
    ground,
    car: Car { pose: start },
    refuge: Refuge(start),
    terrain,
  }
}

// The rescues and the pick-ups are counted from the same lists that the picture draws its flags and
// prints from, so the two can't disagree.
pub fn Crossing.seconds(self) -> Int {
  claim result == @ticks / 60 + 2 * (@pick_ups.size + @planks_laid) + 20 * @rescues.size

  planks_moved = @pick_ups.size + @planks_laid
  @ticks / ticks_per_second + @rescues.size * rescue_seconds + planks_moved * plank_seconds
}

// Lets one tick pass. Nothing starts, not even the clock, until the pedal is touched.
pub fn Crossing.advance(edit self, controls: Controls) {
  claim if old @stage is :towed(_) { identical(@refuge.pose, old @refuge.pose) }
  claim if old @stage is :towed(was) and @stage is :towed(now) { now.ticks == was.ticks + 1 }
  claim if stands_firm(old @refuge.pose, old @ground) { cover_ground never called }
  claim terminates

  // Only the pedal ends a rescued car's wait. Meanwhile the steering turns, and the water drains.
  claim if old @stage is :parked { (@stage is :parked) == (controls.pedal == 0.0) }
  spec is_left_parked = old @stage is :parked and controls.pedal == 0.0
  claim if is_left_parked {
    identical(@car.controls, controls) and Flood.drain.calls.size == 1
  }

  // Whether it's driven, hauled or coasting up the ramp, the car marks the mud wherever it goes.
  spec is_driven =
    old @stage is :driving or (old @stage is :waiting | :parked and controls.pedal != 0.0)
  claim if is_driven or old @stage is :out { identical(@ground, marked(old @ground, @car)) }
  claim if @stage is :towed(tow) and tow.is_hauling() {
    identical(@car.pose, tow.car_pose()) and identical(@ground, marked(old @ground, @car))
  }

  // A driven car rolls once, from where it was, over this lake bed as the last tick left it.
  claim if is_driven { Car.roll.calls.size == 1 }
  claim before Car.roll(car, _, ground) {
    identical(car, old @car) and identical(ground, old @ground)
  }

  // The clock only runs while it's driven or parked.
  claim @ticks == old @ticks + (if is_driven or is_left_parked { 1 } else { 0 })
  claim identical(@rescues, old @rescues)
  claim identical(@pick_ups, old @pick_ups) and @planks_laid == old @planks_laid

  // Planks stay aboard, even through a rescue.
  claim identical(@car.roof, old @car.roof)

  if @departure is some(departure) { @departure = departure.after_a_tick() }
  match @stage {
    :waiting if controls.pedal == 0.0 => @car.controls = controls
    :parked if controls.pedal == 0.0 => {
      @car.idle(controls)
      @ticks += 1
    }
    :waiting | :parked | :driving => @drive(controls)
    :towed(tow) => @haul(Tow { ..tow, ticks: tow.ticks + 1 })
    :out => move(edit @car, edit @ground, @terrain, Controls {})
  }
}

// Laying wood never takes the firm ground from under a wheel.
proof fn wood_keeps_firm(before: Ground, after: Ground, pose: Pose) {
  require only_gains_wood(before, after)
  claim every wheel: Wheel { stays_firm(before, after, Spot.under(pose.place_of(wheel))) }
}

spec fn stays_firm(before: Ground, after: Ground, spot: Spot) -> Bool {
  not before.soil_at(spot).is_firm() or after.soil_at(spot).is_firm()
}
