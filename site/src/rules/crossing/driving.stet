// Driving the car across the lake bed, as far as the ramp.
part of crossing

// Where the middle of the car is when it has just got all four wheels on the ramp.
pub const finish = ramp.pose.offset(1.2 - ramp.length / 2.0, 0.0)

pub fn Crossing.metres_left(self) -> F64 {
  if @stage is :out { return 0.0 }
  (finish - @car.pose.at).length()
}

fn Crossing.drive(edit self, controls: Controls) {
  proved require @stage is :waiting | :parked | :driving

  move(edit @car, edit @ground, @terrain, controls)
  @ticks += 1
  @refuge.follow(@car.pose, @ground, @terrain)
  @stage = if is_on_ramp(@car) { :out } else { :driving }
}

fn move(edit car: Car, edit ground: Ground, terrain: Terrain, controls: Controls) {
  car.roll(controls, ground)
  bumps.keep_clear(edit car, terrain)
  ruts.mark(edit ground, car)
}

fn is_on_ramp(car: Car) -> Bool {
  Wheel.all.all(wheel => ramp.margin(car.pose.place_of(wheel)) >= 0.0)
}

// The refuge only ever moves to where the car is, and only if all four wheels are firm there.
spec fn refuge_only_moves_to_a_firm_car(before: Crossing, after: Crossing) -> Bool {
  refuge = after.refuge.pose
  identical(refuge, before.refuge.pose)
    or (identical(refuge, after.car.pose) and stands_firm(refuge, after.ground))
}

// While the car is driven, no such place is missed.
spec fn refuge_misses_no_firm_place(now: Crossing) -> Bool {
  is_driven_on_firm = now.stage is :driving and stands_firm(now.car.pose, now.ground)
  not is_driven_on_firm or identical(now.refuge.pose, now.car.pose)
}

// The lake bed keeps the whole struggle. Wood comes and goes, and only the car's own marks ever
// change what's under it.
spec fn only_marks_change_the_bed(before: Crossing, after: Crossing) -> Bool {
  is_same_bed(before.ground, after.ground)
    or identical(after.ground, marked(before.ground, after.car))
}

// The ground with one more tick of the car's marks on it.
spec fn marked(ground: Ground, car: Car) -> Ground {
  var after = ground
  ruts.mark(edit after, car)
  after
}
