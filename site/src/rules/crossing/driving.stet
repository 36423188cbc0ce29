// Driving the car across the lake bed, as far as the ramp.
part of crossing

// Where the middle of the car is when it has just got all four wheels on the ramp.
pub const finish = ramp.pose.offset(1.2 - ramp.length / 2.0, 0.0)

pub fn Crossing.metres_left(self) -> F64 {
  if @stage is :out { return 0.0 }
  (finish - @car.pose.at).length()
}

fn Crossing.drive(edit self, controls: Controls) {
  proved require @stage is :waiting | :parked | :driving

  move(edit @car, edit @ground, @terrain, controls)
  @ticks += 1
  @refuge.follow(@car.pose, @ground, @terrain)
  @stage = if is_on_ramp(@car) { :out } else { :driving }
}

fn move(edit car: Car, edit ground: Ground, terrain: Terrain, controls: Controls) {
  car.roll(controls, ground)
  bumps.keep_clear(edit car, terrain)
  ruts.mark(edit ground, car)
}

fn is_on_ramp(car: Car) -> Bool {
  Wheel.all.all(wheel => ramp.margin(car.pose.place_of(wheel)) >= 0.0)
}

// The ground with one more tick of the car's marks on it.
spec fn marked(ground: Ground, car: Car) -> Ground {
  var after = ground
  ruts.mark(edit after, car)
  after
}
