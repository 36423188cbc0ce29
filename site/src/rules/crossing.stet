// One attempt at one lake, from the first touch of the pedal to the boat ramp.
import ./bumps
import ./car { Car, Controls, ticks_per_second }
import ./chassis { Wheel }
import ./ground { Ground }
import ./ruts
import ./terrain { Terrain, ramp }

pub type Stage = waiting | driving | out

pub type Crossing {
  pub readonly terrain: Terrain,
  pub readonly ground: Ground,
  pub readonly car: Car,
  pub readonly stage: Stage = :waiting,
  ticks: Int = 0,
}

pub fn Crossing.new(take terrain: Terrain) -> Crossing {
  Crossing { ground: terrain.untouched_ground(), car: Car { pose: terrain.start }, terrain }
}

pub fn Crossing.seconds(self) -> Int { @ticks / ticks_per_second }

// How far the middle of the car has to go, as the crow flies, to have all four wheels on the ramp.
pub fn Crossing.metres_left(self) -> F64 {
  if @stage == :out { return 0.0 }
  (ramp.pose.offset(1.2 - ramp.length / 2.0, 0.0) - @car.pose.at).length()
}

// Lets one tick pass. Nothing starts, not even the clock, until the pedal is touched.
pub fn Crossing.advance(edit self, controls: Controls) {
  if @stage == :waiting and controls.pedal != 0.0 { @stage = :driving }
  match @stage {
    :waiting => @car.controls = controls
    :driving => {
      move(edit @car, edit @ground, @terrain, controls)
      @ticks += 1
      if is_on_ramp(@car) { @stage = :out }
    }
    :out => move(edit @car, edit @ground, @terrain, Controls {})
  }
}

fn move(edit car: Car, edit ground: Ground, terrain: Terrain, controls: Controls) {
  car.roll(controls, ground)
  bumps.keep_clear(edit car, terrain)
  ruts.mark(edit ground, car)
}

fn is_on_ramp(car: Car) -> Bool {
  Wheel.all.all(wheel => ramp.margin(car.pose.place_of(wheel)) >= 0.0)
}
