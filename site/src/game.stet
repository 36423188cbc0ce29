// The state of play, and the loop that moves it on.
import ./input
import ./rules/car { tick }
import ./rules/chassis { Pose }
import ./rules/coach { Coach }
import ./rules/crossing { Crossing }
import ./rules/handling
import ./rules/lakes { Lake }

// A slow or hidden tab loses the rest of a gap between frames that's longer than this.
const longest_frame = 0.1

pub var lake = Lake.pond
pub var crossing = Crossing(Lake.pond.terrain())
pub var coach = Coach()

// The seconds that have passed since the last tick, and where the car was before that tick.
var spare_time = 0.0
var earlier_pose: Pose? = none

pub fn pass_time(seconds: F64) {
  @spare_time += min(seconds, longest_frame)
  while @spare_time >= tick {
    @spare_time -= tick
    @earlier_pose = @crossing.car.pose
    @crossing.advance(handling.eased(@crossing.car.controls, input.pedal(), input.steering()))
    @coach.watch(@crossing)
  }
}

pub fn call_tractor() { @crossing.call_tractor() }

// Frames fall between ticks, so the car is drawn between its last two poses.
pub fn shown_pose() -> Pose {
  now = @crossing.car.pose
  (@earlier_pose else now).mix(now, @spare_time / tick)
}
