// The state of play, and the loop that moves it on.
import router
import storage
import ./input
import ./rules/car { tick }
import ./rules/chassis { Pose }
import ./rules/coach { Coach }
import ./rules/crossing { Crossing }
import ./rules/handling
import ./rules/lakes { Lake }
import ./rules/records { Records }

// Time only passes on the driving screen.
pub type Screen = menu | driving | overhead

pub var screen = Screen.menu
pub var lake = Lake.pond
pub var crossing = Crossing(Lake.pond.terrain())
pub var coach = Coach()

// This goes up each time that the lake bed is replaced by a fresh one.
pub var attempt = 0

pub live records = storage.slot("records", Records {})

// Whether the last crossing to be finished was the quickest of its lake.
pub var is_record = false

pub live is_under_way = @crossing.stage is :driving | :towed(_) | :parked

// The seconds that have passed since the last tick, and where the car was before that tick.
var spare_time = 0.0
var earlier_pose: Pose? = none

pub fn show(screen: Screen) {
  input.let_go()
  @screen = screen
}

// Whether losing this lake bed would take the player by surprise. It wouldn't if nothing has driven
// on it, or if its finished picture is showing, with the button that saves it.
pub fn has_something_to_lose() -> Bool {
  match @crossing.stage {
    :waiting => false
    :driving | :towed(_) | :parked => true
    :out => @screen != :overhead
  }
}

task ask_before_leaving {
  run while has_something_to_lose()

  await router.ask_before_leaving("Leave this crossing?")
}

pub fn start(lake: Lake) {
  if lake != @lake or @crossing.stage is not :waiting {
    @lake = lake
    @crossing = Crossing(lake.terrain())
    @coach = Coach()
    @earlier_pose = none
    @attempt += 1
  }

  show(:driving)
}

pub fn pass_time(seconds: F64) {
  if @screen != :driving { return }
  @spare_time += seconds
  while @spare_time >= tick {
    @spare_time -= tick
    @earlier_pose = @crossing.car.pose
    @crossing.advance(handling.eased(@crossing.car.controls, input.pedal(), input.steering()))
    @coach.watch(@crossing)
  }
}

// The car rolls a little way up the ramp before the picture is taken.
task celebrate {
  run while @crossing.stage is :out

  (finished, seconds) = (@lake, @crossing.seconds())
  @is_record = @records.change(it => it.note(finished, seconds))
  await sleep(1500ms)
  if @screen == :driving { show(:overhead) }
}

pub fn call_tractor() { @crossing.call_tractor() }

pub fn call_off() { @crossing.call_off() }

pub fn pick_up() { @crossing.pick_up() }

pub fn lay() { @crossing.lay() }

// Frames fall between ticks, so the car is drawn between its last two poses.
pub fn shown_pose() -> Pose {
  now = @crossing.car.pose
  (@earlier_pose else now).mix(now, @spare_time / tick)
}
