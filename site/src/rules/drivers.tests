// Drivers for the tests, each with one of the habits that a player might have.
import ./car { Car, Controls }
import ./crossing { Crossing }
import ./flood { Flood }
import ./grid { Point, direction, point }
import ./ground { Ground }
import ./lakes { Lake }
import ./terrain { ramp }

// The first keeps the pedal on the floor. The second keeps it just short of wheelspin. The third
// does that too, and when the car stalls, backs up along its ruts to take another run.
pub type Habit = floor_it | feather | rock

pub data Driver { habit: Habit, stalled_ticks: Int = 0, backing_from: Point? = none }

pub fn Driver.drive(edit self, car: Car, ground: Ground, goal: Point) -> Controls {
  if @habit == :rock { @choose_gear(car) }
  is_reverse = @backing_from is not none
  bearing = direction(car.pose.heading).cross((goal - car.pose.at).normalize_or_zero())
  pedal = if @habit == :floor_it { 1.0 } else { car.safe_pedal(ground, is_reverse) * 0.9 }
  if is_reverse { return Controls { pedal: -pedal } }
  Controls { pedal, steering: (bearing * 2.5).clamp(-1.0, 1.0) }
}

fn Driver.choose_gear(edit self, car: Car) {
  @stalled_ticks = if car.speed() < 0.3 { @stalled_ticks + 1 } else { 0 }
  has_room = @backing_from is some(start) and (car.pose.at - start).length() > 2.0
  if has_room or @stalled_ticks > 70 {
    @backing_from = if @backing_from is none { car.pose.at } else { none }
    @stalled_ticks = 0
  }
}

// The next place to steer for, on a way to the ramp that misses the walls and boulders.
pub fn waypoint(lake: Lake, car: Car) -> Point {
  bends: List<Point> = match lake {
    :pond | :clay_pit => []
    :reservoir => [point(61.0, 21.0)]
    :valley => [point(37.0, 21.0), point(46.0, 19.9), point(54.0, 18.4), point(63.0, 19.0)]
  }

  bends.first_where(bend => bend.x > car.pose.at.x + 3.0) else ramp.pose.at
}

// Gives up after five minutes.
pub fn attempt(lake: Lake, habit: Habit) -> Crossing {
  var crossing = Crossing(lake.terrain()), driver = Driver { habit }
  while crossing.stage != :out and crossing.seconds() < 300 {
    crossing.advance(driver.drive(crossing.car, crossing.ground, waypoint(lake, crossing.car)))
  }

  crossing
}

// What's left in a car that has been driven, without any sloshing, until it holds so many litres.
pub fn drained_to(litres: Int) -> Flood {
  var flood = Flood()
  while flood.litres() > litres { flood.drain(point(0.0, 0.0), 4.0) }
  flood
}
