// The course of one rescue: the tractor backs up, hauls the car to its refuge, and drives away.
import ./chassis { Pose }
import ./grid { Point, direction }

const arriving_ticks = 90
const leaving_ticks = 70

// How far from the car the tractor is while it hauls, and when it's out of sight, in metres.
const chain_length = 5.5
const approach = 26.0

// The car goes straight from each of these poses to the next.
pub data Tow {
  from: Pose,
  bends: List<Pose> = [],
  to: Pose,
  // Where the tractor was at the call, if it was still about after being called off.
  tractor_from: Pose? = none,
  ticks: Int = 0,
}

data Leg { from: Pose, to: Pose }

fn Tow.legs(self) -> List<Leg> {
  poses = [@from] + @bends + [@to]
  List.filled_by(poses.size - 1, i => Leg { from: poses[i], to: poses[i + 1] })
}

fn Tow.metres(self) -> F64 { @legs().sum(leg => (leg.to.at - leg.from.at).length()) }

fn Tow.hauling_ticks(self) -> Int { 70 + (@metres() * 14.0).to_int_clamped(0, 300) }

// The tractor hasn't hooked on yet.
pub fn Tow.is_coming(self) -> Bool { @ticks <= arriving_ticks }

pub fn Tow.is_hauling(self) -> Bool { 0 < @ticks - arriving_ticks <= @hauling_ticks() }

pub fn Tow.has_delivered(self) -> Bool { @ticks > arriving_ticks + @hauling_ticks() }

pub fn Tow.is_over(self) -> Bool { @ticks >= arriving_ticks + @hauling_ticks() + leaving_ticks }

pub fn Tow.car_pose(self) -> Pose { @pose_after(@hauled()) }

// How many metres the wheels have come. Turning counts, so that a sharp turn is given its time.
fn Tow.hauled(self) -> F64 {
  @legs().sum(leg => leg.from.travel_to(leg.to)) * @progress(arriving_ticks, @hauling_ticks())
}

fn Tow.pose_after(self, metres: F64) -> Pose {
  if metres <= 0.0 { return @from }
  var left = metres
  for leg in @legs() {
    travel = leg.from.travel_to(leg.to)
    if left < travel { return leg.from.mix(leg.to, left / travel) }
    left -= travel
  }

  @to
}

pub fn Tow.tractor_pose(self) -> Pose {
  way = @way()
  hitched = Pose { at: @car_pose().at + way * chain_length, heading: way.y.atan2(way.x) }
  if @is_coming() {
    (@tractor_from else driven_off(hitched, 1.0)).mix(hitched, @progress(0, arriving_ticks))
  } else {
    driven_off(hitched, @progress(arriving_ticks + @hauling_ticks(), leaving_ticks))
  }
}

fn driven_off(tractor: Pose, share: F64) -> Pose {
  Pose { ..tractor, at: tractor.offset(approach * share, 0.0) }
}

// The tractor goes by a long stretch of the car's way, so it swings smoothly round a bend. If the
// car is already as good as there, the tractor comes from behind it.
fn Tow.way(self) -> Point {
  gap = @pose_after(@hauled() + chain_length).at - @pose_after(@hauled() - chain_length).at
  if gap.length() < 0.3 { -direction(@to.heading) } else { gap / gap.length() }
}

// Eases from 0 to 1 over the `length` ticks after `start`.
fn Tow.progress(self, start: Int, length: Int) -> F64 {
  share = (F64(@ticks - start) / F64(length)).clamp(0.0, 1.0)
  share * share * (3.0 - 2.0 * share)
}

// A tractor that's been called off, which is only for show. It's usually still off the screen then,
// so it pulls up by the car as it would have, where it can be seen, and drives away from there.
pub data Departure { tow: Tow }

// This is none once the tractor is out of sight.
pub fn Departure.after_a_tick(self) -> Departure? {
  ticks = @tow.ticks + 1
  if ticks >= arriving_ticks + leaving_ticks { return none }
  Departure { tow: Tow { ..@tow, ticks } }
}

pub fn Departure.tractor_pose(self) -> Pose {
  arrival = Tow { ..@tow, ticks: min(@tow.ticks, arriving_ticks) }
  driven_off(arrival.tractor_pose(), @tow.progress(arriving_ticks, leaving_ticks))
}
