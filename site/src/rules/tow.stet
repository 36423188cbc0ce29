// The course of one rescue: the tractor backs up, hauls the car to its refuge, and drives away.
import ./chassis { Pose }
import ./grid { Point, direction }

const arriving_ticks = 90
const leaving_ticks = 70

// How far from the car the tractor is while it hauls, and when it's out of sight, in metres.
const chain_length = 5.5
const approach = 26.0

pub data Tow { from: Pose, to: Pose, ticks: Int = 0 }

fn Tow.hauling_ticks(self) -> Int {
  70 + ((@to.at - @from.at).length() * 14.0).to_int_clamped(0, 300)
}

pub fn Tow.is_hauling(self) -> Bool { 0 < @ticks - arriving_ticks <= @hauling_ticks() }

pub fn Tow.has_delivered(self) -> Bool { @ticks > arriving_ticks + @hauling_ticks() }

pub fn Tow.is_over(self) -> Bool { @ticks >= arriving_ticks + @hauling_ticks() + leaving_ticks }

pub fn Tow.car_pose(self) -> Pose { @from.mix(@to, @progress(arriving_ticks, @hauling_ticks())) }

pub fn Tow.tractor_pose(self) -> Pose {
  arrived = @progress(0, arriving_ticks)
  gone = @progress(arriving_ticks + @hauling_ticks(), leaving_ticks)
  way = @way()
  Pose {
    at: @car_pose().at + way * (chain_length + approach * (1.0 - arrived + gone)),
    heading: way.y.atan2(way.x),
  }
}

// If the car is already as good as there, the tractor comes from behind it.
fn Tow.way(self) -> Point {
  gap = @to.at - @from.at
  if gap.length() < 0.3 { -direction(@to.heading) } else { gap / gap.length() }
}

// Eases from 0 to 1 over the `length` ticks after `start`.
fn Tow.progress(self, start: Int, length: Int) -> F64 {
  share = (F64(@ticks - start) / F64(length)).clamp(0.0, 1.0)
  share * share * (3.0 - 2.0 * share)
}
