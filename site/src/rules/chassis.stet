// The shape of the car, and how its weight falls on its wheels.
import math { pi, tau }
import ./grid { Point, direction, point }

// `ahead` and `right` are metres from the middle of the car. The rear wheels drive it.
pub table Wheel | label: Str    | ahead: F64 | right: F64 | is_front: Bool {
  front_left    | "Front left"  | 1.2        | -0.7       | true
  front_right   | "Front right" | 1.2        | 0.7        | true
  rear_left     | "Rear left"   | -1.2       | -0.7       | false
  rear_right    | "Rear right"  | -1.2       | 0.7        | false
}

pub data Pose { at: Point, heading: F64 = 0.0 }

// The point that's `ahead` metres in front of this pose, and `right` metres to its right.
pub fn Pose.offset(self, ahead: F64, right: F64) -> Point {
  @at + point(ahead, right).rotate(direction(@heading))
}

pub fn Pose.place_of(self, wheel: Wheel) -> Point { @offset(wheel.ahead, wheel.right) }

// A heading counts every circle that the car has turned, so this takes the short way round.
fn Pose.turn_to(self, other: Pose) -> F64 { (other.heading - @heading + pi).floor_mod(tau) - pi }

pub fn Pose.mix(self, other: Pose, share: F64) -> Pose {
  Pose { at: @at.mix(other.at, share), heading: @heading + @turn_to(other) * share }
}

// The most that a wheel travels as this pose becomes the other. Each is 1.4 m from the middle.
pub fn Pose.travel_to(self, other: Pose) -> F64 {
  (other.at - @at).length() + @turn_to(other).abs() * 1.4
}

// How many steps that takes, if none is more than `stride` metres.
pub fn Pose.steps_to(self, other: Pose, stride: F64) -> Int {
  (@travel_to(other) / stride).ceil().to_int() else panic("a pose isn't a number")
}

// Weights are in kilograms, and a litre of water weighs one.
pub const dry_weight = 880
pub const flooded_litres = 400
pub const plank_weight = 20
pub const planks_on_a_roof = 2
const heaviest = dry_weight + flooded_litres + planks_on_a_roof * plank_weight
pub type Weight = Int where dry_weight <= it <= heaviest
pub type Load = Int where 0 <= it <= 600

// The percentage of the weight that has swung forward, and to the right.
pub type Swing = Int where -10 <= it <= 10
pub data Lean { ahead: Swing = 0, right: Swing = 0 }

// The kilograms on one wheel. A car at rest has 45% of its weight on the front axle.
pub fn load_on(wheel: Wheel, weight: Weight, lean: Lean) -> Load {
  front = weight * (45 + lean.ahead) / 100
  axle = if wheel.is_front { front } else { weight - front }
  right = axle * (50 + lean.right) / 100
  if wheel is :front_right | :rear_right { right } else { axle - right }
}

// However the car leans, its four wheels carry exactly its weight, and none of them lifts.
pub proof fn wheels_carry_the_car(weight: Weight, lean: Lean) {
  claim load_on(:front_left, weight, lean)
      + load_on(:front_right, weight, lean)
      + load_on(:rear_left, weight, lean)
      + load_on(:rear_right, weight, lean)
    == weight
  claim every wheel: Wheel { load_on(wheel, weight, lean) >= 100 }
}
