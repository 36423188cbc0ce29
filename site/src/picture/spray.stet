// Flying mud, running water and exhaust. These are only for show, and the real mud is in `Ground`.
import browser
import ../rules/car { Car }
import ../rules/chassis { Wheel, flooded_litres }
import ../rules/crossing { Crossing }
import ../rules/grid { Point, direction, point }
import ./shapes { Pen, disc, scramble }

// `life` is in seconds, and `growth` is how many times larger a speck ends than it begins.
table Kind | color: Str | radius: F64 | growth: F64 | life: F64 | opacity: F64 {
  clod     | "#4a3422"  | 0.075       | 0.7         | 0.4       | 2.5
  dust     | "#e6d5b0"  | 0.14        | 3.5         | 0.7       | 0.45
  drop     | "#bfe6e6"  | 0.05        | 1.4         | 0.35      | 1.1
  smoke    | "#56545a"  | 0.09        | 5.0         | 1.0       | 0.22
}

data Speck { kind: Kind, at: Point, velocity: Point, size: F64, age: F64 = 0.0 }

pub type Spray { specks: List<Speck> = [], draws: Int = 0 }

pub fn Spray.new() -> Spray { Spray {} }

pub fn Spray.advance(edit self, seconds: F64, crossing: Crossing) {
  for edit speck in @specks {
    speck.age += seconds
    speck.at += speck.velocity * seconds
  }

  @specks.retain(speck => speck.age < speck.kind.life)
  car = crossing.car
  for wheel in Wheel.all { @fling(seconds, crossing, wheel) }
  @leak(seconds, car)
  puffs = (7.0 + car.controls.pedal.abs() * 22.0) * seconds
  @emit(:smoke, puffs, car.pose.offset(-1.95, 0.35), direction(car.pose.heading) * -0.9)
}

fn Spray.fling(edit self, seconds: F64, crossing: Crossing, wheel: Wheel) {
  slip = crossing.car.slip(wheel)
  pose = crossing.car.wheel_pose(wheel)
  from = pose.offset(slip.sign() * -0.35, 0.0)
  if crossing.car.contact(wheel, crossing.ground).soil.surface == :silt {
    @emit(:clod, slip.abs() * 30.0 * seconds, from, direction(pose.heading) * slip * -1.1)
  } else {
    @emit(:dust, slip.abs() * 20.0 * seconds, from, direction(pose.heading) * slip * -0.5)
  }
}

// Water runs from under both doors.
fn Spray.leak(edit self, seconds: F64, car: Car) {
  fullness = F64(car.flood.litres()) / F64(flooded_litres)
  drops = fullness * (22.0 + car.flood.slosh.length() * 90.0) * seconds
  for side in [-1.0, 1.0] {
    outward = direction(car.pose.heading).perpendicular() * side
    @emit(:drop, drops, car.pose.offset(@chance() - 0.6, side * 0.72), outward * 1.1)
  }
}

// Makes `count` specks on average, each going roughly at `velocity`.
fn Spray.emit(edit self, kind: Kind, count: F64, at: Point, velocity: Point) {
  for _ in 0..(count + @chance()).to_int_clamped(0, 20) {
    scatter = point(0.6 + @chance() * 0.8, (@chance() - 0.5) * 0.7)
    @specks.push(Speck { kind, at, velocity: velocity.rotate(scatter), size: 0.5 + @chance() })
  }
}

fn Spray.chance(edit self) -> F64 {
  @draws = (@draws + 1) % 10_007
  scramble(F64(@draws))
}

pub fn Spray.draw(self, pen: Pen) {
  for speck in @specks {
    kind = speck.kind
    share = speck.age / kind.life
    pen.global_alpha = min(1.0, kind.opacity * (1.0 - share))
    radius = kind.radius * speck.size * (1.0 + (kind.growth - 1.0) * share)
    disc(pen, kind.color, speck.at.x, speck.at.y, radius)
  }

  pen.global_alpha = 1.0
}
