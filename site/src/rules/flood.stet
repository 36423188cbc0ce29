// The lake water that's still inside the car. It sloshes about, and runs out through the doors.
import ./chassis { Lean, Weight, dry_weight, flooded_litres }
import ./grid { Point, point }

type Millilitres = Int where 0 <= it <= flooded_litres * 1000

// `slosh` is how far the water has swung toward the car's nose and its right side, from -1 to 1.
pub type Flood { millilitres: Millilitres, pub readonly slosh: Point }
  // Water only ever leaves.
  claim every method { @millilitres <= old @millilitres }

pub fn Flood.new() -> Flood {
  Flood { millilitres: flooded_litres * 1000, slosh: point(0.0, 0.0) }
}

pub fn Flood.litres(self) -> Int { @millilitres.ceil_div(1000) }

pub fn Flood.car_weight(self) -> Weight { dry_weight + @litres() }

// Even a dry car leans on its springs, and a full one leans twice as far.
pub fn Flood.lean(self) -> Lean {
  swing = @slosh * (5.0 + 5.0 * F64(@litres()) / F64(flooded_litres))
  Lean {
    ahead: swing.x.round().to_int_clamped(-10, 10),
    right: swing.y.round().to_int_clamped(-10, 10),
  }
}

// Lets one tick pass. The water swings against the car's acceleration, which is measured along the
// car and across it. It trickles from a car that's standing, and pours from one that's moving.
pub fn Flood.drain(edit self, acceleration: Point, speed: F64) {
  claim @car_weight() <= old @car_weight()
  claim if old @millilitres > 0 { @millilitres < old @millilitres }

  wanted = (acceleration / -2.5).map(part => part.clamp(-1.0, 1.0))
  @slosh = @slosh.mix(wanted, 0.08)
  pressure = 0.35 + F64(@litres()) / F64(flooded_litres)
  outflow = (6.0 + speed * 30.0 + @slosh.length() * 70.0) * pressure
  @millilitres = max(0, @millilitres - outflow.to_int_clamped(1, 1000))
}
