// The lake water that's still inside the car. It sloshes about, and runs out through the doors.
import ./chassis { Lean, flooded_litres }
import ./grid { Point, point }

type Millilitres = Int where 0 <= it <= flooded_litres * 1000

// `slosh` is how far the water has swung toward the car's nose and its right side, from -1 to 1.
pub type Flood { millilitres: Millilitres, pub readonly slosh: Point }
  // Water only ever leaves.
  claim every method { @millilitres <= old @millilitres }

pub fn Flood.new() -> Flood {
  Flood { millilitres: flooded_litres * 1000, slosh: point(0.0, 0.0) }
}

pub fn Flood.litres(self) -> Int { @millilitres.ceil_div(1000) }

// Even a dry car leans on its springs, and a full one leans twice as far.
pub fn Flood.lean(self) -> Lean {
  // The weight goes the way that the water has swung.
  claim follows(result.ahead, @slosh.x) and follows(result.right, @slosh.y)

  swing = @slosh * (5.0 + 5.0 * F64(@litres()) / F64(flooded_litres))
  Lean {
    ahead: swing.x.round().to_int_clamped(-10, 10),
    right: swing.y.round().to_int_clamped(-10, 10),
  }
}

spec fn follows(swing: Int, slosh: F64) -> Bool {
  if 0.2 <= slosh <= 1.0 { return swing > 0 }
  if -1.0 <= slosh <= -0.2 { return swing < 0 }
  slosh != 0.0 or swing == 0
}

// Lets one tick pass. The water swings against the car's acceleration, which is measured along the
// car and across it. It trickles from a car that's standing, and pours from one that's moving.
pub fn Flood.drain(edit self, acceleration: Point, speed: F64) {
  claim @litres() <= old @litres()
  claim if old @millilitres > 0 { @millilitres < old @millilitres }
  claim swings_against(acceleration.x, old @slosh.x, @slosh.x)
  claim swings_against(acceleration.y, old @slosh.y, @slosh.y)

  wanted = (acceleration / -2.5).map(part => part.clamp(-1.0, 1.0))
  @slosh = @slosh.mix(wanted, 0.08)
  pressure = 0.35 + F64(@litres()) / F64(flooded_litres)
  outflow = (6.0 + speed * 30.0 + @slosh.length() * 70.0) * pressure
  @millilitres = max(0, @millilitres - outflow.to_int_clamped(1, 1000))
}

// Water that's level, or has already swung against a push, is left swung against it.
spec fn swings_against(acceleration: F64, from: F64, to: F64) -> Bool {
  if 0.1 <= acceleration <= 100.0 and -1.0 <= from <= 0.0 { return to < 0.0 }
  if -100.0 <= acceleration <= -0.1 and 0.0 <= from <= 1.0 { return to > 0.0 }
  true
}
