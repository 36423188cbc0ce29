import math { pi }
import ./car { Controls }
import ./grid { point }
import ./terrain { Mire, Slab, Terrain }

expect [0, 59, 61, 3725].map(clock) == ["0:00", "0:59", "1:01", "62:05"]
expect footing(Soil { surface: :silt, packing: 699 }) == "Silt"
expect footing(Soil { surface: :silt, packing: 700 }) == "Packed"

test "the compass points at the ramp, however many circles the car has turned" {
  north_west = point(68.2, 14.0)
  expect bearing_of_ramp(Pose { at: north_west }).is_near(45.0, 1e-9)
  expect turn_to_ramp(Pose { at: north_west }) == 45
  expect turn_to_ramp(Pose { at: north_west, heading: pi * 4.5 }) == -45
}

test "the caption tells the story" {
  summary = Summary {
    seconds: 125,
    is_out: true,
    rescues: 1,
    planks_laid: 0,
    litres_dug: 2400,
    litres_piled: 2400,
    litres_drained: 90,
  }

  expect summary.caption() == "Out in 2:05, with 1 rescue and 2,400 litres of mud moved"
  expect Summary { ..summary, is_out: false, rescues: 0 }.caption()
    == "Still in after 2:05, with no help and 2,400 litres of mud moved"
  expect Summary { ..summary, planks_laid: 6 }.caption()
    == "Out in 2:05, with 1 rescue, 6 planks laid and 2,400 litres of mud moved"
}

// A car in a mire, with its right wheels on a plank.
fn half_on_a_plank() -> Crossing {
  mire = Mire { from: point(10.0, 24.0), to: point(40.0, 24.0), radius: 8.0, wetness: 90 }
  plank = Slab { pose: Pose { at: point(20.0, 24.7) }, length: 6.0, width: 0.62 }
  start = Pose { at: point(20.0, 24.0) }
  Crossing(Terrain { seed: 3, start, mires: [mire], planks: [plank], obstacles: [] })
}

test "each wheel's reading is of that wheel" {
  var crossing = half_on_a_plank()
  for _ in 0..20 { crossing.advance(Controls { pedal: 0.65 }) }
  readings = Wheel.all.map(wheel => wheel_reading(crossing, wheel))
  expect readings.map(reading => reading.footing) == ["Silt", "Plank", "Silt", "Plank"]
  expect readings.map(reading => reading.is_spinning) == [false, false, true, false]
  expect readings.map(reading => reading.centimetres_sunk > 0) == [true, false, true, false]
}
