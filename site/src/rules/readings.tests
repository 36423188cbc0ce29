import math { pi }
import ./grid { point }

expect [0, 59, 61, 3725].map(clock) == ["0:00", "0:59", "1:01", "62:05"]
expect footing(Soil { surface: :silt, packing: 699 }) == "Silt"
expect footing(Soil { surface: :silt, packing: 700 }) == "Packed"

test "the compass points at the ramp, however many circles the car has turned" {
  north_west = point(68.2, 14.0)
  expect bearing_of_ramp(Pose { at: north_west }).is_near(45.0, 1e-9)
  expect turn_to_ramp(Pose { at: north_west }) == 45
  expect turn_to_ramp(Pose { at: north_west, heading: pi * 4.5 }) == -45
}

test "the caption tells the story" {
  summary = Summary {
    seconds: 125,
    is_out: true,
    rescues: 1,
    litres_dug: 2400,
    litres_piled: 2400,
    litres_drained: 90,
  }

  expect summary.caption() == "Out in 2:05, with 1 rescue and 2,400 litres of mud moved"
  expect Summary { ..summary, is_out: false, rescues: 0 }.caption()
    == "Still in after 2:05, with no help and 2,400 litres of mud moved"
}
