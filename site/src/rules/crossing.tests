// Whole crossings of the four lakes. Each part's own tests are beside it.
import ./drivers { Driver, attempt, waypoint }
import ./ground { units_per_litre }
import ./handling
import ./helpers { floored }
import ./lakes { Lake }

test "every lake can be crossed by rocking, and none by keeping the pedal down" (lake: Lake) {
  expect attempt(lake, :rock).stage == :out
  expect attempt(lake, :floor_it).stage == :driving
}

// A slight change to the handling or the mud would grow into other figures by the ramp.
test "a crossing with no rescue takes a known time, and moves a known amount of mud" {
  (lake, ticks, litres) =
    each((Lake.pond, 2161, 2266), (:reservoir, 2526, 2735), (:valley, 3882, 3573))
  crossing = attempt(lake, :rock)
  earthworks = crossing.ground.earthworks()
  expect crossing.ticks == ticks
  expect earthworks.dug / units_per_litre == litres and earthworks.piled / units_per_litre == litres
}

test "a light foot is enough for the pond, but not for the valley" {
  pond = attempt(:pond, :feather)
  expect pond.stage == :out and pond.seconds() < 90
  expect attempt(:valley, :feather).stage == :driving
}

// This player floors it until the car is bogged, and from then on taps the keys six times a second,
// with a heavier foot than is wise.
test "every lake can be crossed on the keys, after a bad start" (lake: Lake) {
  var crossing = floored(lake, 15), driver = Driver { habit: :rock }
  while crossing.stage != :out and crossing.seconds() < 200 {
    wanted = driver.drive(crossing.car, crossing.ground, waypoint(lake, crossing.car))
    is_tapped = crossing.car.controls.pedal / wanted.pedal < 1.2
    for _ in 0..10 {
      key = if is_tapped { wanted.pedal.sign() } else { 0.0 }
      crossing.advance(handling.eased(crossing.car.controls, :keys(key), :lever(wanted.steering)))
      _ = driver.drive(crossing.car, crossing.ground, waypoint(lake, crossing.car))
    }
  }

  expect crossing.stage == :out
}
