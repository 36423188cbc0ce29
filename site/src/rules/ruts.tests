import ./car { Controls, ticks_per_second }
import ./drivers { Driver, Habit, drained_to }
import ./grid { point }
import ./ground { level }
import ./lakes { Lake }
import ./terrain { Slab }
import ./wood { cover_ground }

const thick_crust = Soil { surface: :crust, strength: 1000 }

data Trial { car: Car, ground: Ground }

// A car that faces east, nine metres short of where the thick crust gives way to `beyond`.
fn Trial.new(beyond: Soil) -> Trial {
  Trial {
    car: Car { pose: Pose { at: point(5.0, 24.0) } },
    ground: Ground(spot => if spot.centre().x < 14.0 { thick_crust } else { beyond }),
  }
}

fn Trial.run(edit self, habit: Habit, seconds: Int) {
  var driver = Driver { habit }
  for _ in 0..seconds * ticks_per_second {
    @car.roll(driver.drive(@car, @ground, point(200.0, 24.0)), @ground)
    mark(edit @ground, @car)
  }
}

fn silt(softness: Int) -> Soil { Soil { surface: :silt, softness } }

fn unmarked(soil: Soil) -> Soil { Soil { ..soil, stain: 0, tread: none } }

fn distance_made(softness: Int, habit: Habit, seconds: Int) -> F64 {
  var trial = Trial(silt(softness))
  trial.run(habit, seconds)
  trial.car.pose.at.x - 14.0
}

test "a rolling wheel leaves a packed rut between two ridges" {
  var trial = Trial(silt(50))
  trial.run(:feather, 7)
  expect -0.1 < trial.ground.height_at(point(18.0, 24.7)) < -0.04
  expect trial.ground.soil_at(Spot.under(point(18.0, 24.7))).packing > 400
  expect trial.ground.height_at(point(18.0, 24.42)) > 0.02
  expect trial.ground.height_at(point(18.0, 24.98)) > 0.02
  expect trial.ground.height_at(point(18.0, 26.0)) == 0.0
}

test "a spinning wheel digs a hole, and heaps the mud behind it" {
  var ground = Ground(_ => silt(80))
  tyre = Tyre { pose: Pose { at: point(20.0, 20.0) }, load: 300, speed: 0.0, slip: 3.0 }
  for _ in 0..300 { tyre.press(edit ground) }
  expect -deepest_hole < ground.height_at(point(20.0, 20.0)) < -0.24
  expect ground.height_at(point(19.3, 20.0)) > 0.02
  expect ground.height_at(point(20.7, 20.0)) == 0.0
}

// The mud that stands above the old lake bed, as metres ahead of a pose and to its right.
fn heaps_around(pose: Pose, ground: Ground) -> List<Point> {
  spots_around(pose.at, 2.0)
    .filter(spot => ground.mud_at(spot) > level)
    .map(spot => (spot.centre() - pose.at).rotate(direction(-pose.heading)))
}

test "flung mud lands behind a wheel that spins forward, and ahead of one in reverse" {
  pose = Pose { at: point(20.0, 20.0), heading: each(0.0, 0.8, 2.0, -2.5) }
  way = each(1.0, -1.0)
  var ground = Ground(_ => silt(80))

  // With no load, the wheel squeezes out no ridges.
  for _ in 0..120 {
    Tyre { pose, load: 0, speed: 0.0, slip: 3.0 * way }.press(edit ground)
  }

  heaps = heaps_around(pose, ground)
  expect heaps.size > 10 and heaps.all(heap => heap.x * way < -0.2)
}

test "a sinking wheel's ridges lie close along both of its sides" {
  pose = Pose { at: point(20.0, 20.0), heading: each(0.0, 0.8, 2.0, -2.5) }
  var ground = Ground(_ => silt(100))
  for _ in 0..120 {
    Tyre { pose, load: 400, speed: 0.0, slip: 0.0 }.press(edit ground)
  }

  heaps = heaps_around(pose, ground)
  expect heaps.any(heap => heap.y < 0.0) and heaps.any(heap => heap.y > 0.0)
  expect heaps.all(heap => heap.x.abs() < 0.37 and 0.18 < heap.y.abs() < 0.6)
}

test "mud is squeezed out to the side of the tyre that it was under" {
  side = each(1.0, -1.0)
  tyre = Tyre { pose: Pose { at: point(20.0, 20.0) }, load: 300, speed: 0.0, slip: 0.0 }
  local = point(0.0625, 0.0625 * side)
  var ground = Ground(_ => silt(100))
  tyre.sink(edit ground, Spot.under(tyre.pose.at + local), local, 1.0)
  expect heaps_around(tyre.pose, ground) == [point(0.0625, 0.3125 * side)]
}

test "a tyre's print is long and narrow, and turns with the steering" {
  car = Car {
    pose: Pose { at: point(20.0, 24.0), heading: 0.2 },
    controls: Controls { steering: 1.0 },
  }

  var ground = Ground(_ => thick_crust)
  mark(edit ground, car)

  // The front wheels face 45 degrees and the rear ones 11, and a tread goes in steps of 15.
  for (wheel, tread) in [(Wheel.front_left, 3), (Wheel.rear_right, 1)] {
    pose = car.wheel_pose(wheel)
    for spot in spots_around(pose.at, 0.5) {
      local = (spot.centre() - pose.at).rotate(direction(-pose.heading)).abs()
      if local.x < 0.22 and local.y < 0.09 { expect ground.soil_at(spot).tread == tread }
      if local.x > 0.23 or local.y > 0.15 { expect ground.soil_at(spot).tread is none }
    }
  }
}

test "a spinning wheel scours a crust away, and only then digs the loose silt under it" {
  at = point(20.0, 20.0)
  var ground = Ground(_ => Soil { ..thick_crust, softness: 76, tread: 3 })
  tyre = Tyre { pose: Pose { at }, load: 80, speed: 0.0, slip: 3.0 }

  // This load never overloads the crust. The slip takes 19 kg a tick, and it's gone below 80.
  for _ in 0..48 { tyre.press(edit ground) }
  expect ground.soil_at(Spot.under(at)).strength == 88 and ground.earthworks().dug == 0
  expect ground.soil_at(Spot.under(at)).tread is none
  tyre.press(edit ground)
  expect unmarked(ground.soil_at(Spot.under(at))) == silt(76) and ground.earthworks().dug > 0
}

test "fresh mud loosens a packed track that it lands on" {
  var ground = Ground(_ => Soil { ..silt(80), packing: 720, tread: 0 })
  (rut, track) = (point(20.0, 20.0), point(19.4, 20.0))
  pile(edit ground, Spot.under(rut), [track], 100)
  expect ground.mud_at(Spot.under(track)) == level + 100
  expect ground.soil_at(Spot.under(track)) == Soil { ..silt(80), packing: 670 }
}

test "feathering crosses silt that bogs a car at full throttle" {
  bogged_at = distance_made(72, :floor_it, 20)
  expect bogged_at < 18.0 and distance_made(72, :floor_it, 40) < bogged_at + 0.1
  expect distance_made(72, :feather, 20) > 25.0
}

test "rocking crosses silt that's too wet for feathering" {
  expect distance_made(98, :feather, 50) < 8.0
  expect distance_made(98, :rock, 50) > 16.0
}

test "rocking builds a way out of a hole, and packs a firm track" {
  var trial = Trial(silt(85))
  trial.run(:floor_it, 12)
  hole = trial.car.pose
  expect trial.car.speed() < 0.05 and trial.ground.height_at(hole.place_of(:rear_left)) < -0.25
  trial.run(:rock, 30)
  expect trial.car.pose.at.x > hole.at.x + 6.0
  expect trial.ground.soil_at(Spot.under(hole.place_of(:rear_left))).is_firm()
}

test "a thin crust breaks under a heavy wheel, and bears a light one" {
  crust = Soil { surface: :crust, softness: 70, strength: 280 }
  at = point(20.0, 20.0)
  var ground = Ground(_ => crust)
  for _ in 0..60 {
    Tyre { pose: Pose { at }, load: 280, speed: 1.0, slip: 0.0 }.press(edit ground)
  }

  expect unmarked(ground.soil_at(Spot.under(at))) == crust and ground.earthworks().dug == 0
  for _ in 0..60 {
    Tyre { pose: Pose { at }, load: 290, speed: 1.0, slip: 0.0 }.press(edit ground)
  }

  expect ground.soil_at(Spot.under(at)).surface == :silt and ground.earthworks().dug > 0
}

test "each lake's thin crusts break under a full car, and bear a drained one" {
  strengths = each(Lake.pond, :reservoir, :valley).terrain().mires.filter_map(mire => mire.crust)
  expect not strengths.is_empty()
  for strength in strengths {
    crust = Soil { surface: :crust, softness: 76, strength }
    var full = Trial(crust), drained = Trial(crust)
    drained.car.flood = drained_to(0)
    full.run(:feather, 7)
    drained.run(:feather, 7)
    track = Spot.under(point(16.0, 24.7))
    expect full.ground.soil_at(track).surface == :silt and full.ground.earthworks().dug > 0
    expect drained.car.pose.at.x > 20.0 and drained.ground.soil_at(track).tread == 0
    expect unmarked(drained.ground.soil_at(track)) == crust and drained.ground.earthworks().dug == 0
  }
}

// Silt that's half wet lets a 300 kg wheel down 6.625 cm. A full car has 288 kg on each front wheel
// and 352 kg on each rear one, and an empty car has 198 and 242.
test "each wheel of a standing car sinks by its own load" {
  (litres, loads) = each((400, [288.0, 288.0, 352.0, 352.0]), (0, [198.0, 198.0, 242.0, 242.0]))
  car = Car { pose: Pose { at: point(20.0, 24.0) }, flood: drained_to(litres) }
  var ground = Ground(_ => silt(50))
  for _ in 0..3 * ticks_per_second { mark(edit ground, car) }
  for wheel in Wheel.all {
    // The last millimetre and a half is too slow to make a whole unit in a tick.
    depth = -ground.height_of(Spot.under(car.pose.place_of(wheel))) + 0.0015
    expect depth.is_near(0.06625 * loads[Int(wheel)] / 300.0, 0.0002)
  }
}

test "no wheel digs a plank or a stone" {
  soil = Soil { surface: each(:wood, :stone) }
  var ground = Ground(_ => soil)
  tyre = Tyre { pose: Pose { at: point(20.0, 20.0) }, load: 600, speed: 1.0, slip: 4.0 }
  for _ in 0..60 { tyre.press(edit ground) }
  expect ground.earthworks().dug == 0
  expect unmarked(ground.soil_at(Spot.under(point(20.0, 20.0)))) == soil
}

test "all that a wheel digs stays within reach of it" (degrees: u8, slip: i8, load: Load) {
  at = point(20.0, 20.0)
  var ground = Ground(_ => silt(90))
  pose = Pose { at, heading: F64(degrees).to_radians() }
  for _ in 0..30 {
    Tyre { pose, load, speed: 1.0, slip: F64(slip) / 30.0 }.press(edit ground)
  }

  around = spots_around(at, 1.25)
  expect around.sum(spot => ground.mud_at(spot) - level) == 0
  expect around.sum(spot => max(0, ground.mud_at(spot) - level)) == ground.earthworks().piled
}

test "even thick crust keeps the tyres' prints, and a line of drips between them" {
  var trial = Trial(thick_crust)
  trial.run(:feather, 5)
  expect trial.ground.soil_at(Spot.under(point(10.0, 24.7))).tread == 0
  expect trial.ground.soil_at(Spot.under(point(10.0, 26.0))) == thick_crust
  between = spots_around(point(10.0, 24.0), 0.3).map(spot => trial.ground.soil_at(spot))
  expect between.any(soil => soil.stain > 0) and between.all(soil => soil.tread is none)
}

test "an empty car doesn't drip" {
  var trial = Trial(thick_crust)
  trial.car.flood = drained_to(0)
  trial.run(:feather, 5)
  expect trial.car.pose.at.x > 12.0
  expect spots_around(point(10.0, 24.0), 0.3).all(spot => trial.ground.soil_at(spot) == thick_crust)
}

test "planks carry a car over silt that would stop it" {
  var trial = Trial(silt(100))
  for side in [23.3, 24.7] {
    plank = Slab { pose: Pose { at: point(22.0, side) }, length: 14.0, width: 0.62 }
    cover_ground(edit trial.ground, plank)
  }

  trial.run(:feather, 8)
  expect trial.car.pose.at.x > 28.0 and distance_made(100, :feather, 8) < 6.0
}
