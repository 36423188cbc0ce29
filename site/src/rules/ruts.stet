// What a wheel does to the ground: it cracks the crust, sinks, pushes up ridges, packs a track and,
// if it spins, digs a hole. All the mud that it moves goes through `Ground.dig`.
import math { pi }
import ./car { Car, tick }
import ./chassis { Load, Pose, Wheel, flooded_litres, load_on }
import ./grid { Point, Spot, direction, spots_around }
import ./ground { Ground, keeps_wood, units_per_metre }
import ./soil { Soil }

// A tyre's footprint fades out this many metres from its middle.
const half_length = 0.28
const half_width = 0.2

// A spinning wheel can't dig deeper than this, since by then the axle is on the ground.
const deepest_hole = 0.3

// Where flung mud may land: how many metres away, and how many times wider than the tyre.
const throws = [(0.6, 3.0), (0.85, 4.5), (0.75, 0.9)]

// A crust that's been worn this thin has gone.
const least_strength = 80

// One wheel, as the ground feels it.
pub data Tyre { pose: Pose, load: Load, speed: F64, slip: F64 }

// Leaves one tick's marks under all four wheels.
pub fn mark(edit ground: Ground, car: Car) {
  // Each wheel presses once, where it is, and with its own load, speed and slip.
  claim Tyre.press.calls.size == 4
  claim before Tyre.press(tyre, _) {
    Wheel.all.get(Tyre.press.calls.size) is some(wheel) and is_tyre_of(car, wheel, tyre)
  }

  // Nothing else digs.
  claim never uses Ground.dig except [Tyre.press]

  // No ground gives way if it can bear each of the four.
  claim car_spares(car, old ground, ground)

  // Wheels neither make wood nor wear it away, and can't touch the soil under it.
  claim keeps_wood(old ground, ground)

  for done, wheel in Wheel.all {
    // Each wheel that's done has pressed once, and has spared whatever could bear it.
    invariant Tyre.press.calls.size == done
    invariant car_spares(car, old ground, ground)

    tyre = Tyre {
      pose: car.wheel_pose(wheel),
      load: car.contact(wheel, ground).load,
      speed: car.velocity_of(wheel).length(),
      slip: car.slip(wheel),
    }

    tyre.press(edit ground)
  }

  drip(edit ground, car)
}

spec fn is_tyre_of(car: Car, wheel: Wheel, tyre: Tyre) -> Bool {
  identical(tyre.pose, car.wheel_pose(wheel))
    and identical(tyre.pose.at, car.pose.place_of(wheel))
    and tyre.load == load_on(wheel, car.weight(), car.flood.lean())
    and identical(tyre.speed, car.velocity_of(wheel).length())
    and identical(tyre.slip, car.slip(wheel))
}

// Wood and stone bear any wheel. A crust bears one that's within its strength, and isn't slipping.
spec fn bears(soil: Soil, load: Int, slip: F64) -> Bool {
  match soil.surface {
    :wood | :stone => true
    :crust => soil.strength >= max(load, least_strength) and slip == 0.0
    :silt => false
  }
}

spec fn is_intact(before: Soil, after: Soil) -> Bool {
  after.surface == before.surface and after.strength == before.strength
}

spec fn Tyre.spares(self, before: Ground, after: Ground) -> Bool {
  every spot: Spot {
    soil = before.soil_at(spot)
    is_intact(soil, after.soil_at(spot)) or not bears(soil, @load, @slip)
  }
}

spec fn car_spares(car: Car, before: Ground, after: Ground) -> Bool {
  every spot: Spot {
    soil = before.soil_at(spot)
    is_intact(soil, after.soil_at(spot)) or any wheel: Wheel {
      not bears(soil, load_on(wheel, car.weight(), car.flood.lean()), car.slip(wheel))
    }
  }
}

// The water that runs out leaves a wandering line, which fades as the car empties.
fn drip(edit ground: Ground, car: Car) {
  wander = (car.pose.at.x * 2.3).sin() * (car.pose.at.x + car.pose.at.y * 3.0).sin() * 0.25
  spot = Spot.under(car.pose.offset(-1.6, wander))
  soil = ground.soil_at(spot)
  stain = min(1000, soil.stain + 450 * car.flood.litres() / flooded_litres)
  ground.set_soil(spot, Soil { ..soil, stain })
}

pub fn Tyre.press(self, edit ground: Ground) {
  claim @spares(old ground, ground)
  claim keeps_wood(old ground, ground)

  to_local = direction(-@pose.heading)
  for spot in spots_around(@pose.at, half_length) {
    invariant @spares(old ground, ground)

    local = (spot.centre() - @pose.at).rotate(to_local)
    share = fade(local.x, half_length) * fade(local.y, half_width)
    if share == 0.0 { continue }
    ground.set_soil(spot, @printed(@worked(ground.soil_at(spot), share), share))
    @sink(edit ground, spot, local, share)
    @churn(edit ground, spot, local, share)
  }
}

// How much of the tyre's weight a spot feels, from all of it in the middle to none at the edge.
fn fade(distance: F64, edge: F64) -> F64 { ((edge - distance.abs()) / 0.11).clamp(0.0, 1.0) }

// The harm that wheelspin does. A little is forgiven, and a lot isn't.
fn Tyre.fury(self) -> F64 { @slip.abs().powi(3) / 7.0 }

fn Tyre.worked(self, soil: Soil, share: F64) -> Soil {
  claim if bears(soil, @load, @slip) { result == soil }
  claim (result.surface == :wood) == (soil.surface == :wood)

  match soil.surface {
    :crust => @cracked(soil, share)
    :silt => @packed(soil, share)
    :wood | :stone => soil
  }
}

// A rolling tyre leaves its tread, and a spinning one wipes that out.
fn Tyre.printed(self, soil: Soil, share: F64) -> Soil {
  if share < 0.5 { return soil }
  way = (@pose.heading / pi * 12.0).round().floor_mod(12.0).to_int_clamped(0, 11)
  Soil { ..soil, stain: max(soil.stain, 380), tread: if @slip.abs() < 1.0 { way } else { none } }
}

// A crust gives way under more than it can bear, and a spinning wheel scours it away.
fn Tyre.cracked(self, crust: Soil, share: F64) -> Soil {
  // What a broken crust uncovers is loose silt, as wet as it lay underneath.
  claim result == Soil { ..crust, strength: result.strength }
    or result == Soil { surface: :silt, softness: crust.softness }

  overload = if @load > crust.strength { 8.0 + F64(@load - crust.strength) * 0.5 } else { 0.0 }
  strength = crust.strength - ((overload + @fury() * 5.0) * share).to_int_clamped(0, 1000)
  if strength < least_strength { return Soil { surface: :silt, softness: crust.softness } }
  Soil { ..crust, strength }
}

// Rolling packs silt, and spinning tears it up again. The wettest silt takes the most passes.
fn Tyre.packed(self, silt: Soil, share: F64) -> Soil {
  rate = 900.0 - 5.5 * F64(silt.softness)
  change = (@speed * rate - @fury() * 1100.0) * tick * share
  Soil { ..silt, packing: (F64(silt.packing) + change).round().to_int_clamped(0, 1000) }
}

// How deep the wheel settles before the soil bears it, in metres.
fn Tyre.bearing_depth(self, soil: Soil) -> F64 {
  if soil.surface != :silt { return 0.0 }
  wetness = F64(soil.softness) / 100.0
  (0.035 + 0.125 * wetness * wetness) * F64(@load) / 300.0
}

// Squeezes out the mud that's higher than the wheel will settle, into a ridge beside the track.
fn Tyre.sink(self, edit ground: Ground, spot: Spot, local: Point, share: F64) {
  excess = ground.height_of(spot) + @bearing_depth(ground.soil_at(spot)) * share
  units = units_in(excess * share * (4.0 + 5.0 * @speed) * tick)
  if units == 0 { return }
  side = if local.y < 0.0 { -1.0 } else { 1.0 }
  ridge = [0.27, 0.39, 0.51].map(out => @pose.offset(local.x, out * side))
  pile(edit ground, spot, ridge, units)
}

// A spinning wheel scoops out the silt under it, and flings that the way its tread is going.
fn Tyre.churn(self, edit ground: Ground, spot: Spot, local: Point, share: F64) {
  soil = ground.soil_at(spot)
  if soil.surface != :silt { return }
  room = (1.0 + ground.height_of(spot) / deepest_hole).clamp(0.0, 1.0)
  rate = 0.03 + 0.0002 * F64(soil.softness)
  units = units_in(@fury() * rate * room * share * tick)
  if units == 0 { return }
  fan = throws.map(((far, spread)) => @pose.offset(local.x - far.copysign(@slip), local.y * spread))
  pile(edit ground, spot, fan, units)
}

fn units_in(metres: F64) -> Size { (metres * units_per_metre).to_int_clamped(0, 1000) }

// Digs mud from the rut, and drops it on the first of `places` unless a later one is much lower, so
// that a heap spreads as it grows. Fresh mud loosens what it lands on.
fn pile(edit ground: Ground, rut: Spot, places: [Point], units: Size) {
  var heap = rut, lowest = Int.max_value()
  for order, place in places {
    spot = rut.toward(Spot.under(place))
    height = ground.mud_at(spot) + order * 300
    if height < lowest { (heap, lowest) = (spot, height) }
  }

  ground.dig(rut, heap, units)
  soil = ground.soil_at(heap)
  ground.set_soil(heap, Soil { ..soil, packing: max(0, soil.packing - units / 2), tread: none })
}
