// How the car moves. Speeds are in metres a second, and forces are in newtons.
import ./chassis { Pose, Weight, Wheel, dry_weight, load_on, plank_weight, planks_on_a_roof }
import ./contact { Contact, Traction }
import ./flood { Flood }
import ./grid { Point, Spot, direction, point }
import ./ground { Ground }

pub const ticks_per_second = 60
pub const tick = 1.0 / F64(ticks_per_second)

const gravity = 9.81

// The engine's push at each rear wheel, which fades to nothing as that wheel nears top speed.
const engine_push = 2000.0
const top_speed = 4.2
const reverse_speed = 3.4

// The turning parts behind each rear wheel resist a change of speed as this many kilograms would.
const drivetrain_mass = 55.0

// What slows a spinning wheel, for each metre a second of slip. It keeps a small mistake small.
const spin_drag = 250.0

// The car's moment of inertia for each kilogram that it weighs.
pub const inertia = 1.9

// How far the front wheels turn, in radians.
const steering_lock = 0.58

// Each runs from -1 to 1. A negative pedal is reverse, and negative steering is to the left.
pub data Controls { pedal: F64 = 0.0, steering: F64 = 0.0 }

// The numbers of the planks that are being carried, with the last to be picked up at the end.
pub type Roof = List<Int> where it.size <= planks_on_a_roof

pub data Car {
  pose: Pose,
  velocity: Point = point(0.0, 0.0),
  turn_rate: F64 = 0.0,
  controls: Controls = Controls {},
  flood: Flood = Flood(),
  roof: Roof = [],
  // For each wheel, how much faster its tread is going than the ground under it.
  slips: [F64; 4] = [0.0; 4],
}

pub fn Car.speed(self) -> F64 { @velocity.length() }

pub fn Car.weight(self) -> Weight {
  claim result == 880 + @flood.litres() + 20 * @roof.size

  dry_weight + @flood.litres() + @roof.size * plank_weight
}

pub fn Car.slip(self, wheel: Wheel) -> F64 { @slips[Int(wheel)] }

pub fn Car.is_spinning(self, wheel: Wheel) -> Bool { @slip(wheel).abs() > 0.8 }

pub fn Car.is_at_rest(self) -> Bool {
  @velocity == point(0.0, 0.0) and @turn_rate == 0.0 and @slips.all(slip => slip == 0.0)
}

// Stands the car at `pose`, with its planks and whatever water it has left.
pub fn Car.park(edit self, pose: Pose) { self = Car { pose, flood: @flood, roof: @roof } }

// Lets one tick pass for a car that's held still.
pub fn Car.idle(edit self, controls: Controls) {
  @controls = controls
  @flood.drain(point(0.0, 0.0), 0.0)
}

pub fn Car.wheel_pose(self, wheel: Wheel) -> Pose {
  turn = if wheel.is_front { @controls.steering * steering_lock } else { 0.0 }
  Pose { at: @pose.place_of(wheel), heading: @pose.heading + turn }
}

pub fn Car.contact(self, wheel: Wheel, ground: Ground) -> Contact {
  claim result.soil == ground.soil_at(Spot.under(@pose.place_of(wheel)))
  claim result.load == load_on(wheel, @weight(), @flood.lean())

  soil = ground.soil_at(Spot.under(@pose.place_of(wheel)))
  Contact(soil, load_on(wheel, @weight(), @flood.lean()))
}

// The four wheels' loads add up to the car, its water and its planks.
pub proof fn wheels_carry_it_all(car: Car, ground: Ground) {
  claim car.contact(:front_left, ground).load
      + car.contact(:front_right, ground).load
      + car.contact(:rear_left, ground).load
      + car.contact(:rear_right, ground).load
    == 880 + car.flood.litres() + 20 * car.roof.size
}

// How far the pedal can go down, forward or in reverse, before a rear wheel starts to spin or is
// kept spinning.
pub fn Car.safe_pedal(self, ground: Ground, is_reverse: Bool) -> F64 {
  min(
    @safe_pedal_for(:rear_left, ground, is_reverse),
    @safe_pedal_for(:rear_right, ground, is_reverse),
  )
}

// In a bend the inner wheel is the slower, and so the engine pushes it harder.
fn Car.safe_pedal_for(self, wheel: Wheel, ground: Ground, is_reverse: Bool) -> F64 {
  most = F64(@contact(wheel, ground).most_along(@is_spinning(wheel)))
  speed = @velocity_of(wheel).dot(direction(@pose.heading))
  full_push = drive(if is_reverse { -1.0 } else { 1.0 }, speed).abs()
  if most >= full_push { 1.0 } else { most / full_push }
}

// Moves the car on by one tick.
pub fn Car.roll(edit self, controls: Controls, ground: Ground) {
  // The four wheels' pushes are all that move the car, and they move what it weighs now.
  spec steered = Car { ..old self, controls }
  spec total = steered.pushes(Wheel.all, ground)
  spec weight = F64(dry_weight + old @flood.litres() + 20 * old @roof.size)
  claim identical(@velocity, old @velocity + total.0 * (tick / weight))
  claim identical(@turn_rate, old @turn_rate + total.1 * tick / (weight * inertia))

  // Whether a wheel spins depends on its own ground and load too.
  claim every wheel: Wheel {
    identical(@slip(wheel), steered.turn_wheel(wheel, steered.contact(wheel, ground)).slip)
  }

  @controls = controls
  var force = point(0.0, 0.0), torque = 0.0, slips = [0.0; 4]
  for done, wheel in Wheel.all {
    // The forces and the slips are right for the wheels that are done.
    invariant identical((force, torque), @pushes(Wheel.all[..done], ground))
    invariant every earlier: Wheel {
      Int(earlier) >= done
        or identical(slips[Int(earlier)], @turn_wheel(earlier, @contact(earlier, ground)).slip)
    }

    contact = @contact(wheel, ground)
    turning = @turn_wheel(wheel, contact)
    slips[Int(wheel)] = turning.slip
    push = turning.traction + @ground_force(wheel, contact, ground)
    force += push
    torque += (@pose.place_of(wheel) - @pose.at).cross(push)
  }

  mass = F64(@weight())
  @slips = slips
  @velocity += force * (tick / mass)
  @turn_rate += torque * tick / (mass * inertia)
  @pose = Pose { at: @pose.at + @velocity * tick, heading: @pose.heading + @turn_rate * tick }
  @flood.drain((force / mass).rotate(direction(-@pose.heading)), @speed())
}

// The sum of the forces on some wheels, and the sum of their moments about the car's middle. Each
// force comes from that wheel's own contact.
spec fn Car.pushes(self, wheels: [Wheel], ground: Ground) -> (Point, F64) {
  wheel = wheels.last() else return (point(0.0, 0.0), 0.0)
  (force, torque) = @pushes(wheels[..wheels.size - 1], ground)
  own = @contact(wheel, ground)
  push = @turn_wheel(wheel, own).traction + @ground_force(wheel, own, ground)
  (force + push, torque + (@pose.place_of(wheel) - @pose.at).cross(push))
}

pub fn Car.velocity_of(self, wheel: Wheel) -> Point {
  @velocity + (@pose.place_of(wheel) - @pose.at).perpendicular() * @turn_rate
}

fn drive(pedal: F64, tread_speed: F64) -> F64 {
  limit = if pedal < 0.0 { -reverse_speed } else { top_speed }
  revs = (tread_speed / limit).clamp(0.0, 1.0)
  pedal * engine_push * (1.0 - revs * revs * revs)
}

// What one tick does at a tyre: the force that it gets from the ground, and the slip that's left.
data Turning { traction: Point, slip: F64 }

// Whatever the engine gives that the ground can't take goes into spinning the wheel.
fn Car.turn_wheel(self, wheel: Wheel, contact: Contact) -> Turning {
  // The force that reaches the car is within this contact's grip, along the tyre and across it.
  claim last Contact.traction(contact, is_spinning: @is_spinning(wheel)) returned given
    and identical(
      result.traction,
      point(F64(given.along), F64(given.across)).rotate(direction(@wheel_pose(wheel).heading)),
    )

  rolling = direction(@wheel_pose(wheel).heading)
  velocity = @velocity_of(wheel)
  tread_speed = velocity.dot(rolling) + @slip(wheel)
  engine = if wheel.is_front { 0.0 } else { drive(@controls.pedal, tread_speed) }
  wanted = Traction {
    along: newtons(engine + @slip(wheel) * (drivetrain_mass / tick - spin_drag)),
    across: newtons(-rolling.cross(velocity) * F64(contact.load) * 0.6 / tick),
  }

  traction = contact.traction(wanted, @is_spinning(wheel))
  Turning {
    traction: point(F64(traction.along), F64(traction.across)).rotate(rolling),
    slip: F64(wanted.along - traction.along) * tick / drivetrain_mass,
  }
}

fn newtons(force: F64) -> Int { force.round().to_int_clamped(-100_000, 100_000) }

// The slope under a wheel, which rolls it back into its rut, and the drag that slows it.
fn Car.ground_force(self, wheel: Wheel, contact: Contact, ground: Ground) -> Point {
  load = F64(contact.load)
  velocity = @velocity_of(wheel)
  downhill = slope_under(@wheel_pose(wheel), ground) * (-load * gravity)
  coasting = 0.07 * (1.0 - min(@controls.pedal.abs() * 8.0, 1.0))
  drag = (drag_share(contact, velocity.length()) + coasting) * load * gravity

  // Drag can stop a wheel and hold it on a gentle slope, but it can't push it backward.
  to_stop = velocity * (-load * 0.6 / tick) - downhill
  downhill + to_stop.normalize_or_zero() * min(drag, to_stop.length())
}

// The share of its load that holds a rolling wheel back. Loose, wet silt sucks at a tyre, and the
// more so the faster it goes.
fn drag_share(contact: Contact, speed: F64) -> F64 {
  if contact.soil.surface != :silt { return 0.025 }
  wetness = F64(contact.soil.softness) / 100.0
  looseness = 1.0 - F64(contact.soil.packing) / 1000.0
  0.025 + wetness * looseness * (0.005 + 0.06 * speed)
}

// The rise in each metre, pointing uphill.
fn slope_under(wheel: Pose, ground: Ground) -> Point {
  ahead = ground.height_at(wheel.offset(0.25, 0.0)) - ground.height_at(wheel.offset(-0.25, 0.0))
  right = ground.height_at(wheel.offset(0.0, 0.15)) - ground.height_at(wheel.offset(0.0, -0.15))
  rise = point(ahead, right) / 0.5
  rise.map(part => part.clamp(-0.6, 0.6)).rotate(direction(wheel.heading))
}
