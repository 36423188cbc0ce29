// Keeps the car off the bank and out of whatever is lying on the lake bed.
import ./car { Car, inertia }
import ./chassis { Pose }
import ./grid { Point, point }
import ./terrain { Terrain, ramp }

// For bumping, the car is three overlapping circles, this many metres ahead of its middle.
const circles = [-1.1, 0.0, 1.1]
const radius = 0.8

// A car that's driven against something is left a few millimetres into it. So is one that's hauled
// past it, and its way is checked at every `stride`. Both are in metres.
const brush = 0.003
const stride = 0.01

pub fn keep_clear(edit car: Car, terrain: Terrain) {
  for ahead in circles {
    for obstacle in terrain.obstacles {
      away = car.pose.offset(ahead, 0.0) - obstacle.at
      bounce(edit car, ahead, away, radius + obstacle.kind.radius - away.length())
    }

    centre = car.pose.offset(ahead, 0.0)
    overlap = radius - room_at(centre, terrain)
    if overlap > 0.0 { bounce(edit car, ahead, way_in(centre, terrain), overlap) }
  }
}

// Whether the car is within a hand's breadth of an obstacle or the bank.
pub fn is_up_against_something(car: Car, terrain: Terrain) -> Bool {
  clearance(car.pose, terrain) < 0.1
}

// Whether the car could go straight from one pose to another, turning as it goes, and at most brush
// against things between them.
pub fn is_way_clear(from: Pose, to: Pose, terrain: Terrain) -> Bool {
  steps = from.steps_to(to, stride)
  var step = 1
  while step < steps {
    room = clearance(from.mix(to, F64(step) / F64(steps)), terrain)
    if room < -brush { return false }

    // Nothing can be met in the room that's there. The bank's is only rough, so this skips half of
    // it, and a metre at the most.
    step += 1 + (min(room / 2.0, 1.0) / stride).to_int_clamped(0, steps)
  }

  true
}

// How many metres the car is from the closest obstacle or the bank. It's negative inside one.
fn clearance(pose: Pose, terrain: Terrain) -> F64 {
  var room = F64.infinity()
  for ahead in circles {
    centre = pose.offset(ahead, 0.0)
    room = min(room, room_at(centre, terrain))
    for it in terrain.obstacles { room = min(room, (centre - it.at).length() - it.kind.radius) }
  }

  room - radius
}

// How far a point is from ground that's too steep to drive on. The ramp is the only way up.
fn room_at(at: Point, terrain: Terrain) -> F64 { max(terrain.shore_gap(at), ramp.margin(at)) }

fn way_in(at: Point, terrain: Terrain) -> Point {
  (east, south) = (point(0.1, 0.0), point(0.0, 0.1))
  point(
    room_at(at + east, terrain) - room_at(at - east, terrain),
    room_at(at + south, terrain) - room_at(at - south, terrain),
  )
}

// Moves the car out of an overlap. A glancing blow turns it aside, and a square one stops it.
fn bounce(edit car: Car, ahead: F64, away: Point, overlap: F64) {
  if overlap <= 0.0 { return }
  normal = away.normalize() else point(1.0, 0.0)
  arm = car.pose.offset(ahead, 0.0) - car.pose.at
  car.pose.at += normal * overlap
  closing = -(car.velocity + arm.perpendicular() * car.turn_rate).dot(normal)
  if closing <= 0.0 { return }
  leverage = arm.cross(normal)
  impulse = closing * 1.15 / (1.0 + leverage * leverage / inertia)
  car.velocity += normal * impulse
  car.turn_rate += leverage * impulse / inertia
}
