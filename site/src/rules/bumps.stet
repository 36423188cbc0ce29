// Keeps the car off the bank and out of whatever is lying on the lake bed.
import ./car { Car, inertia }
import ./grid { Point, point }
import ./terrain { Terrain, ramp }

// For bumping, the car is three overlapping circles, this many metres ahead of its middle.
const circles = [-1.1, 0.0, 1.1]
const radius = 0.8

pub fn keep_clear(edit car: Car, terrain: Terrain) {
  for ahead in circles {
    for obstacle in terrain.obstacles {
      away = car.pose.offset(ahead, 0.0) - obstacle.at
      bounce(edit car, ahead, away, radius + obstacle.kind.radius - away.length())
    }

    centre = car.pose.offset(ahead, 0.0)
    overlap = radius - room_at(centre, terrain)
    if overlap > 0.0 { bounce(edit car, ahead, way_in(centre, terrain), overlap) }
  }
}

// Whether the car is within a hand's breadth of an obstacle or the bank.
pub fn is_up_against_something(car: Car, terrain: Terrain) -> Bool {
  reach = radius + 0.1
  circles.any(ahead => {
    centre = car.pose.offset(ahead, 0.0)
    room_at(centre, terrain) < reach
      or terrain.obstacles.any(it => (centre - it.at).length() < reach + it.kind.radius)
  })
}

// How far a point is from ground that's too steep to drive on. The ramp is the only way up.
fn room_at(at: Point, terrain: Terrain) -> F64 { max(terrain.shore_gap(at), ramp.margin(at)) }

fn way_in(at: Point, terrain: Terrain) -> Point {
  (east, south) = (point(0.1, 0.0), point(0.0, 0.1))
  point(
    room_at(at + east, terrain) - room_at(at - east, terrain),
    room_at(at + south, terrain) - room_at(at - south, terrain),
  )
}

// Moves the car out of an overlap. A glancing blow turns it aside, and a square one stops it.
fn bounce(edit car: Car, ahead: F64, away: Point, overlap: F64) {
  if overlap <= 0.0 { return }
  normal = away.normalize() else point(1.0, 0.0)
  arm = car.pose.offset(ahead, 0.0) - car.pose.at
  car.pose.at += normal * overlap
  closing = -(car.velocity + arm.perpendicular() * car.turn_rate).dot(normal)
  if closing <= 0.0 { return }
  leverage = arm.cross(normal)
  impulse = closing * 1.15 / (1.0 + leverage * leverage / inertia)
  car.velocity += normal * impulse
  car.turn_rate += leverage * impulse / inertia
}
