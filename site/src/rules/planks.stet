// Which plank the player would pick up, and where one would be laid.
import ./car { Car }
import ./chassis { Pose, Wheel }
import ./grid { Spot }
import ./ground { Ground }
import ./terrain { Slab, Terrain, ramp }
import ./wood { Timber }

// How far from the middle of the car a plank can be fetched, in metres.
pub const reach = 8.0

// How many metres of a plank are left behind the wheel that it's laid under.
const heel = 0.5

pub table Refusal | words: Str {
  not_started     | "Touch the pedal first, to begin the crossing."
  too_fast        | "The car is going too fast for moving planks."
  under_tow       | "Wait until the tractor has let go."
  already_out     | "The car is out, and needs no more planks."
  roof_full       | "The roof is full."
  none_in_reach   | "There’s no free plank within {reach.to_fixed(0)} m."
  roof_empty      | "The roof is empty."
  on_wood         | "Both rear wheels are on wood already."
  obstacle        | "The plank would run into something."
  bank            | "The plank would run into the bank."
  ramp            | "The plank would run onto the ramp."
}

// Where in `wood` the plank is that a car at this pose would take.
pub fn nearest_plank(wood: [Timber], car: Pose) -> Int? {
  claim if result is some(i) { 0 <= i < wood.size and can_be_taken(wood[i], car) }
  claim (result is none) == every timber in wood { not can_be_taken(timber, car) }
  claim if result is some(i) {
    every other in wood {
      not can_be_taken(other, car)
        or wood[i].slab.distance_to(car.at) <= other.slab.distance_to(car.at)
    }
  }

  var nearest: Int? = none, least = F64.infinity()
  for i, timber in wood {
    invariant if nearest is some(best) {
      0 <= best < i
        and can_be_taken(wood[best], car)
        and identical(least, wood[best].slab.distance_to(car.at))
    } else {
      least == F64.infinity()
    }

    invariant every other in wood[..i] {
      not can_be_taken(other, car)
        or (nearest is not none and least <= other.slab.distance_to(car.at))
    }

    distance = timber.slab.distance_to(car.at)
    if distance <= reach and distance < least and is_free(timber, car) {
      (nearest, least) = (i, distance)
    }
  }

  nearest
}

fn is_free(timber: Timber, car: Pose) -> Bool {
  claim (result and timber.slab.distance_to(car.at) <= reach) == can_be_taken(timber, car)

  timber.number is not none
    and not Wheel.all.any(wheel => timber.slab.covers(Spot.under(car.place_of(wheel))))
}

// It's a plank and not a board, it's within 8 m, and it has no wheel on it.
pub spec fn can_be_taken(timber: Timber, car: Pose) -> Bool {
  timber.number is not none
    and timber.slab.distance_to(car.at) <= 8.0
    and every wheel: Wheel { not timber.slab.covers(Spot.under(car.place_of(wheel))) }
}

// Of the rear wheels that aren't on wood, the one with less grip, or the left on a tie.
pub fn wheel_in_need(car: Car, ground: Ground) -> Wheel? {
  spec on_left = car.contact(:rear_left, ground)
  spec on_right = car.contact(:rear_right, ground)
  claim (result is none) == (on_left.soil.surface == :wood and on_right.soil.surface == :wood)
  claim if result is some(wheel) {
    not wheel.is_front and car.contact(wheel, ground).soil.surface != :wood
  }

  claim if on_left.soil.surface != :wood and on_right.soil.surface != :wood {
    (result == Wheel.rear_right) == (on_right.grip < on_left.grip)
  }

  [Wheel.rear_left, :rear_right]
    .filter(wheel => car.contact(wheel, ground).soil.surface != :wood)
    .min_by(wheel => car.contact(wheel, ground).grip)
}

// Where this plank would lie, if it were laid now.
pub fn place_for(plank: Slab, car: Car, ground: Ground, terrain: Terrain) -> Slab {
  claim if succeeds { identical(result, Slab { ..plank, pose: result.pose }) }
  claim if succeeds { identical(result.pose.heading, car.pose.heading) }

  wheel = wheel_in_need(car, ground) else fail Refusal.on_wood
  at = car.pose.offset(wheel.ahead - heel + plank.length / 2.0, wheel.right)
  place = Slab { ..plank, pose: Pose { ..car.pose, at } }
  if terrain.obstacles.any(it => place.distance_to(it.at) <= it.kind.radius) {
    fail Refusal.obstacle
  }

  if place.touches(ramp) { fail Refusal.ramp }

  // The bank bends so gently that it can't come a millimetre in between two of these points.
  if place.edge(0.1).any(it => terrain.shore_gap(it) <= 0.0) { fail Refusal.bank }
  place
}
