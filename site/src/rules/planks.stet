// Which plank the player would pick up, or why none.
import ./chassis { Pose, Wheel }
import ./grid { Spot }
import ./wood { Timber }

// How far from the middle of the car a plank can be fetched, in metres.
pub const reach = 8.0

pub table Refusal | words: Str {
  not_started     | "Touch the pedal first, to begin the crossing."
  too_fast        | "The car is going too fast for moving planks."
  under_tow       | "Wait until the tractor has let go."
  already_out     | "The car is out, and needs no more planks."
  roof_full       | "The roof is full."
  none_in_reach   | "There’s no free plank within {reach.to_fixed(0)} m."
}

// Where in `wood` the plank is that a car at this pose would take.
pub fn nearest_plank(wood: [Timber], car: Pose) -> Int? {
  claim if result is some(i) { 0 <= i < wood.size and can_be_taken(wood[i], car) }
  claim (result is none) == every timber in wood { not can_be_taken(timber, car) }
  claim if result is some(i) {
    every other in wood {
      not can_be_taken(other, car)
        or wood[i].slab.distance_to(car.at) <= other.slab.distance_to(car.at)
    }
  }

  var nearest: Int? = none, least = F64.infinity()
  for i, timber in wood {
    distance = timber.slab.distance_to(car.at)
    if distance <= reach and distance < least and is_free(timber, car) {
      (nearest, least) = (i, distance)
    }
  }

  nearest
}

fn is_free(timber: Timber, car: Pose) -> Bool {
  timber.number is not none
    and not Wheel.all.any(wheel => timber.slab.covers(Spot.under(car.place_of(wheel))))
}

// It's a plank and not a board, it's within 8 m, and it has no wheel on it.
pub spec fn can_be_taken(timber: Timber, car: Pose) -> Bool {
  timber.number is not none
    and timber.slab.distance_to(car.at) <= 8.0
    and every wheel: Wheel { not timber.slab.covers(Spot.under(car.place_of(wheel))) }
}
