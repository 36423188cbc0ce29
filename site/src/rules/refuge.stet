// The last place where all four wheels stood firm, and the way back to it.
import ./chassis { Pose, Wheel }
import ./grid { Spot }
import ./ground { Ground }
import ./terrain { Terrain }
import ./trail { Trail }

pub type Refuge { pub readonly pose: Pose, trail: Trail }

// The refuge of a car that's standing on it, and so has no way to be taken back.
pub fn Refuge.new(pose: Pose) -> Refuge { Refuge { pose, trail: Trail(pose) } }

pub spec fn Refuge.leads_to(self, car: Pose) -> Bool { @trail.joins(@pose, car) }

pub fn stands_firm(pose: Pose, ground: Ground) -> Bool {
  claim result == every wheel: Wheel { ground.soil_at(Spot.under(pose.place_of(wheel))).is_firm() }

  Wheel.all.all(wheel => ground.soil_at(Spot.under(pose.place_of(wheel))).is_firm())
}

// Moves to the car if that stands firm, and returns whether it does.
pub fn Refuge.move_if_firm(edit self, car: Pose, ground: Ground) -> Bool {
  if not stands_firm(car, ground) { return false }
  self = Refuge(car)
  true
}

// Keeps up with a car that has just been driven a step.
pub fn Refuge.follow(edit self, car: Pose, ground: Ground, terrain: Terrain) {
  if not @move_if_firm(car, ground) { @trail.extend(car, terrain) }
}

// Where a haul from the car back to here has to bend.
pub fn Refuge.bends_back(self, terrain: Terrain) -> List<Pose> { @trail.bends_back(terrain) }
