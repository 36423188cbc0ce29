// Steps and questions that the tests of a crossing share.
import ./car { Controls, ticks_per_second }
import ./chassis { Pose, Wheel }
import ./crossing { Crossing }
import ./grid { Point, point }
import ./lakes { Lake }
import ./terrain { Slab, Terrain, ramp }

// A lake bed that's all thick crust.
pub fn dry_bed(start: Pose) -> Terrain {
  Terrain { seed: 3, start, mires: [], planks: [], obstacles: [] }
}

pub fn hold(edit crossing: Crossing, controls: Controls, seconds: Int) {
  for _ in 0..seconds * ticks_per_second { crossing.advance(controls) }
}

// A fresh crossing, after so many seconds with the pedal on the floor.
pub fn floored(lake: Lake, seconds: Int, steering: F64 = 0.0) -> Crossing {
  var crossing = Crossing(lake.terrain())
  hold(edit crossing, Controls { pedal: 1.0, steering }, seconds)
  crossing
}

// Calls the tractor, and holds the controls until it lets go. Returns where the car is at the call,
// and after each tick.
pub fn be_rescued(edit crossing: Crossing, controls: Controls = Controls {}) -> List<Pose> {
  var poses: List<Pose> = [crossing.car.pose]
  crossing.call_tractor()
  while crossing.stage is :towed(_) {
    if poses.size >= 10 * ticks_per_second { panic("the tractor never let go") }
    crossing.advance(controls)
    poses.push(crossing.car.pose)
  }

  poses
}

pub fn is_about(at: Point, x: F64, y: F64) -> Bool { (at - point(x, y)).length() < 0.1 }

pub fn is_firm_all_round(crossing: Crossing) -> Bool {
  Wheel.all.count(wheel => crossing.car.contact(wheel, crossing.ground).soil.is_firm()) == 4
}

pub fn boards_in(crossing: Crossing) -> List<Slab> {
  crossing.wood.filter(timber => timber.number is none).map(timber => timber.slab)
}

// How many metres the car is inside an obstacle or the bank. It's three circles, 1.6 m wide.
pub fn depth_in_anything(pose: Pose, terrain: Terrain) -> F64 {
  var depth = 0.0
  for ahead in [-1.1, 0.0, 1.1] {
    at = pose.offset(ahead, 0.0)
    depth = max(depth, 0.8 - max(terrain.shore_gap(at), ramp.margin(at)))
    for it in terrain.obstacles {
      depth = max(depth, 0.8 + it.kind.radius - (at - it.at).length())
    }
  }

  depth
}
