// The way that the car has come since it last stood firm, with every needless stretch left out.
import ./bumps { is_way_clear }
import ./chassis { Pose }
import ./terrain { Terrain }

// The car can go straight from each pose to the next.
pub type Trail { poses: List<Pose> }
  claim @poses.size >= 1

pub fn Trail.new(start: Pose) -> Trail { Trail { poses: [start] } }

pub spec fn Trail.joins(self, start: Pose, end: Pose) -> Bool {
  identical(@poses[0], start) and identical(@poses[@poses.size - 1], end)
}

// Goes on to a pose that's just a step from the last. It's joined to the earliest one that it can
// be, so rocking and circling leave nothing behind.
pub fn Trail.extend(edit self, pose: Pose, terrain: Terrain) {
  if @poses.find_where(earlier => is_way_clear(pose, earlier, terrain)) is some(i) {
    @poses.truncate(i + 1)
  }

  @poses.push(pose)
}

// Where a haul from the trail's end to its start has to bend. The trail itself bends wherever the
// car happened to pass behind something, so it's first pulled tight from each end in turn.
pub fn Trail.bends_back(self, terrain: Terrain) -> List<Pose> {
  poses = @retraced(terrain).retraced(terrain).retraced(terrain).poses
  if poses.size <= 2 { [] } else { poses[1..poses.size - 1] }
}

// The trail of a car that follows this one backward, a quarter of a metre at a time.
fn Trail.retraced(self, terrain: Terrain) -> Trail {
  if @poses.size <= 2 { return Trail { poses: @poses.reversed() } }
  var back = Trail(@poses[@poses.size - 1])
  for i in reverse 1..@poses.size {
    (from, to) = (@poses[i], @poses[i - 1])
    steps = from.steps_to(to, 0.25)
    for step in 1..steps { back.extend(from.mix(to, F64(step) / F64(steps)), terrain) }
    back.extend(to, terrain)
  }

  back
}
