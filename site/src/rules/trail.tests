import ./grid { point }
import ./terrain { Obstacle }

// The car's middle has to stay 1.65 m north or south of this boulder's.
const one_boulder = Terrain {
  seed: 3,
  start: facing_east(20.0, 24.0),
  mires: [],
  planks: [],
  obstacles: [Obstacle { kind: :boulder, at: point(30.0, 24.0) }],
}

fn facing_east(x: F64, y: F64) -> Pose { Pose { at: point(x, y) } }

// The trail of a car that goes from the start to each of these places.
fn trail_by(places: [(F64, F64)]) -> Trail {
  var trail = Trail(one_boulder.start), from = one_boulder.start
  for (x, y) in places {
    for step in 1..=400 {
      trail.extend(from.mix(facing_east(x, y), F64(step) / 400.0), one_boulder)
    }

    from = facing_east(x, y)
  }

  trail
}

test "a car that has gone right round a boulder is hauled straight if nothing is now in the way" {
  trail = trail_by([(30.0, 18.0), (40.0, 24.0), (30.0, 30.0), (22.0, 28.0)])
  expect trail.poses.size == 2 and trail.bends_back(one_boulder).is_empty()
}

test "the way back passes a boulder on the side that the car did, and closely" {
  side = each(-1.0, 1.0)
  trail = trail_by([(30.0, 24.0 + side * 8.0), (55.0, 24.0 + side * 8.0), (40.0, 24.0)])
  bends = trail.bends_back(one_boulder)
  expect not bends.is_empty()
  for bend in bends {
    expect 1.6 < (bend.at.y - 24.0) * side < 2.0 and 27.0 < bend.at.x < 33.0
  }
}

test "rocking makes the trail no longer, and the way back never doubles back" {
  rocks = List.filled_by(each(2, 40), i => (if i % 2 == 0 { 42.0 } else { 36.0 }, 24.0))
  trail = trail_by([(30.0, 20.0), (36.0, 24.0)] + rocks)
  expect trail.poses.size == 3
  eastings = [36.0] + trail.bends_back(one_boulder).map(bend => bend.at.x) + [20.0]
  for i in 1..eastings.size { expect eastings[i] < eastings[i - 1] }
}
