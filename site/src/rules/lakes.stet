// The four lakes, from the easiest to the hardest.
import ./chassis { Pose }
import ./grid { point }
import ./terrain { Mire, Obstacle, ObstacleKind, Slab, Terrain }

pub table Lake | title: Str           | blurb: Str {
  pond         | "Miller’s Pond"      | "A stream bed and a wallow. A light foot will do it."
  reservoir    | "Heron Reservoir"    | "Deeper silt, and a crust that won’t bear a full car."
  valley       | "The Drowned Valley" | "Mire from end to end. Find the planks, or rock."
  clay_pit     | "The Clay Pit"       | "Wet clay, and no way round. Take the planks with you."
}

pub fn Lake.next(self) -> Lake? { Lake.all.get(Int(self) + 1) }

pub fn Lake.terrain(self) -> Terrain {
  match self {
    :pond => millers_pond()
    :reservoir => heron_reservoir()
    :valley => drowned_valley()
    :clay_pit => clay_pit()
  }
}

fn millers_pond() -> Terrain {
  Terrain {
    seed: 3,
    start: pose(13.0, 25.0, -8.0),
    mires: [
      mire((19.0, 33.0), (24.0, 31.0), 4.5, 62),
      mire((41.0, 0.0), (37.0, 22.0), 9.0, 77),
      mire((37.0, 22.0), (44.0, 48.0), 9.0, 77),
      mire((62.0, 21.0), (65.0, 31.0), 6.5, 86),
      Mire { ..mire((60.0, 10.0), (66.0, 13.0), 4.0, 76), crust: 300 },
    ],
    planks: runway(pose(34.5, 14.5, 4.0), 6.0)
      + runway(pose(62.5, 26.5, -6.0), 7.0)
      + raft(pose(43.0, 33.0, 15.0))
      + [plank(pose(19.5, 20.0, 50.0), 3.2), plank(pose(52.0, 20.0, -30.0), 3.6)],
    obstacles: scatter(:boulder, [(24.0, 15.0), (54.0, 35.0), (9.0, 18.0)])
      + scatter(:rock, [(25.4, 16.0), (16.0, 30.0), (53.0, 13.0), (71.0, 35.0), (10.2, 19.0)])
      + scatter(:stump, [(29.0, 37.0), (50.5, 28.5), (71.0, 15.0)])
      + scatter(:barrel, [(10.0, 29.5), (35.0, 28.5)])
      + jetty_posts(),
  }
}

fn heron_reservoir() -> Terrain {
  Terrain {
    seed: 11,
    start: pose(11.0, 28.0, -20.0),
    mires: [
      mire((27.0, 0.0), (24.0, 16.0), 7.0, 84),
      Mire { ..mire((24.0, 18.0), (26.0, 32.0), 6.0, 76), crust: 305 },
      mire((27.0, 35.0), (23.0, 48.0), 6.5, 80),
      mire((50.0, 0.0), (45.0, 24.0), 9.0, 92),
      mire((45.0, 24.0), (52.0, 48.0), 9.0, 92),
      Mire { ..mire((66.0, 6.0), (68.0, 18.0), 5.0, 76), crust: 285 },
      mire((68.0, 24.0), (66.0, 44.0), 5.5, 86),
    ],
    planks: runway(pose(42.5, 15.0, -8.0), 6.0)
      + runway(pose(50.5, 14.4, 4.0), 5.0)
      + raft(pose(47.0, 30.0, -10.0))
      + runway(pose(26.0, 37.0, 0.0), 6.0)
      + [plank(pose(15.0, 21.0, 70.0), 3.0), plank(pose(67.5, 27.0, -15.0), 4.5)],
    obstacles: scatter(:boulder, [
      (34.0, 20.0), (58.0, 31.0), (16.0, 35.0), (59.0, 9.0), (59.5, 24.2),
    ])
      + scatter(:rock, [(35.0, 18.8), (17.3, 35.6), (72.0, 33.0), (8.0, 22.0), (60.0, 25.6)])
      + scatter(:stump, [(35.0, 33.0), (37.0, 10.0), (58.0, 13.5), (17.0, 14.0), (46.0, 38.0)])
      + scatter(:barrel, [(44.0, 19.5), (62.0, 37.0)])
      + jetty_posts(),
  }
}

fn drowned_valley() -> Terrain {
  Terrain {
    seed: 20,
    start: pose(10.0, 22.0, 15.0),
    mires: [
      mire((24.0, 0.0), (25.0, 48.0), 9.0, 88),
      mire((28.0, 10.0), (60.0, 8.0), 9.0, 100),
      mire((28.0, 39.0), (60.0, 41.0), 9.0, 100),
      Mire { ..mire((37.0, 20.0), (40.0, 28.0), 4.0, 76), crust: 290 },
      mire((56.0, 0.0), (54.0, 48.0), 10.0, 98),
      mire((70.0, 8.0), (69.0, 40.0), 5.5, 84),
    ],
    planks: runway(pose(21.0, 28.0, 12.0), 5.5)
      + raft(pose(28.5, 29.0, -5.0))
      + raft(pose(51.0, 19.0, -12.0))
      + runway(pose(58.5, 18.5, 6.0), 5.0)
      + runway(pose(53.0, 32.0, 10.0), 6.0)
      + [plank(pose(25.0, 17.0, -20.0), 4.5), plank(pose(69.0, 21.0, 20.0), 4.0)],
    obstacles: wall((35.0, 15.0), (41.0, 14.0))
      + wall((41.0, 14.0), (41.6, 17.5))
      + wall((43.5, 22.6), (44.0, 27.5))
      + wall((37.0, 32.5), (43.0, 31.5))
      + scatter(:boulder, [(13.0, 15.0), (64.5, 29.0)])
      + scatter(:stump, [(22.0, 11.0), (31.0, 36.0), (48.0, 10.0), (60.0, 36.0), (12.0, 31.0)])
      + scatter(:barrel, [(47.0, 28.0), (62.0, 13.0)])
      + jetty_posts(),
  }
}

fn clay_pit() -> Terrain {
  Terrain {
    seed: 7,
    setting: :brickworks,
    start: pose(11.0, 24.0, 0.0),
    mires: [mire((45.0, 0.0), (45.0, 48.0), 26.0, 100)],
    // These can be reached from the start, and from where a car that has passed them first stalls.
    planks: [plank(pose(19.0, 21.0, 5.0), 8.0), plank(pose(18.6, 27.2, -8.0), 8.0)],
    obstacles: scatter(:boulder, [(33.0, 11.0), (57.0, 36.0)])
      + scatter(:barrel, [(8.0, 30.0), (8.8, 30.5), (41.0, 32.0), (62.0, 15.0)])
      + jetty_posts(),
  }
}

fn pose(x: F64, y: F64, degrees: F64) -> Pose {
  Pose { at: point(x, y), heading: degrees.to_radians() }
}

fn mire(from: (F64, F64), to: (F64, F64), radius: F64, wetness: Int) -> Mire {
  Mire { from: point(from.0, from.1), to: point(to.0, to.1), radius, wetness }
}

fn plank(place: Pose, length: F64) -> Slab { Slab { pose: place, length, width: 0.62 } }

// Two planks that happen to lie as far apart as the car's wheels.
fn runway(place: Pose, length: F64) -> List<Slab> {
  [
    plank(Pose { at: place.offset(0.3, -0.72), heading: place.heading + 0.015 }, length),
    plank(Pose { at: place.offset(-0.3, 0.72), heading: place.heading - 0.02 }, length),
  ]
}

// A piece of an old jetty, with room for the whole car.
fn raft(place: Pose) -> List<Slab> {
  [(0.2, -1.2), (-0.15, -0.6), (0.1, 0.0), (-0.25, 0.6), (0.15, 1.2)].map(
    ((ahead, right)) => plank(Pose { ..place, at: place.offset(ahead, right) }, 4.6)
  )
}

fn scatter(kind: ObstacleKind, places: [(F64, F64)]) -> List<Obstacle> {
  places.map(((x, y)) => Obstacle { kind, at: point(x, y) })
}

fn wall(from: (F64, F64), to: (F64, F64)) -> List<Obstacle> {
  (first, last) = (point(from.0, from.1), point(to.0, to.1))
  stones = ((last - first).length() / 0.75).to_int_clamped(1, 50)
  List.filled_by(stones, i => Obstacle { kind: :rock, at: first.mix(last, F64(i) / F64(stones)) })
}

fn jetty_posts() -> List<Obstacle> {
  scatter(:post, [
    (75.0, 18.0), (77.5, 18.0), (80.0, 18.0), (75.0, 19.6), (77.5, 19.6), (80.0, 19.6),
  ])
}
