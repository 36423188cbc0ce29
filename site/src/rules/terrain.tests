import ./soil { Surface }

test "a plank is ground from end to end, and no farther than its edges" {
  pose = Pose { at: point(20.0, 20.0), heading: each(0.0, 0.6, -2.0) }
  var ground = Ground(_ => Soil { surface: :silt })
  lay_plank(edit ground, Slab { pose, length: 6.0, width: 0.6 })

  // A spot's centre is at most 9 cm from any point in it.
  covered = [(0.0, 0.0), (2.9, 0.2), (2.9, -0.2), (-2.9, 0.2), (-2.9, -0.2)]
  bare = [(3.1, 0.0), (-3.1, 0.0), (0.0, 0.4), (0.0, -0.4)]
  for (places, surface) in [(covered[..], Surface.plank), (bare[..], Surface.silt)] {
    for (ahead, right) in places {
      expect ground.soil_at(Spot.under(pose.offset(ahead, right))).surface == surface
    }
  }
}
