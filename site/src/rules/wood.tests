import ./chassis { Pose }
import ./grid { point, spots_around }
import ./ruts { Tyre }
import ./soil { Soil, Surface }

const middle = point(20.0, 20.0)

data Site { ground: Ground, wood: List<Timber> = [] }

// Thin crust to the north of the middle, and packed silt to the south.
fn Site.new() -> Site {
  crust = Soil { surface: :crust, softness: 76, strength: 290 }
  silt = Soil { surface: :silt, softness: 90, packing: 500 }
  Site { ground: Ground(spot => if spot.centre().y < middle.y { crust } else { silt }) }
}

fn Site.lay(edit self, heading: F64) {
  slab = Slab { pose: Pose { at: middle, heading }, length: 4.0, width: 0.62 }
  put_down(edit @wood, slab, none, edit @ground)
}

fn Site.lift(edit self, index: Int) { lift(edit @wood, index, edit @ground) }

fn Site.throw_mud(edit self, units: Size) {
  @ground.dig(Spot.under(middle + point(0.9, 0.9)), Spot.under(middle), units)
}

fn Site.spin_a_wheel(edit self, east: F64, south: F64) {
  tyre = Tyre { pose: Pose { at: middle + point(east, south) }, load: 350, speed: 1.0, slip: 2.0 }
  for _ in 0..60 { tyre.press(edit @ground) }
}

test "a plank is ground from end to end, and no farther than its edges" {
  pose = Pose { at: point(20.0, 20.0), heading: each(0.0, 0.6, -2.0) }
  var ground = Ground(_ => Soil { surface: :silt })
  cover_ground(edit ground, Slab { pose, length: 6.0, width: 0.6 })

  // A spot's centre is at most 9 cm from any point in it.
  covered = [(0.0, 0.0), (2.9, 0.2), (2.9, -0.2), (-2.9, 0.2), (-2.9, -0.2)]
  bare = [(3.1, 0.0), (-3.1, 0.0), (0.0, 0.4), (0.0, -0.4)]
  for (places, surface) in [(covered[..], Surface.wood), (bare[..], Surface.silt)] {
    for (ahead, right) in places {
      expect ground.soil_at(Spot.under(pose.offset(ahead, right))).surface == surface
    }
  }
}

test "a plank uncovers the ruts, packing and broken crust that it covered, whatever ran over it" {
  var site = Site()
  site.spin_a_wheel(0.0, -0.2)
  before = site.ground
  expect before.soil_at(Spot.under(middle + point(0.0, -0.2))).surface == :silt
  site.lay(0.0)
  for (east, south) in [(0.0, 0.0), (1.0, 0.5), (-1.0, -0.5)] { site.spin_a_wheel(east, south) }
  (driven, spots) = (site.ground, site.wood[0].slab.spots())
  site.lift(0)
  expect spots.any(spot => driven.mud_at(spot) > before.mud_at(spot))
  for spot in spots {
    expect site.ground.soil_at(spot) == before.soil_at(spot)
    expect site.ground.mud_at(spot) == driven.mud_at(spot) >= before.mud_at(spot)
  }
}

test "where two planks cross, there's wood until both are lifted, in either order" {
  var site = Site()
  before = site.ground
  site.lay(0.0)
  site.lay(1.0)
  site.lift(each(0, 1))
  for spot in spots_around(middle, 3.0) {
    expect site.ground.has_wood_at(spot) == (site.wood[0].slab.margin(spot.centre()) >= 0.0)
  }

  site.lift(0)
  expect spots_around(middle, 3.0).all(spot => site.ground.soil_at(spot) == before.soil_at(spot))
}

test "the plank that's left shows the mud that has been thrown there since it was laid" {
  var site = Site()
  site.throw_mud(400)
  site.lay(0.0)
  site.throw_mud(200)
  site.lay(2.4)
  site.throw_mud(50)
  (lifted, on_top) = each((0, 50), (1, 250))
  site.lift(lifted)
  expect site.ground.mud_on_top(Spot.under(middle)) == on_top
}
