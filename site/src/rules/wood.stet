// The wood that's lying on the lake bed, where one piece may cross another. A plank is a piece that
// the player can move, a board is one that the tractor laid, and a timber is either.
import ./grid { Spot }
import ./ground { Ground, is_same_bed, level }
import ./terrain { Slab, Terrain }

pub type Timber {
  pub readonly slab: Slab,
  // Which of the terrain's planks this is. One of the tractor's boards has none.
  pub readonly number: Int?,
  // How many units above the first level the mud stood at each of its spots when it was laid. Any
  // more is on top of it. A spot's `Soil.laid_on` only has the top piece's figure, so `lift` needs
  // this one when that piece comes off.
  laid_on: Map<Spot, Int>,
}

// A piece of wood that has just been laid on this ground.
pub fn Timber.new(slab: Slab, number: Int?, ground: Ground) -> Timber {
  claim identical(result.slab, slab) and result.number == number

  Timber {
    slab,
    number,
    laid_on: Map.of(slab.spots(), spot => (spot, ground.mud_at(spot) - level)),
  }
}

spec fn lies_at(wood: [Timber], spot: Spot) -> Bool {
  opaque

  wood.any(timber => timber.slab.covers(spot))
}

// The wheels find wood just where wood lies.
pub spec fn lies_on(wood: [Timber], ground: Ground) -> Bool {
  every spot: Spot { ground.has_wood_at(spot) == lies_at(wood, spot) }
}

// The only change is that some spots have been covered with wood. No mud has moved.
pub spec fn only_gains_wood(before: Ground, after: Ground) -> Bool {
  every spot: Spot {
    after.mud_at(spot) == before.mud_at(spot)
      and (after.soil_at(spot) == before.soil_at(spot) or after.soil_at(spot).surface == :wood)
  }
}

// The lake bed before anything has driven on it, with its planks where they were stranded.
pub fn untouched_ground(terrain: Terrain) -> Ground {
  claim every spot: Spot {
    result.has_wood_at(spot) == terrain.planks.any(plank => plank.covers(spot))
  }

  var ground = terrain.bare_ground()
  for plank in terrain.planks { cover_ground(edit ground, plank) }
  ground
}

// Makes the ground wood wherever a slab covers it.
pub fn cover_ground(edit ground: Ground, slab: Slab) {
  claim only_gains_wood(old ground, ground) and is_same_bed(old ground, ground)
  claim every spot: Spot {
    ground.has_wood_at(spot) == ((old ground).has_wood_at(spot) or slab.covers(spot))
  }

  // The wood is clean, whether it's laid on a heap or over a hole.
  claim every spot: Spot {
    ground.soil_at(spot) == (old ground).soil_at(spot) or ground.mud_on_top(spot) == 0
  }

  for spot in slab.spots() { ground.cover(spot, ground.mud_at(spot) - level) }
}

// Puts one piece on top of whatever is there.
pub fn put_down(edit wood: List<Timber>, slab: Slab, number: Int?, edit ground: Ground) {
  claim wood.last() is some(laid)
    and identical(wood, old wood + [laid])
    and identical(laid.slab, slab)
    and laid.number == number
  claim ground.has_wood_at(Spot.under(slab.pose.at))
  claim only_gains_wood(old ground, ground) and is_same_bed(old ground, ground)
  claim if lies_on(old wood, old ground) { lies_on(wood, ground) }

  cover_ground(edit ground, slab)
  wood.push(Timber(slab, number, ground))
  prove every spot: Spot {
    lies_at(wood, spot) == (lies_at(old wood, spot) or slab.covers(spot))
  }
}

// Takes one piece away, even from under others. `wood` is in the order that it was laid.
pub fn lift(edit wood: List<Timber>, index: Int, edit ground: Ground) {
  require 0 <= index < wood.size
  spec lifted = (old wood)[index].slab
  claim identical(wood, (old wood)[..index] + (old wood)[index + 1..])
  claim is_same_bed(old ground, ground)
  claim if lies_on(old wood, old ground) { lies_on(wood, ground) }
  claim every spot: Spot {
    lifted.covers(spot) or ground.soil_at(spot) == (old ground).soil_at(spot)
  }

  spots = wood.remove(index).slab.spots()
  for done, spot in spots {
    invariant every earlier in spots[..done] {
      ground.has_wood_at(earlier) == lies_at(wood, earlier)
    }

    if wood.last_where(timber => timber.slab.covers(spot)) is some(top) {
      ground.cover(
        spot,
        top.laid_on.get(spot) else panic("it was laid on every spot that it covers"),
      )
    } else {
      ground.uncover(spot)
    }
  }

  prove every spot: Spot {
    lifted.covers(spot) or lies_at(old wood, spot) == lies_at(wood, spot)
  }

  prove every spot: Spot {
    lifted.covers(spot) or ground.has_wood_at(spot) == (old ground).has_wood_at(spot)
  }
}
