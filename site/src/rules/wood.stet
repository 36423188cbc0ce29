// The planks and boards that are lying on the lake bed, where they may cross one another.
import ./grid { Spot }
import ./ground { Ground, is_same_bed, level }
import ./terrain { Slab, lay_plank, only_boards }

pub type Timber {
  pub readonly slab: Slab,
  // Which of the terrain's planks this is. One of the tractor's boards has none.
  pub readonly number: Int?,
  // How high the mud stood at each of its spots when it was laid. Any more is on top of it.
  laid_on: Map<Spot, Int>,
}

// A piece of wood that has just been laid on this ground.
pub fn Timber.new(slab: Slab, number: Int?, ground: Ground) -> Timber {
  claim identical(result.slab, slab) and result.number == number

  Timber {
    slab,
    number,
    laid_on: Map.of(slab.spots(), spot => (spot, ground.mud_at(spot) - level)),
  }
}

spec fn lies_at(wood: [Timber], spot: Spot) -> Bool {
  opaque

  wood.any(timber => timber.slab.covers(spot))
}

// The wheels find wood just where wood lies.
pub spec fn lies_on(wood: [Timber], ground: Ground) -> Bool {
  every spot: Spot { ground.has_wood_at(spot) == lies_at(wood, spot) }
}

// Puts one piece on top of whatever is there.
pub fn put_down(edit wood: List<Timber>, slab: Slab, number: Int?, edit ground: Ground) {
  claim wood.last() is some(laid)
    and identical(wood, old wood + [laid])
    and identical(laid.slab, slab)
    and laid.number == number
  claim ground.has_wood_at(Spot.under(slab.pose.at))
  claim only_boards(old ground, ground) and is_same_bed(old ground, ground)
  claim if lies_on(old wood, old ground) { lies_on(wood, ground) }

  lay_plank(edit ground, slab)
  wood.push(Timber(slab, number, ground))
  prove every spot: Spot {
    lies_at(wood, spot) == (lies_at(old wood, spot) or slab.covers(spot))
  }
}

// Takes one piece away, even from under others. `wood` is in the order that it was laid.
pub fn lift(edit wood: List<Timber>, index: Int, edit ground: Ground) {
  require 0 <= index < wood.size
  spec lifted = (old wood)[index].slab
  claim identical(wood, (old wood)[..index] + (old wood)[index + 1..])
  claim is_same_bed(old ground, ground)
  claim if lies_on(old wood, old ground) { lies_on(wood, ground) }
  claim every spot: Spot {
    lifted.covers(spot) or ground.soil_at(spot) == (old ground).soil_at(spot)
  }

  spots = wood.remove(index).slab.spots()
  for done, spot in spots {
    invariant every earlier in spots[..done] {
      ground.has_wood_at(earlier) == lies_at(wood, earlier)
    }

    if wood.last_where(timber => timber.slab.covers(spot)) is some(top) {
      ground.cover(
        spot,
        top.laid_on.get(spot) else panic("it was laid on every spot that it covers"),
      )
    } else {
      ground.uncover(spot)
    }
  }

  prove every spot: Spot {
    lifted.covers(spot) or lies_at(old wood, spot) == lies_at(wood, spot)
  }

  prove every spot: Spot {
    lifted.covers(spot) or ground.has_wood_at(spot) == (old ground).has_wood_at(spot)
  }
}
