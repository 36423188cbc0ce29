// Where one tyre meets the ground. Forces are in newtons.
import ./chassis { Load }
import ./soil { Soil }

// A wheel's grip comes from the soil under it and the load on it, and from nothing else.
pub type Contact { pub readonly soil: Soil, pub readonly load: Load, pub readonly grip: Int }
  claim @grip == @soil.friction() * @load * 981 / 10_000
  // A wheel that carries weight always has some grip, but never as much as that weight.
  claim @load <= @grip <= @load * 9

pub fn Contact.new(soil: Soil, load: Load) -> Contact {
  claim result.soil == soil and result.load == load

  Contact { soil, load, grip: soil.friction() * load * 981 / 10_000 }
}

// The force that a tyre gets from the ground, along the way that it rolls and across it.
pub data Traction { along: Int, across: Int }

// The hardest that a tyre can push along its way. A spinning one gets a quarter less.
pub fn Contact.most_along(self, is_spinning: Bool) -> Int {
  if is_spinning { @grip * 3 / 4 } else { @grip }
}

// How much of the wanted force the ground gives. The harder a tyre pushes, the less it has left to
// keep from sliding sideways.
pub fn Contact.traction(self, wanted: Traction, is_spinning: Bool) -> Traction {
  claim result.along.abs() <= @grip and result.across.abs() <= @grip
  claim min(0, wanted.along) <= result.along <= max(0, wanted.along)
  claim min(0, wanted.across) <= result.across <= max(0, wanted.across)
  claim if not is_spinning and -@grip <= wanted.along <= @grip { result.along == wanted.along }

  most_along = @most_along(is_spinning)
  along = wanted.along.clamp(-most_along, most_along)
  most_across = @grip - along.abs() * 3 / 4
  Traction { along, across: wanted.across.clamp(-most_across, most_across) }
}
