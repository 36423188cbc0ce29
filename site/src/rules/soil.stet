// What a small square of the lake bed is made of, and how well it holds a tyre.

pub type Percent = Int where 0 <= it <= 100
pub type Permille = Int where 0 <= it <= 1000

// `wood` is a plank or one of the tractor's boards, and the dashboard has one word for both.
pub table Surface | label: Str {
  crust           | "Crust"
  silt            | "Silt"
  wood            | "Plank"
  stone           | "Stone"
}

// The way that a tyre was rolling, in twelfths of half a turn.
pub type Tread = Int where 0 <= it < 12

// Silt that has been packed this hard is firm ground.
pub const firm_packing = 700

pub data Soil {
  surface: Surface,
  // How wet the silt is, whether it lies bare or under a crust.
  softness: Percent = 0,
  // How hard rolling wheels have pressed the silt together.
  packing: Permille = 0,
  // The kilograms that a crust can bear without cracking.
  strength: Permille = 0,
  // The rest are only for the picture. These are how wet the car has left it, and a tyre's print.
  stain: Permille = 0,
  tread: Tread? = none,
  // For wood, this is a copy of the top piece's `Timber.laid_on`. Every frame asks how much mud is
  // on each spot of wood, and the copy saves it from searching for that piece.
  laid_on: Int = 0,
}

// The share of a wheel's load that this soil gives back as grip.
pub fn Soil.friction(self) -> Percent {
  // No soil is so slick that it gives nothing, and even packed silt is worse than dry ground.
  claim if @surface == :silt { 20 <= result <= 60 } else { 60 < result }

  match @surface {
    :stone => 90
    :wood => 75
    :crust => 68
    :silt => 30 - @softness / 10 + @packing * 30 / 1000
  }
}

pub fn Soil.is_firm(self) -> Bool {
  claim result == not (@surface == :silt and @packing < firm_packing)

  match @surface {
    :crust | :wood | :stone => true
    :silt => @packing >= firm_packing
  }
}

// Whatever lands on crust, wood or stone, its friction is that of the bare surface.
pub proof fn only_silt_varies(soil: Soil) {
  require soil.surface != :silt
  claim soil.friction() == Soil { surface: soil.surface }.friction()
}

// Packing silt never costs a wheel any grip.
pub proof fn packing_helps(soil: Soil, harder: Permille) {
  require harder >= soil.packing
  claim Soil { ..soil, packing: harder }.friction() >= soil.friction()
}
