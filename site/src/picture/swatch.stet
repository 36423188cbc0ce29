// The look of one spot of ground, lit by a low sun in the north-west.
import ../rules/grid { Spot, point, spots_per_metre }
import ../rules/ground { Ground, level, units_per_metre }
import ../rules/soil { Soil, Tread }
import ../rules/terrain { Terrain }
import ./palette { Color, Palette, palette_of }
import ./textures { Textures }

// `cracks` is how many pixels wide they are, and `roughness` is how cloddy the surface is.
pub data Swatch { color: Color, cracks: F64 = 0.0, roughness: F64, tread: Tread? = none }

// A column or a row may be off the map. It's all dry land there, which hides the closest spot's
// soil.
pub fn swatch_of(
  column: Int,
  row: Int,
  ground: Ground,
  terrain: Terrain,
  textures: Textures,
) -> Swatch {
  spot = Spot.clamped(column, row)
  (x, y) = (F64(column), F64(row))
  soil = ground.soil_at(spot)
  palette = palette_of(terrain.setting)
  patch = patchiness(x, y, textures)
  rise = rise_of(spot, ground)
  bed = match soil.surface {
    :crust => crust(soil, palette)
    :silt => silt(soil, rise, patch, ripple(spot, patch), palette)
    :wood | :stone => Swatch {
      color: palette.damp_silt.mix(palette.wet_silt, 0.6),
      roughness: 0.05,
    }
  }

  gap = terrain.shore_gap(point(x + 0.5, y + 0.5) / spots_per_metre)
  swatch = shored(heaped(bed, rise, palette), gap, patch, palette)
  stain = F64(soil.stain) / (if soil.surface == :crust { 2800.0 } else { 9000.0 })
  light = sunlight(spot, ground) + patch * 0.035 - stain
  Swatch { ..swatch, color: swatch.color * light, tread: soil.tread }
}

// The last waves left ripples in the silt. This runs from -1 in a trough to 1 on a crest.
fn ripple(spot: Spot, patch: F64) -> F64 {
  phase = F64(spot.column) * 0.19 + F64(spot.row) * 0.07 + patch * 1.3
  (phase.floor_mod(1.0) - 0.5).abs() * 4.0 - 1.0
}

// Broad, soft blotches, from about -1 to 1.
fn patchiness(x: F64, y: F64, textures: Textures) -> F64 {
  textures.blotch((x + y * 0.4) / 4.0, y / 5.0) * 0.6
    + textures.blotch(y / 9.0, (x + y * 0.3) / 8.0) * 0.6
}

fn rise_of(spot: Spot, ground: Ground) -> F64 { F64(ground.mud_at(spot) - level) / units_per_metre }

// Where `value` lies between `from` and `to`, from 0 to 1.
fn between(value: F64, from: F64, to: F64) -> F64 { ((value - from) / (to - from)).clamp(0.0, 1.0) }

// A thin crust is darker, and its cracks gape.
fn crust(soil: Soil, palette: Palette) -> Swatch {
  thinness = between(F64(soil.strength), 620.0, 220.0)
  Swatch {
    color: palette.thick_crust.mix(palette.thin_crust, thinness),
    cracks: 1.1 + thinness,
    roughness: 0.04,
  }
}

// Wet silt is dark and has puddles, and packed silt is pale. Water seeps into the deepest holes.
fn silt(soil: Soil, rise: F64, patch: F64, ripple: F64, palette: Palette) -> Swatch {
  wetness = between(F64(soil.softness), 45.0, 100.0)
  looseness = 1.0 - F64(soil.packing) / 1000.0
  calm = between(rise.abs(), 0.015, 0.0)
  depth = wetness * 0.9 - patch - ripple * 0.02 - 1.0
  pool = between(depth, 0.0, 0.05) * calm * (0.5 + between(depth, 0.0, 0.35) * 0.4)
  water = max(pool, between(rise, -0.2, -0.27) * looseness * 0.7)
  mud = palette.damp_silt
    .mix(palette.wet_silt, wetness)
    .mix(palette.packed_silt, (1.0 - looseness).powi(2))
  shade = (ripple * wetness * 0.08 - between(depth, -0.25, 0.0) * 0.16) * calm
  Swatch {
    color: (mud * (1.0 + shade)).mix(palette.puddle, water),
    cracks: between(wetness, 0.3, 0.0) * calm * 1.4,
    roughness: (0.06 + between(rise, 0.0, -0.1) * 0.1 * looseness) * (1.0 - water),
  }
}

// Mud that has been thrown up hides whatever it lands on.
fn heaped(under: Swatch, rise: F64, palette: Palette) -> Swatch {
  cover = between(rise, 0.0, 0.03)
  Swatch {
    color: under.color.mix(palette.turned_mud, cover * 0.85),
    cracks: under.cracks * (1.0 - cover),
    roughness: under.roughness + cover * 0.24,
  }
}

// The falling water left tide lines on the bed. Above it are shingle and then dry land.
fn shored(bed: Swatch, gap: F64, patch: F64, palette: Palette) -> Swatch {
  if gap > 6.0 { return bed }
  tide_lines = (gap * 4.5 + patch).sin() * 0.045 * between(gap, 6.0, 1.0)
  bank = between(gap + patch * 0.15, 0.35, -0.1)
  turf = between(gap + patch * 0.5, -0.8, -1.3)
  terrace = (gap * 0.6 + patch * 0.08).floor_mod(1.0) - 0.5
  verge = palette.shingle.mix(palette.land * (1.0 + patch * 0.1 + terrace * palette.steps), turf)
    * (1.0 - between((gap + 1.0).abs(), 0.5, 0.0) * 0.15)
  Swatch {
    color: (bed.color * (1.0 + tide_lines)).mix(verge, bank),
    cracks: bed.cracks * (1.0 - bank),
    roughness: bed.roughness + bank * (0.3 - turf * 0.17),
  }
}

// Slopes that face the sun are bright, and hollows are dim.
fn sunlight(spot: Spot, ground: Ground) -> F64 {
  sunward = rise_of(Spot.clamped(spot.column - 1, spot.row - 1), ground)
  leeward = rise_of(Spot.clamped(spot.column + 1, spot.row + 1), ground)
  slope = ((leeward - sunward) * 3.2).clamp(-0.42, 0.4)
  1.0 + slope + min(rise_of(spot, ground), 0.0) * 0.7
}
