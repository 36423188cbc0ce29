// Turns one square metre of ground into pixels.
import math { pi }
import vectors { vec3 }
import ../rules/grid { direction, spots_per_tile }
import ../rules/ground { Ground }
import ../rules/soil { Tread }
import ../rules/terrain { Terrain }
import ./swatch { Swatch, swatch_of }
import ./textures { Flake, Textures, mix }

const pixels_per_spot = 5
pub const pixels_per_metre = pixels_per_spot * spots_per_tile

// A tile blends into its neighbors, so it needs a border of their swatches.
const swatches_across = spots_per_tile + 2

// The tile's pixels, row by row, as red, green, blue and opacity.
pub fn pixels_of(
  east: Int,
  south: Int,
  ground: Ground,
  terrain: Terrain,
  textures: Textures,
) -> List<u8> {
  swatches = List.filled_by(swatches_across * swatches_across, i => {
    column = east * spots_per_tile + i % swatches_across - 1
    row = south * spots_per_tile + i / swatches_across - 1
    swatch_of(column, row, ground, terrain, textures)
  })

  var pixels = List.filled(pixels_per_metre * pixels_per_metre * 4, u8(255))
  for down in 0..pixels_per_metre {
    for across in 0..pixels_per_metre {
      (x, y) = (east * pixels_per_metre + across, south * pixels_per_metre + down)

      // Each pixel looks a little to one side, which breaks up the straight edges of the grid.
      lump = textures.lump(x, y)
      swatch = blended(swatches, place(across, lump), place(down, textures.lump(x + 50, y + 30)))
      clod = textures.lump(x + 1, y + 1) - lump
      rib = if swatch.tread is some(way) { ribbed(x, y, way) } else { 0.0 }
      light =
        (1.0 + clod * swatch.roughness * 1.3 + rib) * cracked(textures.flake(x, y), swatch.cracks)
      at = (down * pixels_per_metre + across) * 4
      pixels[at] = channel(swatch.color.x * light)
      pixels[at + 1] = channel(swatch.color.y * light)
      pixels[at + 2] = channel(swatch.color.z * light)
    }
  }

  pixels
}

// Where a pixel falls among the swatches.
fn place(pixel: Int, nudge: F64) -> F64 {
  (F64(pixel) + 0.5) / F64(pixels_per_spot) + 0.5 + (nudge * 0.45).clamp(-0.55, 0.55)
}

fn blended(swatches: [Swatch], x: F64, y: F64) -> Swatch {
  (column, row) = (x.to_int_clamped(0, spots_per_tile), y.to_int_clamped(0, spots_per_tile))
  (right, down) = (x - F64(column), y - F64(row))
  at = row * swatches_across + column
  (a, b) = (swatches[at], swatches[at + 1])
  (c, d) = (swatches[at + swatches_across], swatches[at + swatches_across + 1])
  (west, east) = if down < 0.5 { (a.tread, b.tread) } else { (c.tread, d.tread) }

  // This runs for every pixel, and mixing a field at a time makes no records along the way.
  Swatch {
    color: vec3(
      mix(a.color.x, b.color.x, c.color.x, d.color.x, right, down),
      mix(a.color.y, b.color.y, c.color.y, d.color.y, right, down),
      mix(a.color.z, b.color.z, c.color.z, d.color.z, right, down),
    ),
    cracks: mix(a.cracks, b.cracks, c.cracks, d.cracks, right, down),
    roughness: mix(a.roughness, b.roughness, c.roughness, d.roughness, right, down),
    tread: if right < 0.5 { west } else { east },
  }
}

const tread_ways = List.filled_by(12, way => direction(F64(way) * pi / 12.0))

// A tyre's print is bands of light and shade across the way that it rolled.
fn ribbed(x: Int, y: Int, way: Tread) -> F64 {
  phase = (F64(x) * tread_ways[way].x + F64(y) * tread_ways[way].y) / 6.0
  ((phase - phase.floor() - 0.5).abs() - 0.25) * 0.5
}

// How much light is left once the crust's cracks and curled plates have had their effect.
fn cracked(flake: Flake, width: F64) -> F64 {
  depth = (width * 0.75 - flake.edge + 0.35).clamp(0.0, 1.0)
  curl = flake.tilt * max(0.0, 1.0 - flake.edge / 6.0)
  1.0 + (flake.tone * 0.05 + curl * 0.09 - depth * 0.3) * min(width, 1.4)
}

fn channel(value: F64) -> u8 { u8(value.to_int_clamped(0, 255)) }
