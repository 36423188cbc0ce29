// Small repeating patterns that give the ground its detail between one spot and the next.
import random
import extra/perlin
import ../rules/grid { Point, point }

const lumps_size = 128
const plates_size = 512
const plates_across = 16
const plate_size = plates_size / plates_across

// One pixel of dried crust. `edge` is how many pixels it is from a crack, `tone` is the shade of
// its plate, and `tilt` is how far the plate's curled rim turns it toward the sun.
pub data Flake { edge: F64, tone: F64, tilt: F64 }

pub type Textures { lumps: List<F64>, flakes: List<Flake> }

pub fn Textures.new() -> Textures {
  noise = perlin.Noise { grid_spacing: 8.0, kind: :tiled(16), octaves: 3, gain: 0.6 }
  lumps = List.filled_by(
    lumps_size * lumps_size,
    i => noise.sample(F64(i % lumps_size), F64(i / lumps_size)) * 2.0,
  )

  var rng = random.new(7)
  var plates = List<Plate>()
  for _ in 0..plates_across * plates_across {
    plates.push(Plate { x: rng.float(), y: rng.float(), tone: rng.float() - 0.5 })
  }

  var textures = Textures { lumps, flakes: [] }
  for y in 0..plates_size {
    for x in 0..plates_size {
      wander = point(textures.lump(x / 2, y / 2), textures.lump(x / 2 + 40, y / 2 + 70)) * 1.3
      textures.flakes.push(flake_at(point(F64(x), F64(y)) + wander, plates))
    }
  }

  textures
}

// A smooth, knobbly pattern, from about -1 to 1.
pub fn Textures.lump(self, x: Int, y: Int) -> F64 {
  @lumps[y.floor_mod(lumps_size) * lumps_size + x.floor_mod(lumps_size)]
}

// The same pattern between its pixels, so that it stays smooth when it's enlarged.
pub fn Textures.blotch(self, x: F64, y: F64) -> F64 {
  (column, row) = (x.floor().to_int_clamped(-9999, 9999), y.floor().to_int_clamped(-9999, 9999))
  top = (@lump(column, row), @lump(column + 1, row))
  bottom = (@lump(column, row + 1), @lump(column + 1, row + 1))
  mix(top.0, top.1, bottom.0, bottom.1, x - F64(column), y - F64(row))
}

// Blends the four corners of a square, of which the first two are along its top.
pub fn mix(a: F64, b: F64, c: F64, d: F64, right: F64, down: F64) -> F64 {
  top = a + (b - a) * right
  top + (c + (d - c) * right - top) * down
}

pub fn Textures.flake(self, x: Int, y: Int) -> Flake {
  @flakes[y.floor_mod(plates_size) * plates_size + x.floor_mod(plates_size)]
}

// Each square of a grid has one plate of crust, whose middle is somewhere inside it. A pixel
// belongs to the closest middle, and a crack runs wherever two are as close.
data Plate { x: F64, y: F64, tone: F64 }

fn flake_at(pixel: Point, plates: [Plate]) -> Flake {
  at = pixel / F64(plate_size) + point(F64(plates_across), F64(plates_across))
  (column, row) = (at.x.to_int_clamped(1, 99), at.y.to_int_clamped(1, 99))
  var closest = 99.0, second = 99.0, tone = 0.0, tilt = 0.0
  for y in row - 1..=row + 1 {
    for x in column - 1..=column + 1 {
      plate = plates[y % plates_across * plates_across + x % plates_across]
      (dx, dy) = (at.x - F64(x) - plate.x, at.y - F64(y) - plate.y)
      distance = (dx * dx + dy * dy).sqrt()
      second = min(second, max(distance, closest))
      if distance < closest { (closest, tone, tilt) = (distance, plate.tone, dx + dy) }
    }
  }

  Flake { edge: (second - closest) * F64(plate_size) / 2.0, tone, tilt }
}
