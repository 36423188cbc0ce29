// The mud that has been thrown onto the planks, the boards and the ramp.
import browser
import ../rules/grid { Point, Spot, direction, point }
import ../rules/ground { Ground, units_per_metre }
import ../rules/terrain { Slab }
import ./palette { Palette }
import ./shapes { Pen, disc, scramble }

// The mud on one spot. `depth` is in metres.
data Splat { at: Point, depth: F64 }

// This runs every frame, so it only looks in the smallest box that holds the slab.
fn splats_on(slab: Slab, ground: Ground) -> List<Splat> {
  way = direction(slab.pose.heading).abs()
  half = (way * slab.length + point(way.y, way.x) * slab.width) / 2.0
  (first, last) = (Spot.under(slab.pose.at - half), Spot.under(slab.pose.at + half))
  var splats = List<Splat>()
  for row in first.row..=last.row {
    for column in first.column..=last.column {
      spot = Spot { column, row }
      units = ground.mud_on_top(spot)
      if units > 0 and slab.margin(spot.centre()) >= 0.0 {
        splats.push(Splat { at: spot.centre(), depth: F64(units) / units_per_metre })
      }
    }
  }

  splats
}

// A little mud is a faint smear. More is wider and more solid, and then has dark clods in it.
pub fn draw(pen: Pen, slab: Slab, ground: Ground, palette: Palette) {
  splats = splats_on(slab, ground)
  for splat in splats { splat.dab(pen, palette.smear, 0.13, 0.008, 0.0) }
  for splat in splats { splat.dab(pen, palette.clod, 0.085, 0.06, 0.5) }
  pen.global_alpha = 1.0
}

// The dab is half as solid as it can be where the mud is `half_depth` metres deep.
fn Splat.dab(self, pen: Pen, color: Str, radius: F64, half_depth: F64, seed: F64) {
  share = @depth / (@depth + half_depth)
  luck = @at.x * 7.0 + @at.y * 13.1 + seed
  at = @at + point(scramble(luck) - 0.5, scramble(luck + 0.25) - 0.5) * 0.07
  pen.global_alpha = share
  disc(pen, color, at.x, at.y, radius * (0.4 + 0.6 * share))
}
