// The mud of the lake bed, counted in whole units so that none can be lost to rounding. A unit is a
// layer a tenth of a millimetre thick over one spot.
import ./grid { Point, Spot, columns, point, rows, spots_per_metre, tiles_across, tiles_down }
import ./soil { Soil }

pub const units_per_metre = 10_000.0
pub const units_per_litre = 640

// Every spot starts with this much mud, which is 40 cm.
pub const level = 4000

// A page copies a list the first time that a frame changes it. So each row is a list of its own,
// and only the rows under the car are copied.
pub type Ground {
  mud: List<List<Int>>,
  soil: List<List<Soil>>,
  // The soil that's under each spot of wood, as it was when it was covered.
  covered: Map<Spot, Soil> = Map(),
  revisions: List<Int>,
}
  claim @mud.size == rows and every row in @mud { row.size == columns }
  claim @soil.size == rows and every row in @soil { row.size == columns }
  // The lake bed always holds just the mud that it began with, and no spot has less than none.
  claim @mud.sum(row => row.sum()) == level * columns * rows
  claim every row in @mud {
    every units in row { units >= 0 }
  }
  // Only digging moves mud.
  claim every method except [dig] { @mud == old @mud }
  // Digging changes no soil.
  claim every method except [set_soil, cover, uncover] { @soil == old @soil }
  // What's under wood is kept from everything that happens on top.
  claim every method except [cover, uncover] { identical(@covered, old @covered) }
  claim every _, soil in @covered { soil.surface != :wood }
  // The picture only repaints a tile when its revision changes, so no change may go unannounced.
  claim @revisions.size == tiles_across * tiles_down
  claim every method { announces(old self, self) }

// No revision goes back, and each tile that could show a changed spot has a later one.
spec fn announces(before: Ground, after: Ground) -> Bool {
  every seen: Spot {
    (was, now) = (before.revisions[seen.tile()], after.revisions[seen.tile()])
    now > was
      or (now == was and every spot: Spot {
        not seen.is_beside(spot) or is_unchanged(spot, before, after)
      })
  }
}

spec fn is_unchanged(spot: Spot, before: Ground, after: Ground) -> Bool {
  after.mud_at(spot) == before.mud_at(spot) and after.soil_at(spot) == before.soil_at(spot)
}

// A level lake bed that nothing has driven on.
pub fn Ground.new(soil_of: fn(Spot) -> Soil) -> Ground {
  Ground {
    revisions: List.filled(tiles_across * tiles_down, 0),
    mud: List.filled(rows, List.filled(columns, level)),
    soil: List.filled_by(rows, row => List.filled_by(columns, column => soil_of(Spot {
      column,
      row,
    }))),
  }
}

pub fn Ground.mud_at(self, spot: Spot) -> Int { @mud[spot.row][spot.column] }

pub fn Ground.soil_at(self, spot: Spot) -> Soil { @soil[spot.row][spot.column] }

pub fn Ground.set_soil(edit self, spot: Spot, soil: Soil) {
  claim @soil_at(spot) == soil
  claim every other: Spot {
    other == spot or @soil_at(other) == (old self).soil_at(other)
  }

  if @soil_at(spot) == soil { return }
  @soil[spot.row][spot.column] = soil
  revise(edit @revisions, spot)
}

pub fn Ground.has_wood_at(self, spot: Spot) -> Bool { @soil_at(spot).surface == :wood }

// The lake bed's own soil at a spot, whether or not it has wood on it.
pub spec fn Ground.bed_at(self, spot: Spot) -> Soil? {
  if @has_wood_at(spot) { @covered.get(spot) } else { @soil_at(spot) }
}

// Wood may have come or gone, but no mud has moved, and the soil under it all is just as it was.
pub spec fn is_same_bed(before: Ground, after: Ground) -> Bool {
  every spot: Spot {
    after.mud_at(spot) == before.mud_at(spot) and after.bed_at(spot) == before.bed_at(spot)
  }
}

// No wood has come or gone, and the soil that's under it hasn't changed.
pub spec fn keeps_wood(before: Ground, after: Ground) -> Bool {
  identical(after.covered, before.covered)
    and every spot: Spot { after.has_wood_at(spot) == before.has_wood_at(spot) }
}

// Puts wood on a spot. Any mud that's more than `laid_on` units above the first level is on top.
pub fn Ground.cover(edit self, spot: Spot, laid_on: Int) {
  claim is_same_bed(old self, self)
  claim @soil_at(spot) == Soil { surface: :wood, laid_on }
  claim every other: Spot {
    other == spot or @soil_at(other) == (old self).soil_at(other)
  }

  if not @has_wood_at(spot) { @covered[spot] = @soil_at(spot) }
  @set_soil(spot, Soil { surface: :wood, laid_on })
}

pub fn Ground.uncover(edit self, spot: Spot) {
  claim is_same_bed(old self, self)
  claim not @has_wood_at(spot)
  claim every other: Spot {
    other == spot or @soil_at(other) == (old self).soil_at(other)
  }

  if not @has_wood_at(spot) { return }
  bed = @covered.swap_remove(spot) else panic("wood is only ever laid by `cover`")
  @set_soil(spot, bed)
}

// A number that changes whenever the ground does, in a tile or within two spots of it.
pub fn Ground.revision_of(self, tile: Int) -> Int { @revisions[tile] }

fn revise(edit revisions: List<Int>, spot: Spot) {
  proved require revisions.size == tiles_across * tiles_down
  claim revisions.size == old revisions.size
  claim every tile in 0..revisions.size { revisions[tile] >= (old revisions)[tile] }
  claim every seen: Spot {
    not seen.is_beside(spot) or revisions[seen.tile()] > (old revisions)[seen.tile()]
  }

  for across in [-2, 2] {
    for down in [-2, 2] {
      revisions[Spot.clamped(spot.column + across, spot.row + down).tile()] += 1
    }
  }
}

// Digs up to `units` of mud out of one spot, and piles it as far toward another as mud can fly.
pub fn Ground.dig(edit self, rut: Spot, toward: Spot, units: Size) {
  spec heap = rut.toward(toward)
  spec dug = if heap == rut { 0 } else { min(units, old @mud_at(rut)) }
  claim @mud_at(rut) == old @mud_at(rut) - dug and @mud_at(heap) == old @mud_at(heap) + dug

  // Nothing changes more than a metre from the rut, and only the rut gets any lower.
  claim every spot: Spot {
    rut.is_near(spot) or @mud_at(spot) == (old self).mud_at(spot)
  }

  claim every spot: Spot { spot == rut or @mud_at(spot) >= (old self).mud_at(spot) }

  landing = rut.toward(toward)
  moved = min(units, @mud_at(rut))
  @mud[rut.row][rut.column] -= moved
  @mud[landing.row][landing.column] += moved
  revise(edit @revisions, rut)
  revise(edit @revisions, landing)
}

// The units of mud that have been thrown onto the wood or stone at a spot.
pub fn Ground.mud_on_top(self, spot: Spot) -> Int {
  soil = @soil_at(spot)
  if soil.surface is :wood | :stone { @mud_at(spot) - level - soil.laid_on } else { 0 }
}

// How far above the untouched lake bed a wheel would stand on this spot, in metres. Wood bridges
// whatever is under it.
pub fn Ground.height_of(self, spot: Spot) -> F64 {
  if @soil_at(spot).surface == :wood { 0.0 } else { F64(@mud_at(spot) - level) / units_per_metre }
}

// The same for any point, blended from the four spots around it.
pub fn Ground.height_at(self, at: Point) -> F64 {
  first = Spot.under(at - point(0.5, 0.5) / spots_per_metre)
  last = Spot.clamped(first.column + 1, first.row + 1)
  share = ((at - first.centre()) * spots_per_metre).map(part => part.clamp(0.0, 1.0))
  north = blend(@height_of(first), @height_of(Spot { ..first, column: last.column }), share.x)
  south = blend(@height_of(Spot { ..last, column: first.column }), @height_of(last), share.x)
  blend(north, south, share.y)
}

fn blend(from: F64, to: F64, share: F64) -> F64 { from + (to - from) * share }

// The mud that's missing from all the ruts, and the mud that stands in all the heaps.
pub data Earthworks { dug: Int, piled: Int }

// How far below its first level each spot is, added up over the whole lake bed.
pub spec fn Ground.missing_mud(self) -> Int { @mud.sum(row => row.sum(shortfall)) }

spec fn shortfall(units: Int) -> Int { max(0, level - units) }

pub fn Ground.earthworks(self) -> Earthworks {
  claim result.dug == result.piled
  claim result.dug == @missing_mud()

  var dug = 0, piled = 0
  for done, row in @mud {
    // The ruts are counted a row at a time, and the heaps differ from them by the rows' surplus.
    invariant dug == @mud[..done].sum(earlier => earlier.sum(shortfall))
    invariant piled - dug == @mud[..done].sum(earlier => earlier.sum()) - level * columns * done

    spec before = piled - dug
    spec dug_before = dug
    for column, units in row {
      invariant dug == dug_before + row[..column].sum(shortfall)
      invariant piled - dug == before + row[..column].sum() - level * column

      if units < level { dug += level - units } else { piled += units - level }
    }
  }

  Earthworks { dug, piled }
}
