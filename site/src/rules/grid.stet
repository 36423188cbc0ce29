// The lake bed is a grid of small squares, called spots. Points are in metres from its north-west
// corner, with x running east and y running south.
import vectors { Vec2, vec2 }

pub type Point = Vec2<F64>

pub const columns = 704
pub const rows = 384
pub const spots_per_metre = 8.0
pub const width = F64(columns) / spots_per_metre
pub const height = F64(rows) / spots_per_metre

// How many spots mud can fly, each way.
const reach = 8

pub type Column = Int where 0 <= it < columns
pub type Row = Int where 0 <= it < rows
pub data Spot { column: Column, row: Row }

pub fn point(x: F64, y: F64) -> Point { vec2(x, y) }

// A step of one metre along a heading, which is in radians clockwise from east.
pub fn direction(heading: F64) -> Point { point(heading.cos(), heading.sin()) }

// The spot that holds a point. For a point that's off the grid, it's the closest one.
pub fn Spot.under(at: Point) -> Spot {
  Spot {
    column: (at.x * spots_per_metre).floor().to_int_clamped(0, columns - 1),
    row: (at.y * spots_per_metre).floor().to_int_clamped(0, rows - 1),
  }
}

pub fn Spot.clamped(column: Int, row: Int) -> Spot {
  Spot { column: column.clamp(0, columns - 1), row: row.clamp(0, rows - 1) }
}

pub fn Spot.centre(self) -> Point { point(F64(@column) + 0.5, F64(@row) + 0.5) / spots_per_metre }

// What the rules mean by "nearby": no more than a metre apart, east to west or north to south.
pub spec fn Spot.is_near(self, other: Spot) -> Bool {
  -8 <= @column - other.column <= 8 and -8 <= @row - other.row <= 8
}

// How a spot looks depends on the spots that are up to two away from it.
pub spec fn Spot.is_beside(self, other: Spot) -> Bool {
  -2 <= @column - other.column <= 2 and -2 <= @row - other.row <= 2
}

// Of the spots near this one, the closest to `target`.
pub fn Spot.toward(self, target: Spot) -> Spot {
  claim @is_near(result)
  claim if @is_near(target) { result == target }

  Spot {
    column: target.column.clamp(@column - reach, @column + reach),
    row: target.row.clamp(@row - reach, @row + reach),
  }
}

// The same ground in squares a metre wide, which are numbered row by row.
pub const spots_per_tile = 8
pub const tiles_across = columns / spots_per_tile
pub const tiles_down = rows / spots_per_tile

pub fn Spot.tile(self) -> Int {
  @row / spots_per_tile * tiles_across + @column / spots_per_tile
}

// The tile that's so many metres east and south, or none if that's off the grid.
pub fn tile_at(east: Int, south: Int) -> Int? {
  if not (0 <= east < tiles_across and 0 <= south < tiles_down) { return none }
  south * tiles_across + east
}

// Whether this is in the square that reaches `radius` metres each way from `centre`.
pub fn Spot.is_around(self, centre: Point, radius: F64) -> Bool {
  first = Spot.under(centre - point(radius, radius))
  last = Spot.under(centre + point(radius, radius))
  first.row <= @row <= last.row and first.column <= @column <= last.column
}

pub fn spots_around(centre: Point, radius: F64) -> List<Spot> {
  claim every spot: Spot { result.has(spot) == spot.is_around(centre, radius) }

  first = Spot.under(centre - point(radius, radius))
  last = Spot.under(centre + point(radius, radius))
  var spots = List<Spot>()
  for row in first.row..=last.row {
    for column in first.column..=last.column {
      invariant every spot: Spot {
        is_done = spot.row < row or (spot.row == row and spot.column < column)
        spots.has(spot) == (spot.is_around(centre, radius) and is_done)
      }

      spots.push(Spot { column, row })
    }
  }

  spots
}
