// How far the land goes: the map that the rules know, and the outskirts that are only for show.
import ../rules/grid { Point, point, tiles_across, tiles_down }

pub data Area { from: Point, to: Point }

pub fn Area.is_near(self, at: Point, margin: F64) -> Bool {
  @from.x - margin < at.x < @to.x + margin and @from.y - margin < at.y < @to.y + margin
}

pub const whole_lake = Area { from: point(0.0, 0.0), to: point(grid.width, grid.height) }

// The land goes on for this many metres past each edge of the map, so that the view can follow a
// car to the bank, and keep it out from under the dashboard.
const outskirts = 16

// The map and its outskirts.
pub const countryside = Area {
  from: whole_lake.from - point(F64(outskirts), F64(outskirts)),
  to: whole_lake.to + point(F64(outskirts), F64(outskirts)),
}

// How many tiles there are each way.
pub const columns = tiles_across + 2 * outskirts
pub const rows = tiles_down + 2 * outskirts

// A square metre of the countryside, counted from its north-west corner.
pub data Tile { column: Int, row: Int }

// How many metres a tile is from the map's own corner. They're negative to the west and the north.
pub fn Tile.east(self) -> Int { @column - outskirts }

pub fn Tile.south(self) -> Int { @row - outskirts }

// The tiles of the countryside that an area touches, row by row.
pub fn Area.tiles(self) -> List<Tile> {
  (first, last) = (tile_under(@from), tile_under(@to))
  var tiles = List<Tile>()
  for row in first.row..=last.row {
    for column in first.column..=last.column { tiles.push(Tile { column, row }) }
  }

  tiles
}

// For a point beyond the countryside, it's the closest one.
fn tile_under(at: Point) -> Tile {
  way = at - countryside.from
  Tile { column: way.x.to_int_clamped(0, columns - 1), row: way.y.to_int_clamped(0, rows - 1) }
}
