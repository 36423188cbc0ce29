// A picture of the whole lake bed and the land round it, which is painted a tile at a time as it's
// needed, and painted again wherever the wheels have been.
import browser
import ../rules/crossing { Crossing }
import ../rules/grid { point, tile_at }
import ./land { Area, Tile, countryside, whole_lake }
import ./shapes { Pen, blank_canvas }
import ./textures { Textures }
import ./tile { pixels_of, pixels_per_metre }

// A browser copies a whole canvas when it's changed just after being drawn. So the picture is kept
// on many small sheets, each this many tiles wide.
const sheet_size = 8
const sheets_across = land.columns.ceil_div(sheet_size)
const sheets_down = land.rows.ceil_div(sheet_size)

const never_painted = -1

pub type Relief {
  sheets: List<Pen>,
  textures: Textures,
  // The revision of the ground that each tile shows, row by row.
  painted: List<List<Int>> = nothing_painted(),
  // As a constant, this long list would be part of the download.
  lake_tiles: List<Tile> = whole_lake.tiles(),
}

fn nothing_painted() -> List<List<Int>> {
  List.filled(land.rows, List.filled(land.columns, never_painted))
}

pub fn Relief.new() -> Relief {
  var sheets = List<Pen>()
  side = sheet_size * pixels_per_metre
  for _ in 0..sheets_across * sheets_down { sheets.push(blank_canvas(side, side)) }
  Relief { sheets, textures: Textures() }
}

pub fn Relief.canvases(self) -> List<HTMLCanvasElement> { @sheets.map(sheet => sheet.canvas) }

pub fn Relief.forget_all(edit self) { @painted = nothing_painted() }

// Paints a few tiles that nobody has looked at yet, so that the overhead picture is ready sooner.
pub fn Relief.paint_ahead(edit self, crossing: Crossing) {
  for _ in 0..4 {
    next = @lake_tiles.first_where(tile => @painted[tile.row][tile.column] == never_painted)
    @paint(next else return, crossing)
  }
}

// Draws an area with a pen that measures in metres.
pub fn Relief.draw(edit self, pen: Pen, area: Area, crossing: Crossing) {
  for tile in area.tiles() {
    if @painted[tile.row][tile.column] != revision_of(tile, crossing) { @paint(tile, crossing) }
  }

  // Each sheet is stretched by a pixel, so that no seam shows between it and the next.
  side = F64(sheet_size)
  stretched = side + 1.0 / pen.get_transform().a
  for i, sheet in @sheets {
    corner = countryside.from + point(F64(i % sheets_across), F64(i / sheets_across)) * side
    if area.is_near(corner + point(side, side) / 2.0, side / 2.0) {
      pen.draw_image(sheet.canvas, corner.x, corner.y, stretched, stretched)
    }
  }
}

fn Relief.paint(edit self, tile: Tile, crossing: Crossing) {
  pixels = pixels_of(tile.east(), tile.south(), crossing.ground, crossing.terrain, @textures)
  sheet = @sheets[tile.row / sheet_size * sheets_across + tile.column / sheet_size]
  sheet.put_image_data(
    ImageData(Uint8ClampedArray(pixels), pixels_per_metre),
    tile.column % sheet_size * pixels_per_metre,
    tile.row % sheet_size * pixels_per_metre,
  )

  @painted[tile.row][tile.column] = revision_of(tile, crossing)
}

// Nothing ever changes in the outskirts.
fn revision_of(tile: Tile, crossing: Crossing) -> Int {
  crossing.ground.revision_of(tile_at(tile.east(), tile.south()) else return 0)
}
