// A picture of the whole lake bed and the land round it, which is painted a tile at a time as it's
// needed, and painted again wherever the wheels have been.
import browser
import ../rules/crossing { Crossing }
import ../rules/grid { Point, point, tiles_across, tiles_down }
import ./shapes { Pen, blank_canvas }
import ./textures { Textures }
import ./tile { pixels_per_metre }

pub data Area { from: Point, to: Point }

pub fn Area.is_near(self, at: Point, margin: F64) -> Bool {
  @from.x - margin < at.x < @to.x + margin and @from.y - margin < at.y < @to.y + margin
}

pub const whole_lake = Area { from: point(0.0, 0.0), to: point(grid.width, grid.height) }

// The picture goes on for this many metres past each edge of the map, so that the view can follow a
// car to the bank, and keep it out from under the dashboard.
const outskirts = 16
const across = tiles_across + 2 * outskirts
const down = tiles_down + 2 * outskirts

pub const countryside = Area {
  from: whole_lake.from - point(F64(outskirts), F64(outskirts)),
  to: whole_lake.to + point(F64(outskirts), F64(outskirts)),
}

// A browser copies a whole canvas when it's changed just after being drawn. So the picture is kept
// on many small sheets, each this many tiles wide.
const sheet_size = 8
const sheets_across = across / sheet_size

const never_painted = -1
const lake_tiles = tiles_in(whole_lake)

pub type Relief {
  sheets: List<Pen>,
  textures: Textures,
  // The revision of the ground that each tile shows.
  painted: List<Int> = List.filled(across * down, never_painted),
}

pub fn Relief.new() -> Relief {
  var sheets = List<Pen>()
  side = sheet_size * pixels_per_metre
  for _ in 0..sheets_across * down / sheet_size { sheets.push(blank_canvas(side, side)) }
  Relief { sheets, textures: Textures() }
}

pub fn Relief.canvases(self) -> List<HTMLCanvasElement> { @sheets.map(sheet => sheet.canvas) }

pub fn Relief.forget_all(edit self) { @painted.fill(never_painted) }

// Paints a few tiles that nobody has looked at yet, so that the overhead picture is ready sooner.
pub fn Relief.paint_ahead(edit self, crossing: Crossing) {
  for _ in 0..4 {
    @paint(lake_tiles.first_where(tile => @painted[tile] == never_painted) else return, crossing)
  }
}

// Draws an area with a pen that measures in metres.
pub fn Relief.draw(edit self, pen: Pen, area: Area, crossing: Crossing) {
  for tile in tiles_in(area) {
    if @painted[tile] != revision_of(tile, crossing) { @paint(tile, crossing) }
  }

  // Each sheet is stretched by a pixel, so that no seam shows between it and the next.
  side = F64(sheet_size)
  stretched = side + 1.0 / pen.get_transform().a
  for i, sheet in @sheets {
    corner = countryside.from + point(F64(i % sheets_across), F64(i / sheets_across)) * side
    if area.is_near(corner + point(side, side) / 2.0, side / 2.0) {
      pen.draw_image(sheet.canvas, corner.x, corner.y, stretched, stretched)
    }
  }
}

fn Relief.paint(edit self, index: Int, crossing: Crossing) {
  (east, south) = (index % across, index / across)
  pixels = tile.pixels_of(
    east - outskirts,
    south - outskirts,
    crossing.ground,
    crossing.terrain,
    @textures,
  )
  sheet = @sheets[south / sheet_size * sheets_across + east / sheet_size]
  sheet.put_image_data(
    ImageData(Uint8ClampedArray(pixels), pixels_per_metre),
    east % sheet_size * pixels_per_metre,
    south % sheet_size * pixels_per_metre,
  )

  @painted[index] = revision_of(index, crossing)
}

// Nothing ever changes in the outskirts.
fn revision_of(index: Int, crossing: Crossing) -> Int {
  (east, south) = (index % across - outskirts, index / across - outskirts)
  is_on_map = 0 <= east < tiles_across and 0 <= south < tiles_down
  if is_on_map { crossing.ground.revision_of(south * tiles_across + east) } else { 0 }
}

fn tiles_in(area: Area) -> List<Int> {
  (from, to) = (area.from - countryside.from, area.to - countryside.from)
  east_of = [from.x, to.x].map(x => x.to_int_clamped(0, across - 1))
  south_of = [from.y, to.y].map(y => y.to_int_clamped(0, down - 1))
  var tiles = List<Int>()
  for south in south_of[0]..=south_of[1] {
    for east in east_of[0]..=east_of[1] { tiles.push(south * across + east) }
  }

  tiles
}
