// A picture of the whole lake bed, which is painted a tile at a time as it's needed, and painted
// again wherever the wheels have been.
import browser
import ../rules/chassis { Pose, Wheel }
import ../rules/crossing { Crossing }
import ../rules/grid { Point, point }
import ./textures { Textures }
import ./tile { pixels_per_metre }

const tiles_across = 88
const tiles_down = 48

// A wheel changes how the ground looks up to this many metres away.
const splash = 1.4

pub data Area { from: Point, to: Point }

pub fn Area.is_near(self, at: Point, margin: F64) -> Bool {
  @from.x - margin < at.x < @to.x + margin and @from.y - margin < at.y < @to.y + margin
}

pub const whole_lake = Area { from: point(0.0, 0.0), to: point(grid.width, grid.height) }

pub type Relief {
  pen: CanvasRenderingContext2D,
  textures: Textures,
  is_fresh: List<Bool> = List.filled(tiles_across * tiles_down, false),
}

pub fn Relief.new() -> Relief {
  canvas = document.create_element("canvas")
  canvas.width = tiles_across * pixels_per_metre
  canvas.height = tiles_down * pixels_per_metre
  pen = canvas.get_context("2d", alpha: false) else panic("a new canvas has a 2D context")
  Relief { pen, textures: Textures() }
}

pub fn Relief.forget_all(edit self) { @is_fresh.fill(false) }

// Forgets the ground that the wheels may have changed between two poses.
pub fn Relief.forget_tracks(edit self, before: Pose, after: Pose) {
  margin = point(splash, splash)
  for wheel in Wheel.all {
    (from, to) = (before.place_of(wheel), after.place_of(wheel))
    for tile in tiles_in(Area { from: from.min(to) - margin, to: from.max(to) + margin }) {
      @is_fresh[tile] = false
    }
  }
}

// Paints a few tiles that nobody has looked at yet, so that the overhead picture is ready sooner.
pub fn Relief.paint_ahead(edit self, crossing: Crossing) {
  for _ in 0..4 { @paint(@is_fresh.find(false) else return, crossing) }
}

// Draws an area with a pen that measures in metres.
pub fn Relief.draw(edit self, pen: CanvasRenderingContext2D, area: Area, crossing: Crossing) {
  for tile in tiles_in(area) {
    if not @is_fresh[tile] { @paint(tile, crossing) }
  }

  from = area.from.map(F64.floor).max(whole_lake.from)
  size = area.to.map(F64.ceil).min(whole_lake.to) - from
  (source, span) = (from * F64(pixels_per_metre), size * F64(pixels_per_metre))
  pen.draw_image(@pen.canvas, source.x, source.y, span.x, span.y, from.x, from.y, size.x, size.y)
}

fn Relief.paint(edit self, index: Int, crossing: Crossing) {
  (east, south) = (index % tiles_across, index / tiles_across)
  pixels = tile.pixels_of(east, south, crossing.ground, crossing.terrain, @textures)
  image = ImageData(Uint8ClampedArray(pixels), pixels_per_metre)
  @pen.put_image_data(image, east * pixels_per_metre, south * pixels_per_metre)
  @is_fresh[index] = true
}

fn tiles_in(area: Area) -> List<Int> {
  var tiles = List<Int>()
  for south in area.from.y.to_int_clamped(0, tiles_down - 1)..=area.to.y.to_int_clamped(
    0,
    tiles_down - 1,
  ) {
    for east in area.from.x.to_int_clamped(0, tiles_across - 1)..=area.to.x.to_int_clamped(
      0,
      tiles_across - 1,
    ) {
      tiles.push(south * tiles_across + east)
    }
  }

  tiles
}
