// The overhead picture: the whole lake bed as it is now, on a print with a caption.
import browser
import ../rules/crossing { Crossing }
import ../rules/grid
import ./land { whole_lake }
import ./relief { Relief }
import ./scene
import ./shapes { Pen }

const pixels_per_metre = 25
const border = 40
const caption_height = 110

pub const width = grid.tiles_across * pixels_per_metre + 2 * border
pub const height = grid.tiles_down * pixels_per_metre + border + caption_height

pub fn draw(pen: Pen, crossing: Crossing, edit relief: Relief, title: Str, caption: Str) {
  pen.fill_style = "#f4e9d2"
  pen.fill_rect(0, 0, width, height)

  pen.save()
  pen.translate(border, border)
  pen.scale(pixels_per_metre, pixels_per_metre)
  pen.begin_path()
  pen.rect(0, 0, whole_lake.to.x, whole_lake.to.y)
  pen.clip()
  scene.draw(pen, whole_lake, crossing, crossing.car, edit relief, prints: crossing.pick_ups)
  pen.restore()

  pen.fill_style = "#35281c"
  pen.text_baseline = :middle
  pen.font = "bold 50px Georgia, serif"
  pen.fill_text(title, border, height - caption_height / 2)
  after_title = F64(border) + pen.measure_text(title).width + 40.0
  pen.font = "italic 38px Georgia, serif"
  pen.fill_text(caption, after_title, height - caption_height / 2 + 3)
}
