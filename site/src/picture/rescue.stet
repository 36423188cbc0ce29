// The tractor, the place that it hauls the car to, and the flags that it leaves behind.
import browser
import ../rules/chassis { Pose }
import ../rules/grid { Point, point }
import ../rules/tow { Tow }
import ./shapes { Pen, block, disc, line, placed, polygon, shade, shadow_of }
import ./vehicles { draw_tyre }

const red = "#c93f2b"

// A dashed outline of the car.
pub fn draw_refuge(pen: Pen, refuge: Pose) {
  placed(pen, refuge, () => {
    pen.stroke_style = "rgb(255 250 235 / 0.9)"
    pen.line_width = 0.07
    pen.set_line_dash([0.28, 0.2])
    pen.begin_path()
    pen.round_rect(-1.95, -0.95, 3.9, 1.9, 0.45)
    pen.stroke()
  })
}

pub fn draw_flag(pen: Pen, at: Point) {
  top = at + point(0.0, -1.3)
  line(pen, shade, 0.08, at, at + point(0.7, 0.5))
  line(pen, "#f4e9d2", 0.08, at, top)
  polygon(pen, red, [top, top + point(0.9, 0.3), top + point(0.0, 0.62)])
}

// This goes under the car, which hides the end that's hooked on.
pub fn draw_chain(pen: Pen, tow: Tow, car: Pose) {
  if not tow.is_hauling() { return }
  hitch = tow.tractor_pose().offset(-1.2, 0.0)
  line(pen, "#1d1a17", 0.13, car.at, hitch)
  pen.set_line_dash([0.12, 0.09])
  line(pen, "#c9c9c0", 0.07, car.at, hitch)
  pen.set_line_dash(List<F64>())
}

pub fn draw_tractor(pen: Pen, pose: Pose) {
  placed(pen, shadow_of(pose, 0.9), () => block(pen, shade, 0.0, 0.0, 3.1, 1.7, round: 0.5))
  for side in [-1.0, 1.0] {
    placed(pen, Pose { ..pose, at: pose.offset(-0.7, side * 0.88) }, () => draw_tyre(pen, 1.6, 0.6))
    placed(pen, Pose { ..pose, at: pose.offset(1.15, side * 0.66) }, () => draw_tyre(pen, 0.8, 0.3))
  }

  placed(pen, pose, () => {
    block(pen, "#3a3633", 1.15, 0.0, 0.14, 1.1)
    block(pen, "#3a3633", -0.7, 0.0, 1.3, 1.0, round: 0.1)
    block(pen, red, 0.7, 0.0, 1.8, 0.7, round: 0.2)
    block(pen, "#e2644a", 0.75, -0.1, 1.5, 0.24, round: 0.12)
    for side in [-0.6, 0.6] { block(pen, red, -0.7, side, 1.2, 0.3, round: 0.12) }
    disc(pen, "#1d1a17", 1.1, 0.2, 0.1)

    // The driver is a pair of shoulders and a straw hat.
    block(pen, "#3d5f86", -0.72, 0.0, 0.4, 0.76, round: 0.2)
    disc(pen, "#e6c877", -0.66, 0.0, 0.29)
    disc(pen, "#c9a651", -0.66, 0.0, 0.15)
  })
}
