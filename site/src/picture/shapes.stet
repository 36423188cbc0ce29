// Short ways to draw with a pen that measures in metres.
import browser
import math { tau }
import ../rules/chassis { Pose }
import ../rules/grid { Point, point }

pub type Pen = CanvasRenderingContext2D

pub const shade = "rgb(24 14 8 / 0.34)"

// The pen of a new canvas that isn't on the page.
pub fn blank_canvas(width: Int, height: Int) -> Pen {
  canvas = document.create_element("canvas")
  canvas.width = width
  canvas.height = height
  canvas.get_context("2d", alpha: false) else panic("a new canvas has a 2D context")
}

// Draws with the origin at `pose`, and x pointing along its heading.
pub fn placed(pen: Pen, pose: Pose, draw: fn()) {
  pen.save()
  pen.translate(pose.at.x, pose.at.y)
  pen.rotate(pose.heading)
  draw()
  pen.restore()
}

// Where the shadow of something so many metres tall falls.
pub fn shadow_of(pose: Pose, height: F64) -> Pose {
  Pose { ..pose, at: pose.at + point(0.25, 0.25) * height }
}

// A rectangle, given by its middle.
pub fn block(pen: Pen, color: Str, x: F64, y: F64, length: F64, width: F64, round: F64 = 0.0) {
  pen.fill_style = color
  pen.begin_path()
  pen.round_rect(x - length / 2.0, y - width / 2.0, length, width, round)
  pen.fill()
}

pub fn disc(pen: Pen, color: Str, x: F64, y: F64, radius: F64) {
  pen.fill_style = color
  pen.begin_path()
  pen.arc(x, y, radius, 0, tau)
  pen.fill()
}

pub fn polygon(pen: Pen, color: Str, corners: [Point]) {
  pen.fill_style = color
  pen.begin_path()
  for corner in corners { pen.line_to(corner.x, corner.y) }
  pen.fill()
}

pub fn line(pen: Pen, color: Str, thickness: F64, from: Point, to: Point) {
  pen.stroke_style = color
  pen.line_width = thickness
  pen.begin_path()
  pen.move_to(from.x, from.y)
  pen.line_to(to.x, to.y)
  pen.stroke()
}

// A number from 0 to 1 that looks random, but is always the same for the same seed.
pub fn scramble(seed: F64) -> F64 { ((seed * 12.9898).sin() * 43758.5453).floor_mod(1.0) }
