// The old saloon, seen from above. It's drawn facing along x, with its middle at the origin.
import browser
import ../rules/car { Car }
import ../rules/chassis { Pose, Wheel, flooded_litres }
import ../rules/grid { point }
import ./shapes { Pen, block, disc, line, placed, polygon, shade, shadow_of }

const paint = "#3f8f8c"
const dark_paint = "#2c6a6b"
const chrome = "#dfe0d6"
const rust = "rgb(150 78 38 / 0.8)"
const rubber = "#211c19"

pub fn draw_car(pen: Pen, car: Car) {
  placed(pen, shadow_of(car.pose, 0.7), () => block(pen, shade, 0.0, 0.0, 3.9, 1.65, round: 0.55))
  for wheel in Wheel.all {
    placed(pen, car.wheel_pose(wheel), () => draw_tyre(pen, 0.72, 0.3))
  }

  // The body sways on its springs as the water swings about.
  sway = car.flood.slosh * 0.06
  placed(pen, Pose { ..car.pose, at: car.pose.offset(sway.x, sway.y) }, () => {
    draw_body(pen)
    draw_cabin(pen, F64(car.flood.litres()) / F64(flooded_litres))
    draw_neglect(pen)
  })
}

pub fn draw_tyre(pen: Pen, length: F64, width: F64) {
  block(pen, rubber, 0.0, 0.0, length, width, round: 0.09)
  for rib in [-0.3, -0.1, 0.1, 0.3] {
    block(pen, "#5d4a38", rib * length, 0.0, length * 0.08, width)
  }
}

fn draw_body(pen: Pen) {
  for end in [-1.86, 1.86] { block(pen, chrome, end, 0.0, 0.13, 1.36, round: 0.06) }
  for side in [-1.0, 1.0] {
    block(pen, "#30302c", 0.0, side * 0.66, 1.5, 0.22)
    block(pen, dark_paint, 1.2, side * 0.5, 1.2, 0.46, round: 0.22)
    block(pen, dark_paint, -1.2, side * 0.5, 1.16, 0.48, round: 0.22)
    disc(pen, chrome, 1.66, side * 0.5, 0.13)
    disc(pen, "#fff0b0", 1.68, side * 0.5, 0.085)
    disc(pen, "#c8402c", -1.72, side * 0.52, 0.06)
  }

  block(pen, paint, -0.5, 0.0, 2.56, 1.22, round: 0.42)
  polygon(pen, paint, [point(0.5, -0.58), point(1.78, -0.28), point(1.78, 0.28), point(0.5, 0.58)])
  polygon(pen, "#58a6a0", [point(0.7, -0.4), point(1.72, -0.2), point(1.72, 0.0), point(0.7, 0.0)])
  block(pen, chrome, 1.79, 0.0, 0.07, 0.54, round: 0.03)
  block(pen, chrome, 1.25, 0.0, 1.05, 0.03)
}

// The windows are green while the car is full of lake, and darken as it empties.
fn draw_cabin(pen: Pen, fullness: F64) {
  block(pen, "#1d272b", -0.3, 0.0, 1.86, 1.1, round: 0.3)
  block(pen, "rgb(140 205 200 / {fullness * 0.75})", -0.3, 0.0, 1.86, 1.1, round: 0.3)
  for side in [-1.0, 1.0] {
    line(pen, dark_paint, 0.07, point(0.2, side * 0.4), point(0.56, side * 0.52))
    line(pen, dark_paint, 0.12, point(-0.85, side * 0.38), point(-1.16, side * 0.48))
  }

  block(pen, "#e4d9ba", -0.36, 0.0, 1.26, 0.94, round: 0.22)
  block(pen, "#f3ebd2", -0.36, -0.1, 0.96, 0.5, round: 0.2)
}

// Years of rust and weed, and a fish that was left on the roof.
fn draw_neglect(pen: Pen) {
  for (x, y, radius) in [
    (1.3, 0.56, 0.11), (1.14, 0.6, 0.08), (-1.5, -0.2, 0.13), (-1.38, -0.08, 0.07),
    (0.9, 0.24, 0.08),
  ] {
    disc(pen, rust, x, y, radius)
  }

  for (x, y) in [(-0.8, 0.1), (-0.68, 0.2), (1.0, -0.34)] {
    line(pen, "#56682e", 0.06, point(x, y), point(x - 0.14, y * 2.2))
    line(pen, "#6f8238", 0.05, point(x, y), point(x + 0.06, y * 2.0 + 0.1))
  }

  placed(pen, Pose { at: point(-0.16, -0.12), heading: 0.6 }, () => {
    polygon(pen, "#4d6f86", [point(-0.14, 0.0), point(-0.36, -0.14), point(-0.36, 0.14)])
    pen.scale(2.1, 1.0)
    disc(pen, "#6f93a8", 0.0, 0.0, 0.115)
    pen.scale(1.0 / 2.1, 1.0)
    disc(pen, "#14181c", 0.13, -0.025, 0.028)
  })
}
