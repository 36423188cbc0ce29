// Planks on the move: on the roof, about to be picked up or laid, and where they used to lie.
import browser
import ../rules/car { Car }
import ../rules/chassis { Pose }
import ../rules/crossing { Crossing }
import ../rules/grid { point }
import ../rules/terrain { Slab, Terrain }
import ./scenery { draw_timber }
import ./shapes { Pen, block, line, placed, shade, shadow_of }

const yellow = "#ffd23c"
const blue = "#62e0ff"

// They're carried tilted, one each side of the roof, so that they don't hide the car.
pub fn draw_on_roof(pen: Pen, car: Car, terrain: Terrain) {
  if car.roof.is_empty() { return }
  for i, number in car.roof {
    pose = Pose { ..car.pose, at: car.pose.offset(-0.36, if i == 0 { -0.3 } else { 0.3 }) }
    plank = Slab { ..terrain.planks[number], pose, width: 0.26 }
    placed(pen, shadow_of(pose, 0.9), () => block(pen, shade, 0.0, 0.0, plank.length, plank.width))
    draw_timber(pen, plank, number)
  }

  placed(pen, car.pose, () => {
    for ahead in [-0.8, 0.08] { block(pen, "#3a2a1c", ahead, 0.0, 0.07, 1.1) }
  })
}

// One is solid and yellow, and the other dotted and blue. The tractor's is dashed and cream.
pub fn draw_outlines(pen: Pen, crossing: Crossing, car: Pose) {
  if crossing.plank_to_pick_up() is some(plank) {
    // The plank can be out of sight on a phone, so a thread leads there from beside the car.
    way = plank.closest_to(car.at) - car.at
    if way.length() > 2.2 {
      line(pen, yellow, 0.03, car.at + way * (2.2 / way.length()), car.at + way)
    }

    placed(pen, plank.pose, () => outline(pen, plank, yellow))
  }

  if crossing.place_to_lay() is some(place) {
    placed(pen, place.pose, () => {
      block(pen, "rgb(98 224 255 / 0.2)", 0.0, 0.0, place.length, place.width)
      pen.line_cap = :round
      pen.set_line_dash([0.0, 0.18])
      outline(pen, place, blue)
    })
  }
}

fn outline(pen: Pen, slab: Slab, color: Str) {
  half = point(slab.length, slab.width) / 2.0 + point(0.06, 0.06)
  pen.stroke_style = color
  pen.line_width = 0.1
  pen.stroke_rect(-half.x, -half.y, half.x * 2.0, half.y * 2.0)
}

pub fn draw_print(pen: Pen, print: Slab) {
  placed(pen, print.pose, () => {
    block(pen, "rgb(255 244 220 / 0.13)", 0.0, 0.0, print.length, print.width)
    pen.stroke_style = "rgb(40 24 12 / 0.35)"
    pen.line_width = 0.06
    pen.stroke_rect(-print.length / 2.0, -print.width / 2.0, print.length, print.width)
  })
}
