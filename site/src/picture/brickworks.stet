// What was left round the rim of the clay pit: a tramway, two kilns and stacks of bricks.
import browser
import math { tau }
import ../rules/chassis { Pose }
import ../rules/grid { Point, direction, point }
import ./land { Area, countryside }
import ./shapes { Pen, block, disc, line, placed, scramble, shade, shadow_of }

// The tramway runs along the north rim, this many metres south.
const tramway = 1.0
const wagons = [13.0, 15.2, 17.4, 47.0, 49.2, 74.0]

// Its sleepers are numbered from the map's west edge, and run right across the countryside.
const sleeper_gap = 0.7
const first_sleeper = sleeper_before(countryside.from.x)
const last_sleeper = sleeper_before(countryside.to.x)

fn sleeper_before(east: F64) -> Int {
  (east / sleeper_gap).floor().to_int() else panic("the land's edge isn't a number")
}

const kilns = [point(4.2, 43.6), point(83.6, 43.2)]

const stacks = [
  point(9.5, 46.2), point(11.6, 46.5), point(1.6, 38.4), point(78.4, 46.2), point(76.3, 46.5),
  point(86.2, 37.6), point(84.6, 4.2), point(86.4, 6.4), point(2.4, 4.4),
]

const bricks = ["#a8442c", "#b9553a", "#963c28"]

pub fn draw(pen: Pen, area: Area) {
  if area.from.y < tramway + 1.5 { draw_tramway(pen, area) }
  for at in stacks {
    if area.is_near(at, 2.0) {
      draw_stack(pen, Pose { at, heading: scramble(at.x) * 0.5 - 0.25 })
    }
  }

  for at in kilns {
    if area.is_near(at, 4.0) { draw_kiln(pen, at) }
  }
}

fn draw_tramway(pen: Pen, area: Area) {
  for sleeper in first_sleeper..=last_sleeper {
    at = point(F64(sleeper) * sleeper_gap, tramway)
    if area.is_near(at, 1.0) { block(pen, "#5e4630", at.x, at.y, 0.2, 1.15) }
  }

  for south in [tramway - 0.35, tramway + 0.35] {
    line(pen, "#3c3532", 0.08, point(area.from.x, south), point(area.to.x, south))
  }

  for east in wagons {
    block(pen, shade, east + 0.2, tramway + 0.2, 1.9, 1.2, round: 0.12)
    block(pen, "#43403f", east, tramway, 1.9, 1.2, round: 0.12)
    block(pen, "#7a3e2e", east, tramway, 1.6, 0.92, round: 0.1)
    block(pen, "#a86648", east - 0.1, tramway - 0.08, 1.0, 0.5, round: 0.25)
  }
}

fn draw_stack(pen: Pen, pose: Pose) {
  placed(pen, shadow_of(pose, 0.9), () => block(pen, shade, 0.0, 0.0, 1.6, 1.2))
  placed(pen, pose, () => {
    block(pen, "#54281c", 0.0, 0.0, 1.6, 1.2)
    for i in 0..24 {
      color = bricks[(scramble(pose.at.y + F64(i)) * 3.0).to_int_clamped(0, 2)]
      block(pen, color, F64(i % 4) * 0.4 - 0.6, F64(i / 4) * 0.2 - 0.5, 0.36, 0.16)
    }
  })
}

// A dome of bricks in rings, with iron straps and a sooty chimney.
fn draw_kiln(pen: Pen, at: Point) {
  disc(pen, shade, at.x + 0.6, at.y + 0.6, 2.7)
  for ring, color in ["#7c3222", "#963c28", "#a8442c", "#b9553a", "#c6684a"] {
    sunward = F64(ring) * -0.07
    disc(pen, color, at.x + sunward, at.y + sunward, 2.7 - F64(ring) * 0.42)
  }

  top = at - point(0.3, 0.3)
  for strap in 0..10 {
    line(pen, "rgb(50 28 20 / 0.45)", 0.06, top, at + direction(F64(strap) * tau / 10.0) * 2.7)
  }

  disc(pen, "#5a463c", top.x, top.y, 0.62)
  disc(pen, "#1d1a17", top.x, top.y, 0.42)
}
