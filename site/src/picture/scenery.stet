// The things that lie on the lake bed and grow round it.
import browser
import math { tau }
import ../rules/chassis { Pose }
import ../rules/grid { Point, direction, point }
import ../rules/ground { Ground }
import ../rules/terrain { Obstacle, Slab, Terrain, ramp }
import ../rules/wood { Timber }
import ./brickworks
import ./land { Area, countryside, whole_lake }
import ./palette { palette_of }
import ./shapes { Pen, block, disc, placed, polygon, scramble, shade, shadow_of }
import ./splatter

const plank_colors = ["#a98b62", "#9a7d58", "#b59a72", "#8f7656"]

// The lane leads east from just under the top of the ramp, to a little way out of the picture.
const lane_start = ramp.pose.at.x + ramp.length / 2.0 - 0.5
const lane_end = countryside.to.x + 1.5

const lane = Slab {
  pose: Pose { at: point((lane_start + lane_end) / 2.0, ramp.pose.at.y) },
  length: lane_end - lane_start,
  width: 4.2,
}

// A plank keeps its color wherever it's taken. The tractor's boards have no number, and are new.
pub fn draw_timber(pen: Pen, slab: Slab, number: Int?) {
  color = if number is some(it) { plank_colors[it % plank_colors.size] } else { "#dcbd7e" }
  (length, width) = (slab.length + 0.14, slab.width + 0.08)
  placed(pen, shadow_of(slab.pose, 0.2), () => block(pen, shade, 0.0, 0.0, length, width))
  placed(pen, slab.pose, () => {
    block(pen, color, 0.0, 0.0, length, width, round: 0.03)
    for grain in [-0.3, -0.08, 0.12, 0.32] {
      along = (scramble(slab.pose.at.y + grain) - 0.5) * length * 0.3
      block(pen, "rgb(60 38 18 / 0.22)", along, grain * width, length * 0.66, 0.025)
    }

    for end in [-1.0, 1.0] {
      for side in [-0.25, 0.25] {
        disc(pen, "#4d3424", end * (length / 2.0 - 0.18), side * width, 0.03)
      }
    }
  })
}

// Everything that the car drives over.
pub fn draw_low(pen: Pen, terrain: Terrain, wood: [Timber], ground: Ground, area: Area) {
  palette = palette_of(terrain.setting)
  if area.is_near(lane.pose.at, lane.length) { placed(pen, lane.pose, () => draw_lane(pen)) }
  if area.is_near(ramp.pose.at, ramp.length) {
    placed(pen, ramp.pose, () => draw_ramp(pen))
    splatter.draw(pen, ramp, ground, palette)
  }

  for timber in wood {
    if not area.is_near(timber.slab.pose.at, timber.slab.length) { continue }
    draw_timber(pen, timber.slab, timber.number)
    splatter.draw(pen, timber.slab, ground, palette)
  }
}

// Everything that stands up out of the ground.
pub fn draw_high(pen: Pen, terrain: Terrain, area: Area) {
  for obstacle in terrain.obstacles {
    if area.is_near(obstacle.at, 2.0) { draw_obstacle(pen, obstacle) }
  }

  match terrain.setting {
    :woodland => draw_trees(pen, terrain, area)
    :brickworks => brickworks.draw(pen, area)
  }
}

// A tree stands in each square of this many metres that's well up the bank.
const tree_gap = 3.0

// A tree's seed is the number of its square, counting row by row over the map. In the outskirts
// that repeats the seed of a tree on the far side of the lake, which nobody would notice.
const squares_across = square_at(whole_lake.to.x) + 1

fn draw_trees(pen: Pen, terrain: Terrain, area: Area) {
  for row in square_at(area.from.y) - 1..=square_at(area.to.y) + 2 {
    for column in square_at(area.from.x) - 1..=square_at(area.to.x) + 2 {
      seed = F64(row * squares_across + column)
      place = point(F64(column) + scramble(seed) - 0.5, F64(row) + scramble(seed + 0.5) - 0.5)
      at = place * tree_gap
      if not area.is_near(at, 3.0) or max(ramp.margin(at), lane.margin(at)) > -2.2 { continue }
      if terrain.shore_gap(at) < -2.6 { draw_tree(pen, at, seed) }
    }
  }
}

fn square_at(metres: F64) -> Int {
  (metres / tree_gap).floor().to_int() else panic("a view isn't a number")
}

fn draw_lane(pen: Pen) {
  block(pen, "#b0a084", 0.0, 0.0, lane.length, lane.width)
  for side in [-0.75, 0.75] {
    block(pen, "rgb(60 38 18 / 0.14)", 0.0, side, lane.length, 0.5)
  }
}

fn draw_ramp(pen: Pen) {
  foot = -ramp.length / 2.0
  block(pen, shade, 0.05, 0.1, ramp.length + 0.2, ramp.width + 0.1)
  block(pen, "#bcb9ae", 0.0, 0.0, ramp.length, ramp.width)
  for step in 0..24 {
    x = foot + 0.25 + F64(step) * 0.5
    block(pen, "rgb(74 92 52 / {max(0.0, 0.5 - F64(step) * 0.055)})", x, 0.0, 0.5, ramp.width)
    block(pen, "rgb(40 40 36 / 0.2)", x + 0.22, 0.0, 0.05, ramp.width)
  }

  for side in [-1.0, 1.0] {
    block(pen, "#dedacd", 0.0, side * (ramp.width / 2.0 - 0.1), ramp.length, 0.2)
  }

  for x in [foot + 1.2, foot + 2.8, foot + 4.4] {
    chevron = [(0.0, -1.1), (0.9, 0.0), (0.0, 1.1), (0.5, 1.1), (1.4, 0.0), (0.5, -1.1)]
    polygon(pen, "rgb(244 196 70 / 0.85)", chevron.map(((dx, dy)) => point(x + dx, dy)))
  }
}

fn draw_obstacle(pen: Pen, obstacle: Obstacle) {
  (x, y, radius) = (obstacle.at.x, obstacle.at.y, obstacle.kind.radius)
  disc(pen, shade, x + 0.16, y + 0.16, radius * 1.02)
  match obstacle.kind {
    :boulder | :rock => draw_stone(pen, obstacle.at, radius)
    :stump => draw_stump(pen, obstacle)
    :barrel => draw_rings(pen, obstacle, ["#5a2f1e", "#a5532c", "#8a4526", "#8a4526", "#8a4526"])
    :post => draw_rings(pen, obstacle, ["#463424", "#9c825e"])
  }
}

// Each smaller facet is lighter, and nearer the sun.
fn draw_stone(pen: Pen, at: Point, radius: F64) {
  sunward = point(-radius, -radius)
  polygon(pen, "#6f6b63", outline(at, radius * 1.15, at.x + at.y))
  polygon(pen, "#939086", outline(at + sunward * 0.12, radius * 0.9, at.x + at.y))
  polygon(pen, "#b0aca0", outline(at + sunward * 0.27, radius * 0.48, at.x))
}

fn draw_stump(pen: Pen, stump: Obstacle) {
  for root in 0..5 {
    way = direction(F64(root) * tau / 5.0 + scramble(stump.at.x + F64(root)))
    base = way.perpendicular() * 0.17
    polygon(pen, "#54402e", [stump.at + base, stump.at + way * 0.95, stump.at - base])
  }

  draw_rings(pen, stump, ["#463424", "#a88a60", "#8b6f4b", "#b4976c", "#6b5238"])
}

fn draw_rings(pen: Pen, obstacle: Obstacle, colors: [Str]) {
  for i, color in colors {
    disc(pen, color, obstacle.at.x, obstacle.at.y, obstacle.kind.radius * (1.0 - F64(i) * 0.19))
  }
}

// The corners of a rough circle.
fn outline(centre: Point, radius: F64, seed: F64) -> List<Point> {
  List.filled_by(8, i => {
    centre + direction(F64(i) * tau / 8.0 + seed) * radius * (0.78 + 0.26 * scramble(seed + F64(i)))
  })
}

const leaves = ["#3f5530", "#536b38", "#6c8243"]

fn draw_tree(pen: Pen, at: Point, seed: F64) {
  radius = 1.0 + scramble(seed + 0.25) * 0.9
  disc(pen, shade, at.x + 0.5, at.y + 0.5, radius)
  for layer, color in leaves {
    size = radius * (1.0 - F64(layer) * 0.27)
    crown = at - point(0.14, 0.14) * radius * F64(layer)
    disc(pen, color, crown.x, crown.y, size * 0.5)
    for tuft in outline(crown, size * 0.65, seed + F64(layer)) {
      disc(pen, color, tuft.x, tuft.y, size * 0.46)
    }
  }
}
