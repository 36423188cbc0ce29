// The lie of a lake bed before anything has driven on it, and the soil that follows from that.
import extra/perlin
import ./chassis { Pose }
import ./grid { Point, Spot, direction, point, spots_around }
import ./ground { Ground }
import ./soil { Percent, Permille, Soil }

// A stretch of wet silt, which reaches `radius` metres from a line and is wettest along it. If it
// has a `crust`, that hides the silt and bears so many kilograms.
pub data Mire { from: Point, to: Point, radius: F64, wetness: Percent, crust: Permille? = none }

// A rectangle of wood or concrete, whose length lies along its heading.
pub data Slab { pose: Pose, length: F64, width: F64 }

pub table ObstacleKind | radius: F64 {
  boulder              | 0.85
  rock                 | 0.45
  stump                | 0.4
  barrel               | 0.35
  post                 | 0.16
}

pub data Obstacle { kind: ObstacleKind, at: Point }

// What's round a lake, and the color of its mud. It's only for the picture.
pub type Setting = woodland | brickworks

pub data Terrain {
  seed: u64,
  setting: Setting = :woodland,
  start: Pose,
  mires: List<Mire>,
  planks: List<Slab>,
  obstacles: List<Obstacle>,
}

pub const ramp = Slab { pose: Pose { at: point(83.0, 24.0) }, length: 12.0, width: 5.0 }

const middle = point(43.0, 24.0)
const half_size = point(39.5, 20.5)

// How far inside the slab's edge a point is. It's negative outside.
pub fn Slab.margin(self, at: Point) -> F64 {
  local = @local(at).abs()
  min(@length / 2.0 - local.x, @width / 2.0 - local.y)
}

// How far a point is ahead of the slab's middle, and to its right.
fn Slab.local(self, at: Point) -> Point { (at - @pose.at).rotate(direction(-@pose.heading)) }

// The point of the slab that's closest to another.
pub fn Slab.closest_to(self, at: Point) -> Point {
  half = point(@length, @width) / 2.0
  closest = @local(at).max(-half).min(half)
  @pose.offset(closest.x, closest.y)
}

pub fn Slab.distance_to(self, at: Point) -> F64 { (@closest_to(at) - at).length() }

// The four corners, in order round the edge.
fn Slab.corners(self) -> List<Point> {
  [(0.5, 0.5), (0.5, -0.5), (-0.5, -0.5), (-0.5, 0.5)].map(
    ((ahead, right)) => @pose.offset(ahead * @length, right * @width)
  )
}

// Points all round the edge, no more than `stride` metres apart.
pub fn Slab.edge(self, stride: F64) -> List<Point> {
  corners = @corners()
  var points = List<Point>()
  for i, from in corners {
    to = corners[(i + 1) % 4]
    steps = ((to - from).length() / stride).ceil().to_int() else panic("a slab isn't a number")
    for step in 0..steps { points.push(from.mix(to, F64(step) / F64(steps))) }
  }

  points
}

// Two rectangles are apart only if one lies wholly beyond a side of the other.
pub fn Slab.touches(self, other: Slab) -> Bool {
  not @shuts_out(other) and not other.shuts_out(self)
}

fn Slab.shuts_out(self, other: Slab) -> Bool {
  corners = other.corners().map(corner => @local(corner))
  [-1.0, 1.0].any(side => {
    corners.all(it => it.x * side > @length / 2.0) or corners.all(it => it.y * side > @width / 2.0)
  })
}

// A slab covers each spot whose centre it's over. Its middle is always covered, even at the very
// edge of the grid.
pub fn Slab.covers(self, spot: Spot) -> Bool {
  spot == Spot.under(@pose.at)
    or (spot.is_around(@pose.at, @reach()) and @margin(spot.centre()) >= 0.0)
}

// No corner is farther than this from the middle.
fn Slab.reach(self) -> F64 { (@length + @width) / 2.0 }

pub fn Slab.spots(self) -> List<Spot> {
  claim every spot: Spot { result.has(spot) == @covers(spot) }

  [Spot.under(@pose.at)]
    + spots_around(@pose.at, @reach()).filter(spot => @margin(spot.centre()) >= 0.0)
}

// Roughly how many metres inside the old shoreline a point is. It's negative up on the bank. The
// lake is a rounded oblong, with bays along its sides.
pub fn Terrain.shore_gap(self, at: Point) -> F64 {
  out = (at - middle).over(half_size).abs().map(part => part * part * part)
  sideways = out.y / (out.x + out.y + 1e-9)
  radius = half_size.x + (half_size.y - half_size.x) * sideways
  phase = F64(@seed)
  bays = (at.x * 0.23 + phase).sin() + 0.5 * (at.x * 0.51 + at.y * 0.4 + phase * 2.0).sin()
  (1.0 - (out.x + out.y).cbrt()) * radius + bays * 1.1 * min(sideways * 4.0, 1.0)
}

// The lake bed as it would be with no planks on it.
pub fn Terrain.bare_ground(self) -> Ground {
  claim every spot: Spot { not result.has_wood_at(spot) }

  Ground(spot => @soil_at(spot.centre()))
}

fn Terrain.soil_at(self, at: Point) -> Soil {
  if at.x > ramp.pose.at.x - ramp.length and ramp.margin(at) >= 0.0 {
    return Soil { surface: :stone }
  }

  wobble = perlin.Noise { grid_spacing: 7.0, seed: @seed }.sample(at.x, at.y)
  var softness = 0.0, strength = 1000.0
  for mire in @mires {
    inside = mire.radius - mire.distance_to(at) + wobble * 1.3
    if mire.crust is some(crust) {
      strength = min(strength, F64(crust) + max(0.0, -inside) * 160.0)
    } else if inside > 0.0 {
      softness =
        max(softness, 45.0 + F64(mire.wetness - 45) * min(inside / 2.5, 1.0) + wobble * 4.0)
    } else {
      // The crust thins toward the edge of open silt.
      strength = min(strength, 200.0 - inside * 130.0)
    }
  }

  if softness > 0.0 {
    return Soil { surface: :silt, softness: softness.to_int_clamped(0, 100) }
  }

  Soil { surface: :crust, softness: 76, strength: strength.to_int_clamped(0, 1000) }
}

fn Mire.distance_to(self, at: Point) -> F64 {
  line = @to - @from
  along = ((at - @from).dot(line) / line.length_squared()).clamp(0.0, 1.0)
  (at - @from - line * along).length()
}
