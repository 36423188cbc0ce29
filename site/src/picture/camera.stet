// Which part of the lake bed fills the window.
import ../rules/grid { Point, point }
import ./land { Area, countryside }

// `size` is the window's, and `scale` is how many of its pixels make a metre.
pub data Camera { centre: Point, size: Point, scale: F64 }

// Looks as nearly at `target` as it can without seeing past the edge of the countryside.
pub fn Camera.new(target: Point, size: Point) -> Camera {
  comfortable = ((size.x * size.y).sqrt() / 24.0).clamp(26.0, 64.0)
  most = countryside.to - countryside.from
  scale = max(comfortable, max(size.x / most.x, size.y / most.y))
  half = size / (2.0 * scale)
  Camera { centre: target.max(countryside.from + half).min(countryside.to - half), size, scale }
}

// Most of what matters is ahead of the car, toward the ramp.
pub fn Camera.following(car: Point, size: Point) -> Camera {
  Camera(car + point(size.x / 450.0, 1.0), size)
}

pub fn Camera.area(self) -> Area {
  half = @size / (2.0 * @scale)
  Area { from: @centre - half, to: @centre + half }
}
