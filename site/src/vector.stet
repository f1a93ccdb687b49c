// Geometry in floats, for strokes and curves. The rules use whole numbers, in geometry.stet.
import math { pi, tau }

// A position or a direction, with y pointing down.
pub data Vector { x: F64 = 0.0, y: F64 = 0.0 }
pub Vector is vector

pub fn Vector.at_angle(angle: F64) -> Vector { Vector { x: angle.cos(), y: angle.sin() } }

pub fn Vector.length(self) -> F64 { (@x * @x + @y * @y).sqrt() }
pub fn Vector.angle(self) -> F64 { @y.atan2(@x) }
pub fn Vector.dot(self, other: Vector) -> F64 { @x * other.x + @y * other.y }

// A vector of zero has no direction, and stays zero.
pub fn Vector.unit(self) -> Vector {
  if @length() == 0.0 { self } else { self / @length() }
}

// A quarter turn to the left, which is outward on a loop that runs clockwise.
pub fn Vector.normal(self) -> Vector { Vector { x: @y, y: -@x }.unit() }

// The turn from this direction to another, from -pi to pi.
pub fn Vector.turn_to(self, other: Vector) -> F64 {
  (other.angle() - @angle() + pi).floor_mod(tau) - pi
}

pub fn Vector.distance_to_segment(self, from: Vector, to: Vector) -> F64 {
  direction = (to - from).unit()
  along = (self - from).dot(direction).clamp(0.0, (to - from).length())
  (self - from - direction * along).length()
}

pub fn path_length(path: [Vector]) -> F64 {
  var length = 0.0
  for i in 1..path.size { length += (path[i] - path[i - 1]).length() }
  length
}

// `count` points at equal distances along a path, from its start up to but not including its end.
pub fn spread_along(path: [Vector], count: Int) -> List<Vector> {
  require path.size >= 2 and count >= 1

  step = path_length(path) / F64(count)
  var points = List<Vector>(), end = 1, passed = 0.0
  for i in 0..count {
    wanted = step * F64(i)
    while end < path.size - 1 and passed + (path[end] - path[end - 1]).length() < wanted {
      passed += (path[end] - path[end - 1]).length()
      end += 1
    }

    points.push(path[end - 1] + (path[end] - path[end - 1]).unit() * (wanted - passed))
  }

  points
}

// The ellipse that a loop wanders about. One stray spike barely moves it.
pub data Oval { center: Vector, radii: Vector }

pub fn Oval.around(path: [Vector]) -> Oval {
  points = spread_along(path, 100)
  var center = Vector {}, spread = Vector {}
  for point in points { center += point / 100.0 }
  for point in points {
    offset = point - center
    spread += Vector { x: offset.x * offset.x, y: offset.y * offset.y } / 100.0
  }

  // The radii are at least 1, so that a straight line has an oval to divide by.
  radii = Vector { x: max((2.0 * spread.x).sqrt(), 1.0), y: max((2.0 * spread.y).sqrt(), 1.0) }
  Oval { center, radii }
}

// Where a point would be if the oval were a circle of radius 1 about the origin.
pub fn Oval.relative(self, point: Vector) -> Vector {
  Vector { x: (point.x - @center.x) / @radii.x, y: (point.y - @center.y) / @radii.y }
}

pub fn Oval.perimeter(self) -> F64 { tau * (@radii.dot(@radii) / 2.0).sqrt() }

// How far a loop reaches across and down from the center, leaving out its most extreme points.
pub fn Oval.reach_of(self, path: [Vector]) -> Vector {
  offsets = spread_along(path, 100).map(point => point - @center)
  across = offsets.map(offset => offset.x.abs()).sorted()
  down = offsets.map(offset => offset.y.abs()).sorted()
  Vector { x: across[92], y: down[92] }
}
