// The geometry that the rules are stated in. It counts in whole dots, so it has no rounding errors.
import ./vector { Vector }

pub const dots_per_pixel = 10

// Far more than a panel needs. It lets the prover see that sums of these can't overflow.
pub const far = 1_000_000
pub type Dots = Int where -far <= it <= far

pub data Point { x: Dots, y: Dots }

pub fn Point.near(vector: Vector) -> Point {
  Point {
    x: vector.x.round().to_int_clamped(-far, far),
    y: vector.y.round().to_int_clamped(-far, far),
  }
}

pub fn Point.vector(self) -> Vector { Vector { x: F64(@x), y: F64(@y) } }
pub fn Point.plus(self, other: Point) -> Point { Point { x: @x + other.x, y: @y + other.y } }
pub fn Point.minus(self, other: Point) -> Point { Point { x: @x - other.x, y: @y - other.y } }

pub data Rect { left: Dots, top: Dots, right: Dots, bottom: Dots }

pub fn Rect.between(a: Point, b: Point) -> Rect {
  Rect { left: min(a.x, b.x), top: min(a.y, b.y), right: max(a.x, b.x), bottom: max(a.y, b.y) }
}

pub fn Rect.width(self) -> Int { @right - @left }
pub fn Rect.height(self) -> Int { @bottom - @top }

// Two that only share an edge still meet.
pub fn Rect.meets(self, other: Rect) -> Bool {
  @left <= other.right and other.left <= @right and @top <= other.bottom and other.top <= @bottom
}

pub fn Rect.contains(self, other: Rect) -> Bool {
  @left <= other.left and other.right <= @right and @top <= other.top and other.bottom <= @bottom
}

pub fn Rect.corners(self) -> List<Point> {
  [
    Point { x: @left, y: @top },
    Point { x: @right, y: @top },
    Point { x: @right, y: @bottom },
    Point { x: @left, y: @bottom },
  ]
}

// A point is inside a polygon if a ray from it crosses an odd number of the polygon's sides.
pub fn encloses(polygon: [Point], point: Point) -> Bool {
  var is_inside = false
  for i, from in polygon {
    to = polygon[(i + 1) % polygon.size]
    if (from.y > point.y) == (to.y > point.y) { continue }

    side = (to.x - from.x) * (point.y - from.y) - (point.x - from.x) * (to.y - from.y)
    if (side > 0) == (to.y > from.y) { is_inside = not is_inside }
  }

  is_inside
}
