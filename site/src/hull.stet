// A snug convex cover for some points. It's kept as how far they reach along eight axes, which
// makes it cheap to move, and cheap to test against another.
import ./geometry { Point, Rect }

// `length` is the length of (x, y), in tenths.
data Axis {
  x: Int where -2 <= it <= 2,
  y: Int where -2 <= it <= 2,
  length: Int where 0 <= it <= 30,
}

const axis_count = 8

const axes = [
  Axis { x: 1, y: 0, length: 10 },
  Axis { x: 0, y: 1, length: 10 },
  Axis { x: 1, y: 1, length: 14 },
  Axis { x: 1, y: -1, length: 14 },
  Axis { x: 2, y: 1, length: 22 },
  Axis { x: 2, y: -1, length: 22 },
  Axis { x: 1, y: 2, length: 22 },
  Axis { x: 1, y: -2, length: 22 },
]

fn along(axis: Axis, point: Point) -> Int { axis.x * point.x + axis.y * point.y }

data Span { low: Int, high: Int }

pub type Hull { spans: List<Span> where it.size == axis_count }

pub fn Hull.around(points: [Point], margin: u16 = 0) -> Hull {
  require not points.is_empty()
  claim every point in points { result.holds(point) }

  Hull { spans: List.filled_by(axis_count, i => span_of(points, axes[i], margin)) }
}

fn span_of(points: [Point], axis: Axis, margin: u16) -> Span {
  require not points.is_empty()
  claim every point in points { result.low <= along(axis, point) <= result.high }

  var low = along(axis, points[0]), high = along(axis, points[0])
  for point in points {
    (low, high) = (min(low, along(axis, point)), max(high, along(axis, point)))
  }

  padding = Int(margin) * axis.length / 10
  Span { low: low - padding, high: high + padding }
}

pub fn Hull.holds(self, point: Point) -> Bool {
  claim result
    == every i in 0..axis_count { @spans[i].low <= along(axes[i], point) <= @spans[i].high }

  for i, span in @spans {
    if not (span.low <= along(axes[i], point) <= span.high) { return false }
  }

  true
}

pub fn Hull.is_apart_from(self, other: Hull) -> Bool {
  claim result == any i in 0..axis_count {
    @spans[i].high < other.spans[i].low or other.spans[i].high < @spans[i].low
  }

  for i, span in @spans {
    if span.high < other.spans[i].low or other.spans[i].high < span.low { return true }
  }

  false
}

pub proof fn apart_hulls_share_no_point(a: Hull, b: Hull, point: Point) {
  claim not (a.is_apart_from(b) and a.holds(point) and b.holds(point))
  claim a.is_apart_from(b) == b.is_apart_from(a)
}

pub fn Hull.moved(self, by: Point) -> Hull {
  Hull {
    spans: List.filled_by(axis_count, i => {
      shift = along(axes[i], by)
      Span { low: @spans[i].low + shift, high: @spans[i].high + shift }
    }),
  }
}

pub proof fn a_hull_moves_with_its_points(hull: Hull, point: Point, by: Point, moved_point: Point) {
  require moved_point.x == point.x + by.x and moved_point.y == point.y + by.y
  claim hull.moved(by).holds(moved_point) == hull.holds(point)
}

pub fn Hull.bounds(self) -> Rect {
  Rect { left: @spans[0].low, top: @spans[1].low, right: @spans[0].high, bottom: @spans[1].high }
}

// Unlike `bounds`, this can be asked of a hull that's any distance away.
pub fn Hull.is_within(self, rect: Rect) -> Bool {
  claim if result {
    every point: Point {
      not @holds(point) or rect.contains(Rect.between(point, point))
    }
  }

  (across, down) = (@spans[0], @spans[1])
  rect.left <= across.low
    and across.high <= rect.right
    and rect.top <= down.low
    and down.high <= rect.bottom
}
