// Finds a way for a tail from its balloon to its speaker, round whatever is in between.
import ./cast { frame, panel_width }
import ./geometry { Point }
import ./hull { Hull }
import ./vector { Vector, spread_along }

// A tail stays within this distance of its route.
pub const half_width = 150

const legs_in_a_curve = 32

// `goes_round` is false if there was no way round, and the route goes behind something.
pub data Route { points: List<Point>, goes_round: Bool }

// It starts in the middle of the balloon, whose hull is `home`.
pub fn find_route(from: Point, to: Point, home: Hull, obstacles: [Hull]) -> Route {
  claim result.points.first() == from and result.points.last() == to
  claim result.goes_round == keeps_clear(result.points, home, obstacles)
  claim if result.goes_round {
    every obstacle in obstacles { misses(result.points, home, obstacle) }
  }

  for bend in bends {
    points = curve(from, to, bend)
    if keeps_clear(points, home, obstacles) { return Route { points, goes_round: true } }
  }

  points = winding_way(from, to, home, obstacles) else curve(from, to, bends[0])
  Route { points, goes_round: keeps_clear(points, home, obstacles) }
}

// Once it has left home, no leg of the route comes within a tail's width of the obstacle.
pub spec fn misses(points: [Point], home: Hull, obstacle: Hull) -> Bool {
  every i in 1..points.size {
    home.holds(points[i])
      or obstacle.is_apart_from(Hull.around([points[i - 1], points[i]], margin: half_width))
  }
}

fn keeps_clear(points: [Point], home: Hull, obstacles: [Hull]) -> Bool {
  claim if result {
    every obstacle in obstacles { misses(points, home, obstacle) }
  }

  for i in 1..points.size {
    if not is_open(points[i - 1], points[i], home, obstacles) { return false }
  }

  true
}

fn is_open(from: Point, to: Point, home: Hull, obstacles: [Hull]) -> Bool {
  if home.holds(to) { return true }
  leg = Hull.around([from, to], margin: half_width)
  frame.contains(leg.bounds()) and obstacles.all(obstacle => obstacle.is_apart_from(leg))
}

// How far a curve is pulled to one side near its start, and near its end, in dots.
data Bend { early: F64, late: F64 }

// The gentlest come first, and one bow is gentler than an S.
const bends = all_bends()
  .sorted_by(bend => bend.early.abs() + bend.late.abs() + (bend.early - bend.late).abs() * 0.4)

fn all_bends() -> List<Bend> {
  pulls = [0.0, 400.0, 900.0, 1500.0, 2200.0, 3000.0, 4000.0, 5200.0, 6800.0, 9000.0]
  both_ways = pulls + pulls[1..].map(pull => -pull)
  both_ways.flat_map(early => both_ways.map(late => Bend { early, late }))
}

// A cubic Bézier curve. Even with no bend it sags a little toward the lane, as a letterer's tail
// does.
fn curve(from: Point, to: Point, bend: Bend) -> List<Point> {
  claim result.first() == from and result.last() == to

  (start, end) = (from.vector(), to.vector())
  chord = end - start
  sag = Vector {
    x: -chord.x * 0.12 + (F64(panel_width) / 2.0 - end.x) * 0.1,
    y: chord.x.abs() * 0.07,
  }

  first = start + chord * 0.25 + sag + chord.normal() * bend.early
  second = start + chord * 0.7 + sag + chord.normal() * bend.late
  between = List.filled_by(legs_in_a_curve - 1, i => {
    t = F64(i + 1) / F64(legs_in_a_curve)
    u = 1.0 - t
    Point.near(
      start * (u * u * u)
        + first * (3.0 * u * u * t)
        + second * (3.0 * u * t * t)
        + end * (t * t * t)
    )
  })

  [from] + between + [to]
}

// Where no single curve will do, this finds a way on a grid, and then eases its corners.
fn winding_way(from: Point, to: Point, home: Hull, obstacles: [Hull]) -> List<Point>? {
  claim if result is some(points) { points.first() == from and points.last() == to }

  outside = try way_on_grid(to, home, obstacles)
  inside = spread_along([from.vector(), outside[0].vector()], 8).map(Point.near)
  var points = inside + outside
  for _ in 0..easing_rounds {
    for i in 1..points.size - 1 {
      (before, after) = (points[i - 1], points[i + 1])
      eased = Point.near((before.vector() + after.vector()) / 2.0)
      if is_open(before, eased, home, obstacles) and is_open(eased, after, home, obstacles) {
        points[i] = eased
      }
    }
  }

  [from] + points[1..points.size - 1] + [to]
}

const easing_rounds = 20

const grid_steps = [(1, 0), (-1, 0), (0, 1), (0, -1), (1, 1), (1, -1), (-1, 1), (-1, -1)].map(
  ((x, y)) => Point { x: x * 200, y: y * 200 }
)

// The fewest steps from somewhere in `home` to `to`. The search spreads back from there.
fn way_on_grid(to: Point, home: Hull, obstacles: [Hull]) -> List<Point>? {
  var onward = Map<Point, Point>(), edge = Deque<Point>()
  edge.push_back(to)
  while edge.pop_front() is some(at) {
    if home.holds(at) {
      var way: List<Point> = [at]
      while onward.get(way[way.size - 1]) is some(next) { way.push(next) }
      return way
    }

    for step in grid_steps {
      before = at.plus(step)
      if before != to and not onward.has(before) and is_open(before, at, home, obstacles) {
        onward[before] = at
        edge.push_back(before)
      }
    }
  }

  none
}
