// The tail that's inked along a route: a pointer, a lightning bolt or a trail of bubbles.
import math { tau }
import ./balloon { Balloon }
import ./cast { Speaker }
import ./geometry { Point }
import ./route { find_route, half_width, misses }
import ./temper { Temper }
import ./vector { Vector, path_length, spread_along }

// `pieces` are closed polygons along `route`, placed in the panel. `is_clear` is false if it's
// hemmed in, so that it goes behind something or can't be seen.
pub data Tail { route: List<Point>, pieces: List<List<Point>>, is_clear: Bool }

pub spec fn Tail.leads(self, host: Balloon, speaker: Speaker) -> Bool {
  @route.first() == host.center and @route.last() == speaker.head()
}

pub spec fn Tail.goes_round(self, host: Balloon, stranger: Balloon) -> Bool {
  misses(@route, host.footprint().rim, stranger.footprint().rim)
}

// This much of a pointer has to show, beyond the ink of any outline.
const least_shown = 100.0
const outline_ink = 55.0

// The balloon hides none of the tail's end, which is what tells a reader who's speaking.
pub spec fn Tail.shows_past(self, balloon: Balloon) -> Bool {
  every point in end_of(@pieces) { not balloon.covers(point) }
}

pub fn Tail.end(self) -> List<Point> { end_of(@pieces) }

// Points along the last of a pointer, or round the last bubble. They allow for an outline's ink.
fn end_of(pieces: [List<Point>]) -> List<Point> {
  points = pieces[pieces.size - 1].map(point => point.vector())
  half = points.size / 2
  if pieces.size > 1 {
    center = (points[0] + points[half]) / 2.0
    return circle(center, (points[0] - center).length() + outline_ink)
  }

  from_tip = List.filled_by(half, i => (points[half - 1 - i] + points[half + i]) / 2.0)
  enough = from_tip.find_where(point => (point - from_tip[0]).length() >= least_shown + outline_ink)
    else half - 1
  (spread_along(from_tip[..enough + 1], 8) + [from_tip[enough]]).map(Point.near)
}

fn shows(pieces: [List<Point>], balloons: [Balloon]) -> Bool {
  end = end_of(pieces)
  balloons.all(balloon => end.all(point => not balloon.covers(point)))
}

// `host` is one of the `members` of a chain, and `strangers` are the balloons outside it.
pub fn tail_for(host: Balloon, speaker: Speaker, members: [Balloon], strangers: [Balloon]) -> Tail {
  claim result.leads(host, speaker)
  claim if result.is_clear {
    (every stranger in strangers { result.goes_round(host, stranger) })
      and misses(result.route, host.footprint().rim, speaker.other().face())
  }

  claim if result.is_clear {
    (every member in members { result.shows_past(member) })
      and every stranger in strangers { result.shows_past(stranger) }
  }

  obstacles = strangers.map(stranger => stranger.footprint().rim) + [speaker.other().face()]
  route = find_route(host.center, speaker.head(), host.footprint().rim, obstacles)
  pieces = ink_along(route.points, host, members)
  is_clear = route.is_clear and shows(pieces, members) and shows(pieces, strangers)
  Tail { route: route.points, pieces, is_clear }
}

// It starts where the route leaves `host`. If the chain would hide that, it starts where the route
// last leaves the chain, and reaches further until it's past any spike or billow beside it.
fn ink_along(route: [Point], host: Balloon, members: [Balloon]) -> List<List<Point>> {
  path = route.map(point => point.vector())
  head = path[path.size - 1]
  points = spread_along(path, (path_length(path) / 40.0).to_int_clamped(16, 600))
  exit = points.find_where(point => not host.covers(Point.near(point))) else points.size - 1
  usual = pieces_along(visible_part(points, exit, head), host.line.temper)
  if shows(usual, members) { return usual }

  last_covered = points[..points.size - 1].find_last_where(
    point => members.any(member => member.covers(Point.near(point)))
  ) else return usual
  for further in [0.0, 80.0, 160.0, 240.0, 320.0, 400.0] {
    spine = visible_part(points, last_covered + 1, head, further: further)
    pieces = pieces_along(spine, host.line.temper)
    if shows(pieces, members) { return pieces }
  }

  usual
}

// From just before the point `exit` to a little short of the speaker's head.
fn visible_part(points: [Vector], exit: Int, head: Vector, further: F64 = 0.0) -> List<Vector> {
  distance = (points[exit] - head).length()
  stand_off = min(800.0 + distance * 0.1, distance - 280.0) - further
  tip = points.find_last_where(point => (point - head).length() >= stand_off) else exit
  points[max(exit - 5, 0)..max(tip, exit) + 1]
}

fn pieces_along(spine: [Vector], temper: Temper) -> List<List<Point>> {
  match temper {
    :whisper => [pointer(spine, 0.7, 0.0)]
    :speech => [pointer(spine, 1.0, 0.0)]
    :shout => [pointer(spine, 1.0, 0.6)]
    :thought => bubbles(spine)
  }
}

// `girth` and `jolt` are shares of the route's half width. A jolt makes the kink of a bolt.
fn pointer(spine: [Vector], girth: F64, jolt: F64) -> List<Point> {
  points = spread_along(spine, 40) + [spine[spine.size - 1]]
  var left = List<Point>(), right = List<Point>()
  for i, point in points {
    share = F64(i) / 40.0
    side = (points[min(i + 1, 40)] - points[max(i - 1, 0)]).normal() * F64(half_width)
    kink = if share <= 0.55 { share / 0.55 } else { (share - 1.0) / 0.45 }
    middle = point + side * (kink * jolt)
    taper = girth * (1.0 - share).pow(1.15)
    left.push(Point.near(middle + side * taper))
    right.push(Point.near(middle - side * taper))
  }

  left + right.reversed()
}

fn bubbles(spine: [Vector]) -> List<List<Point>> {
  count = (path_length(spine) / 430.0).to_int_clamped(2, 30)
  centers = spread_along(spine, count)[1..] + [spine[spine.size - 1]]
  biggest = min(path_length(spine) / F64(count) * 0.33, 135.0)
  List.filled_by(count, i => circle(centers[i], biggest * (1.0 - 0.65 * F64(i) / F64(count - 1))))
}

fn circle(center: Vector, radius: F64) -> List<Point> {
  List.filled_by(24, i => Point.near(center + Vector.at_angle(tau * F64(i) / 24.0) * radius))
}
