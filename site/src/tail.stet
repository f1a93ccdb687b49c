// A chain's tail: its route to the speaker, and which part of that route is inked.
import ./balloon { Balloon }
import ./cast { Speaker }
import ./geometry { Point }
import ./route { find_route, misses }
import ./tail_ink { Ink }
import ./vector { Vector, path_length, spread_along }

// It's hemmed in if its route doesn't go round everything, or if its end can't be seen.
pub data Tail { route: List<Point>, ink: Ink, is_hemmed_in: Bool }

pub spec fn Tail.leads(self, host: Balloon, speaker: Speaker) -> Bool {
  @route.first() == host.center and @route.last() == speaker.head()
}

pub spec fn Tail.goes_round(self, host: Balloon, stranger: Balloon) -> Bool {
  misses(@route, host.footprint().rim, stranger.footprint().rim)
}

// The balloon hides none of the tail's end, which is what tells a reader who's speaking.
pub spec fn Tail.shows_past(self, balloon: Balloon) -> Bool {
  every point in @ink.end() { not balloon.covers(point) }
}

fn shows(ink: Ink, balloons: [Balloon]) -> Bool {
  end = ink.end()
  balloons.all(balloon => end.all(point => not balloon.covers(point)))
}

// `host` is one of the `members` of a chain, and `strangers` are the balloons outside it.
pub fn tail_for(host: Balloon, speaker: Speaker, members: [Balloon], strangers: [Balloon]) -> Tail {
  claim result.leads(host, speaker)
  claim if not result.is_hemmed_in {
    (every stranger in strangers { result.goes_round(host, stranger) })
      and misses(result.route, host.footprint().rim, speaker.other().face())
  }

  claim if not result.is_hemmed_in {
    (every member in members { result.shows_past(member) })
      and every stranger in strangers { result.shows_past(stranger) }
  }

  obstacles = strangers.map(stranger => stranger.footprint().rim) + [speaker.other().face()]
  route = find_route(host.center, speaker.head(), host.footprint().rim, obstacles)
  ink = ink_along(route.points, host, members)
  is_hemmed_in = not (route.goes_round and shows(ink, members) and shows(ink, strangers))
  Tail { route: route.points, ink, is_hemmed_in }
}

// A route is walked in steps of about this many dots, to find where it leaves a balloon. A very
// short one still gets enough steps to curve, and a very long one doesn't take too long.
const step_length = 40.0
const fewest_steps = 16
const most_steps = 600

// How much nearer to the speaker a hidden tail may reach. The least that shows it is taken, and the
// last is enough to pass a shout's spike or a thought's billow.
const extra_reaches = [0.0, 80.0, 160.0, 240.0, 320.0, 400.0]

// It starts where the route leaves `host`. If the chain would hide that, it starts where the route
// last leaves the chain, and reaches further until it's past any spike or billow beside it.
fn ink_along(route: [Point], host: Balloon, members: [Balloon]) -> Ink {
  path = route.map(point => point.vector())
  head = path[path.size - 1]
  steps = (path_length(path) / step_length).to_int_clamped(fewest_steps, most_steps)
  points = spread_along(path, steps)
  exit = points.find_where(point => not host.covers(Point.near(point))) else points.size - 1
  usual = Ink.along(visible_part(points, exit, head), host.line.temper)
  if shows(usual, members) { return usual }

  last_covered = points[..points.size - 1].find_last_where(
    point => members.any(member => member.covers(Point.near(point)))
  ) else return usual
  for further in extra_reaches {
    spine = visible_part(points, last_covered + 1, head, further: further)
    ink = Ink.along(spine, host.line.temper)
    if shows(ink, members) { return ink }
  }

  usual
}

// A tail starts this many steps inside its balloon, so that the two are inked as one shape.
const steps_inside = 5

// It stops this far from the middle of the speaker's head, which keeps it off the face. A longer
// one points well enough from further off, so it leaves a share of its length too.
const head_room = 800.0
const share_left_short = 0.1

// Beside the face there's no room for that, so it comes nearer in order to be this long.
const shortest_tail = 280.0

// From just before the point `exit` to a little short of the speaker's head.
fn visible_part(points: [Vector], exit: Int, head: Vector, further: F64 = 0.0) -> List<Vector> {
  distance = (points[exit] - head).length()
  stand_off = min(head_room + distance * share_left_short, distance - shortest_tail) - further
  tip = points.find_last_where(point => (point - head).length() >= stand_off) else exit
  points[max(exit - steps_inside, 0)..max(tip, exit) + 1]
}
