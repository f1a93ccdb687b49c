// Reads what the pen did: a tap, a flick, or a loop that may end in a flick.
// Lengths are in dots, of which there are ten to a pixel of the panel.
import math { tau }
import ./geometry { dots_per_pixel }
import ./temper { Handling }
import ./vector { Oval, Vector, path_length }

pub const longest_tap = 120.0
const shortest_flick = 250.0
const smallest_loop_radius = 130.0

// A rough loop needn't close. This share of its rim may be left open.
const widest_gap = 0.28

// A pen that rests is thinking, and isn't drawing slowly, so a longer gap counts as this long.
const longest_gap_ms = 150.0

// A pen hasn't set off while it's within this many pixels of where it came down. They're the
// panel's, or the screen's if those are larger.
const resting_pixels = 2.0

// A pen that's already on its way is out of that range sooner than this.
const shortest_rest_ms = 50.0

// `pixel` is the size of one of the screen's, to which `at` may have been rounded.
pub data Sample { at: Vector, time_ms: F64, pixel: F64 = 1.0 }
pub data Flick { from: Vector, to: Vector }
pub data Loop { path: List<Vector>, handling: Handling, flick: Flick? }
pub type Gesture = tap(Vector) | flick(Flick) | ring(Loop) | scribble

// `slip` is how far this pointer may move by accident, which on a small screen is a long way.
pub fn interpret(samples: [Sample], slip: F64 = 0.0) -> Gesture {
  require not samples.is_empty()

  stroke = without_rest(samples)
  path = stroke.map(sample => sample.at)
  (start, end) = (path[0], path[path.size - 1])
  if path.all(point => (point - start).length() <= max(longest_tap, slip)) { return :tap(start) }
  if find_loop(stroke) is some(found) { return :ring(found) }

  reach = (end - start).length()
  if reach < shortest_flick or reach < path_length(path) * 0.5 { return :scribble }
  :flick(Flick { from: start, to: end })
}

// How a stroke that's still being drawn would be read, once there's enough of it to tell.
pub fn handling_so_far(samples: [Sample]) -> Handling? {
  stroke = without_rest(samples)
  if stroke.size < 3 { return none }
  if find_loop(stroke) is some(found) { return found.handling }

  path = stroke.map(sample => sample.at)
  if is_loop(path, 0.45) { measure(stroke) } else { none }
}

// A rest before the stroke isn't part of it. Its time would slow a loop, and its tremor would skew
// it.
fn without_rest(samples: [Sample]) -> List<Sample> {
  down = samples.first() else return []
  reach = resting_pixels * max(F64(dots_per_pixel), down.pixel)
  away = samples.find_where(sample => (sample.at - down.at).length() > reach) else return [down]

  // A pen that's quite still isn't reported, so its first move counts as no slower than its second.
  moving = samples[away..]
  step_ms = (moving.get(1)?.time_ms else moving[0].time_ms) - moving[0].time_ms
  set_off_ms = max(samples[away - 1].time_ms, moving[0].time_ms - step_ms)
  if set_off_ms - down.time_ms < shortest_rest_ms { return samples }
  [Sample { ..down, time_ms: set_off_ms }] + moving
}

fn find_loop(stroke: [Sample]) -> Loop? {
  whole = stroke.map(sample => sample.at)
  closing = closing_index(whole)
  path = whole[..closing + 1]
  if not is_loop(path, widest_gap) { return none }

  handling = measure(stroke[..closing + 1])
  Loop { path, handling, flick: trailing_flick(whole[closing..], Oval.around(path)) }
}

// A loop closes where it comes nearest to its start, after it has been well away from there.
fn closing_index(path: [Vector]) -> Int {
  distances = path.map(point => (point - path[0]).length())
  var closing = path.size - 1, furthest = 0.0, best_share = 0.9
  for i, distance in distances {
    furthest = max(furthest, distance)
    is_still_closing = distances.get(i + 1) is some(next) and next < distance
    if is_still_closing or distance >= furthest * best_share { continue }

    // A zigzag comes back toward its start at every spike, long before it has gone round.
    if is_loop(path[..i + 1], widest_gap) { (closing, best_share) = (i, distance / furthest) }
  }

  closing
}

fn is_loop(path: [Vector], gap: F64) -> Bool {
  if path.size < 4 { return false }

  oval = Oval.around(path)
  min(oval.radii.x, oval.radii.y) >= smallest_loop_radius
    and (path[path.size - 1] - path[0]).length() <= oval.perimeter() * gap
    and laps_round(path, oval) >= 0.6
}

fn laps_round(path: [Vector], oval: Oval) -> F64 {
  var angle = 0.0
  for i in 1..path.size {
    angle += oval.relative(path[i - 1]).turn_to(oval.relative(path[i]))
  }

  angle.abs() / tau
}

// The pen may run on round the loop before it leaves, so the flick starts where it last was on it.
fn trailing_flick(rest: [Vector], oval: Oval) -> Flick? {
  to = try rest.last()
  from = rest.last_where(point => oval.relative(point).length() <= 1.1) else rest[0]
  has_left = oval.relative(to).length() > 1.35 and (to - from).length() >= shortest_flick
  if has_left { Flick { from, to } } else { none }
}

fn measure(stroke: [Sample]) -> Handling {
  path = stroke.map(sample => sample.at)
  oval = Oval.around(path)

  // The steps between one pixel and the next aren't corners either.
  tremor = max(max(oval.perimeter() / 200.0, 25.0), stroke[0].pixel)
  corners = without_tremor(path, tremor)
  laps = max(laps_round(path, oval), 0.5)
  Handling {
    speed: path_length(corners) / oval.perimeter() / drawing_seconds(stroke),
    jaggedness: max(total_turning(corners) / tau / laps - 1.0, 0.0),
  }
}

fn drawing_seconds(stroke: [Sample]) -> F64 {
  var total_ms = 0.0
  for i in 1..stroke.size {
    total_ms += (stroke[i].time_ms - stroke[i - 1].time_ms).clamp(0.0, longest_gap_ms)
  }

  max(total_ms, 1.0) / 1000.0
}

fn total_turning(path: [Vector]) -> F64 {
  var angle = 0.0
  for i in 2..path.size {
    angle += (path[i - 1] - path[i - 2]).turn_to(path[i] - path[i - 1]).abs()
  }

  angle
}

// Keeps only the points that stand out by more than `tolerance`, by Douglas and Peucker's method.
fn without_tremor(path: [Vector], tolerance: F64) -> List<Vector> {
  (from, to) = (path[0], path[path.size - 1])
  var furthest = 0, greatest = tolerance
  for i in 1..path.size - 1 {
    distance = path[i].distance_to_segment(from, to)
    if distance > greatest { (furthest, greatest) = (i, distance) }
  }

  if furthest == 0 { return [from, to] }
  without_tremor(path[..furthest + 1], tolerance) + without_tremor(path[furthest..], tolerance)[1..]
}
