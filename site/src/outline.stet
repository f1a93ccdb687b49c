// What's inked round a balloon: smooth, billowing or spiked, to suit its temper.
import math { pi }
import ./geometry { Point }
import ./shape { Radii, Shape }
import ./temper { Temper }
import ./vector { Vector, path_length, spread_along }

// A closed polygon about the origin, which is the balloon's middle.
pub fn outline_of(shape: Shape, radii: Radii, temper: Temper) -> List<Point> {
  body = shape.body(radii)
  points = match temper {
    :whisper | :speech => body
    :thought => along_rim(body, 620.0, billow)
    :shout => along_rim(body, 450.0, spike)
  }

  points.map(Point.near)
}

// Divides the rim into arcs of about `length`, and has `decorate` redraw each one.
fn along_rim(
  body: [Vector],
  length: F64,
  decorate: fn(Vector, Vector, F64) -> List<Vector>,
) -> List<Vector> {
  rim = body + [body[0]]
  count = (path_length(rim) / length).to_int_clamped(8, 60)
  marks = spread_along(rim, count * 8)

  // Each arc starts a little late, by its own amount, so that no two are alike.
  knots = List.filled_by(count, i => marks[i * 8 + (unevenness(i) * 4.0).to_int_clamped(0, 3)])
  var points = List<Vector>()
  for i, knot in knots {
    points.append(decorate(knot, knots[(i + 1) % count], unevenness(i * 3 + 1)))
  }

  points
}

// From 0 to 1. It looks random, but a balloon is drawn the same every time.
pub fn unevenness(index: Int) -> F64 { (F64(index) * 0.618034).floor_mod(1.0) }

fn billow(from: Vector, to: Vector, boldness: F64) -> List<Vector> {
  chord = to - from
  height = min(chord.length() * (0.26 + 0.08 * boldness), 300.0)
  List.filled_by(10, i => {
    angle = pi * F64(i) / 10.0
    along = (F64(i) / 10.0 + (1.0 - angle.cos()) / 2.0) / 2.0
    from + chord * along + chord.normal() * (height * angle.sin().pow(0.8))
  })
}

fn spike(from: Vector, to: Vector, boldness: F64) -> List<Vector> {
  middle = (from + to) / 2.0

  // A spike leans away from the middle of the balloon, as if it had been blown there.
  outward = ((to - from).normal() * 2.0 + middle.unit()).unit()
  tip = middle + outward * (220.0 + 160.0 * boldness)
  hollowed(from, tip, middle) + hollowed(tip, to, middle)
}

// A side of a spike, bowed toward the middle of its base. It leaves out the last point.
fn hollowed(from: Vector, to: Vector, base: Vector) -> List<Vector> {
  List.filled_by(4, i => {
    share = F64(i) / 4.0
    straight = from + (to - from) * share
    straight + (base - straight) * (0.7 * share * (1.0 - share))
  })
}
