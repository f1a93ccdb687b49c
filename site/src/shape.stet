// The form of a hand-drawn loop, with its wobbles ironed out and its lean and bulges kept.
import math { tau }
import ./vector { Oval, Vector, spread_along }

// A balloon's body is measured from its middle, in dots. The largest fills the sky, and with a
// shout's spikes it only just clears the neighbors' heads.
pub const largest_across = 5300
pub const largest_down = 1850
const smallest_across = 400
const smallest_down = 300

pub data Radii {
  across: Int where smallest_across <= it <= largest_across,
  down: Int where smallest_down <= it <= largest_down,
}

pub const largest = Radii { across: largest_across, down: largest_down }

pub fn Radii.near(radii: Vector) -> Radii {
  Radii {
    across: radii.x.round().to_int_clamped(smallest_across, largest_across),
    down: radii.y.round().to_int_clamped(smallest_down, largest_down),
  }
}

// A wave that runs round an oval's rim. Its two parts are in thousandths of the radius.
const deepest_ripple = 170
type Depth = Int where -deepest_ripple <= it <= deepest_ripple
pub data Ripple { cosine: Depth = 0, sine: Depth = 0 }

// The first ripple has one crest, the second has two, and so on. With none, it's a plain oval.
const most_ripples = 4
pub data Shape { ripples: List<Ripple> where it.size <= most_ripples = [] }

pub fn Shape.of_loop(path: [Vector]) -> Shape {
  rim = rim_by_angle(path)
  Shape { ripples: List.filled_by(most_ripples, i => ripple_in(rim, i + 1)) }
}

// How far the loop bulges out of its oval, in each of 24 directions.
fn rim_by_angle(path: [Vector]) -> List<F64> {
  oval = Oval.around(path)
  points = spread_along(path, 240).map(point => oval.relative(point))
  List.filled_by(24, i => {
    direction = Vector.at_angle(tau * F64(i) / 24.0)
    nearby = points.filter(point => point.turn_to(direction).abs() <= tau / 40.0)
    if nearby.is_empty() {
      0.0
    } else {
      nearby.sum(point => point.length() - 1.0) / F64(nearby.size)
    }
  })
}

fn ripple_in(rim: [F64], crests: Int) -> Ripple {
  var wave = Vector {}
  for i, bulge in rim {
    wave += Vector.at_angle(tau * F64(crests * i) / F64(rim.size))
      * (bulge * 2000.0 / F64(rim.size))
  }

  // The lean of a loop is kept whole, and its finer waves are calmed.
  if crests > 2 { wave = wave * (1.4 / F64(crests - 1)) }
  Ripple {
    cosine: wave.x.round().to_int_clamped(-deepest_ripple, deepest_ripple),
    sine: wave.y.round().to_int_clamped(-deepest_ripple, deepest_ripple),
  }
}

fn Shape.radius_at(self, angle: F64) -> F64 {
  // Letterers square their ovals a little, since rows of words then fill them better.
  var radius = 1.0 - 0.025 * (4.0 * angle).cos()
  for i, ripple in @ripples {
    wave = Vector { x: F64(ripple.cosine), y: F64(ripple.sine) } / 1000.0
    radius += wave.dot(Vector.at_angle(angle * F64(i + 1)))
  }

  max(radius, 0.6)
}

// A smooth clockwise loop about the origin, which reaches as far as `radii` and no further.
pub fn Shape.body(self, radii: Radii) -> List<Vector> {
  points = List.filled_by(96, i => {
    angle = tau * F64(i) / 96.0
    Vector.at_angle(angle) * @radius_at(angle)
  })

  var reach = Vector {}
  for point in points {
    reach = Vector { x: max(reach.x, point.x.abs()), y: max(reach.y, point.y.abs()) }
  }

  (across, down) = (F64(radii.across) / reach.x, F64(radii.down) / reach.y)
  points.map(point => Vector { x: point.x * across, y: point.y * down })
}
