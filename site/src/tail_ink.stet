// What's inked along a tail's route: a pointer, a lightning bolt or a trail of bubbles.
import math { pi, tau }
import ./geometry { Point }
import ./route { half_width }
import ./temper { Temper }
import ./vector { Vector, path_length, spread_along }

// Both kinds run from the balloon toward the speaker, and are placed in the panel.
pub type Ink = pointer(List<Rib>) | bubbles(List<Bubble>)

// The two edges of a pointer, at one place along it.
pub data Rib { left: Point, right: Point }

pub data Bubble { center: Vector, radius: F64 }

pub fn Ink.along(spine: [Vector], temper: Temper) -> Ink {
  match temper {
    :whisper => :pointer(ribs_along(spine, girth: 0.7))
    :speech => :pointer(ribs_along(spine))
    :shout => :pointer(ribs_along(spine, jolt: 0.6))
    :thought => :bubbles(bubbles_along(spine))
  }
}

// The closed shapes to draw. A pointer's goes out along one edge, and back along the other.
pub fn Ink.polygons(self) -> List<List<Point>> {
  match self {
    :pointer(ribs) => [ribs.map(rib => rib.left) + ribs.map(rib => rib.right).reversed()]
    :bubbles(bubbles) => bubbles.map(bubble => bubble.polygon())
  }
}

// This much of a pointer has to show, beyond the ink of any outline.
const least_shown = 100.0
const outline_ink = 55.0

// That much is tested in this many steps, of about 2 pixels each.
const end_steps = 8

// Points along the last of a pointer, or round the last bubble. They allow for an outline's ink.
pub fn Ink.end(self) -> List<Point> {
  match self {
    :pointer(ribs) => {
      from_tip = ribs.map(rib => rib.middle()).reversed()
      enough = from_tip.find_where(
        point => (point - from_tip[0]).length() >= least_shown + outline_ink
      ) else from_tip.size - 1
      (spread_along(from_tip[..enough + 1], end_steps) + [from_tip[enough]]).map(Point.near)
    }
    :bubbles(bubbles) => {
      last = bubbles[bubbles.size - 1].as_inked()
      Bubble { ..last, radius: last.radius + outline_ink }.polygon()
    }
  }
}

fn Rib.middle(self) -> Vector { (@left.vector() + @right.vector()) / 2.0 }

// A pointer is drawn in this many steps, which is enough for its curves to look smooth.
const pointer_steps = 40

// A bolt's kink is a little past its middle. These are the shares of its length on either side.
const before_kink = 0.55
const after_kink = 0.45

// Above 1, a pointer's edges curve inward a little on their way to its tip.
const taper_power = 1.15

// `girth` and `jolt` are shares of the route's half width. A jolt makes the kink of a bolt.
fn ribs_along(spine: [Vector], girth: F64 = 1.0, jolt: F64 = 0.0) -> List<Rib> {
  points = spread_along(spine, pointer_steps) + [spine[spine.size - 1]]
  List.filled_by(points.size, i => {
    share = F64(i) / F64(pointer_steps)
    side = (points[min(i + 1, pointer_steps)] - points[max(i - 1, 0)]).normal() * F64(half_width)
    kink = if share <= before_kink { share / before_kink } else { (share - 1.0) / after_kink }
    middle = points[i] + side * (kink * jolt)
    taper = girth * (1.0 - share).pow(taper_power)
    Rib { left: Point.near(middle + side * taper), right: Point.near(middle - side * taper) }
  })
}

// Bubbles are about this far apart. It takes two to make a trail.
const bubble_spacing = 430.0
const fewest_bubbles = 2
const most_bubbles = 30

// The first bubble's radius is this share of their spacing, so that it doesn't touch the next. It's
// never so large as to leave the route.
const first_bubble_share = 0.33
const largest_bubble_radius = 135.0

// They shrink toward the speaker, and the last has lost this share of the first's radius.
const bubble_shrinkage = 0.65

fn bubbles_along(spine: [Vector]) -> List<Bubble> {
  count = (path_length(spine) / bubble_spacing).to_int_clamped(fewest_bubbles, most_bubbles)
  centers = spread_along(spine, count)[1..] + [spine[spine.size - 1]]
  first = min(path_length(spine) / F64(count) * first_bubble_share, largest_bubble_radius)
  List.filled_by(count, i => Bubble {
    center: centers[i],
    radius: first * (1.0 - bubble_shrinkage * F64(i) / F64(count - 1)),
  })
}

const bubble_corners = 24

fn Bubble.polygon(self) -> List<Point> {
  List.filled_by(bubble_corners, i => @point_at(tau * F64(i) / F64(bubble_corners)))
}

fn Bubble.point_at(self, angle: F64) -> Point {
  Point.near(@center + Vector.at_angle(angle) * @radius)
}

// It's inked in whole dots, which shifts it a little.
fn Bubble.as_inked(self) -> Bubble {
  (right, left) = (@point_at(0.0).vector(), @point_at(pi).vector())
  center = (right + left) / 2.0
  Bubble { center, radius: (right - center).length() }
}
