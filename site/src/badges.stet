// The numbers that show the reading order, and where each one is pinned.
import ./balloon { Balloon }
import ./cast { frame }
import ./geometry { Point }
import ./hull { Hull }
import ./vector { Vector }

pub const badge_radius = 185.0

// On a phone a badge is drawn larger. This includes its white rim.
const largest_badge_radius = 285.0

// It's on the first of the balloon's shoulders where it's in the frame and clear of all words. If
// it can be, it's also clear of `tail_ends`.
pub fn badge_place(balloon: Balloon, balloons: [Balloon], tail_ends: [Point]) -> Vector {
  shoulders = [(-1, -1), (1, -1), (-1, 1), (1, 1)].map(((x, y)) => shoulder(balloon, x, y))
  shoulders.first_where(place => is_free(place, balloons) and not covers_any(place, tail_ends))
    else shoulders.first_where(place => is_free(place, balloons))
    else shoulders[0]
}

fn covers_any(place: Vector, points: [Point]) -> Bool {
  points.any(point => (point.vector() - place).length() <= largest_badge_radius)
}

fn shoulder(balloon: Balloon, right: Int, down: Int) -> Vector {
  radii = balloon.lettering.radii
  outermost = balloon.lettering.outline.max_by(
    point => right * point.x * radii.down + down * point.y * radii.across
  )
  corner = outermost?.vector() else Vector {}
  balloon.center.vector() + corner + corner.unit() * 60.0
}

fn is_free(place: Vector, balloons: [Balloon]) -> Bool {
  area = Hull.around([Point.near(place)], margin: 90)
  frame.contains(area.bounds())
    and balloons.all(balloon => area.is_apart_from(balloon.footprint().core))
}

pub view Badge(number: Int, is_too_soon: Bool, ...g) {
  <g class="badge-pin" class.too-soon={is_too_soon} ...>
    <circle r={badge_radius}/>
    <text
      y="85"
      textLength={if number > 99 { some(300) } else { none }}
      lengthAdjust="spacingAndGlyphs"
    >
      "{number}"
    </text>
  </g>
}
