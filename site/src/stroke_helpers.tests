// Helpers for the tests that need strokes as a hand might draw them.
import math { pi, tau }
import ./stroke { Sample }
import ./vector { Vector }

pub type Edge = smooth | shaky | bumpy | spiky

pub data Hand {
  x: F64 = 6000.0,
  y: F64 = 2000.0,
  across: F64 = 1500.0,
  down: F64 = 900.0,
  edge: Edge = :smooth,
  seconds: F64 = 1.0,
  laps: F64 = 1.0,
  start: F64 = 0.0,
  samples: Int = 120,
  // The pointer is reported to the nearest pixel of the screen, which is this many dots.
  pixel: F64 = 1.0,
}

pub fn Hand.stroke(self) -> List<Sample> {
  List.filled_by(@samples + 1, i => {
    share = F64(i) / F64(@samples)
    lap = share * @laps
    radius = match @edge {
      :smooth | :shaky => 1.0
      :bumpy => 0.85 + 0.25 * (lap * 8.0 * pi).sin().abs()
      :spiky => 0.8 + 0.8 * ((lap * 10.0).floor_mod(1.0) - 0.5).abs()
    }

    tremor = if @edge == :shaky { Vector.at_angle(F64(i * i)) * 14.0 } else { Vector {} }
    direction = Vector.at_angle((@start + lap) * tau) * radius
    at = Vector { x: @x + direction.x * @across, y: @y + direction.y * @down } + tremor
    rounded = Vector { x: (at.x / @pixel).round(), y: (at.y / @pixel).round() } * @pixel
    Sample { at: rounded, time_ms: share * @seconds * 1000.0, pixel: @pixel }
  })
}

pub fn Hand.path(self) -> List<Vector> { @stroke().map(sample => sample.at) }

// Carries a stroke on in a quick straight line.
pub fn flicked(stroke: [Sample], to: Vector) -> List<Sample> {
  last = stroke[stroke.size - 1]
  stroke + List.filled_by(6, i => Sample {
    at: last.at + (to - last.at) * (F64(i + 1) / 6.0),
    time_ms: last.time_ms + F64(i + 1) * 16.0,
  })
}

// Puts the pen down this long before a stroke. It's reported at each tremor, and not if it has
// none.
pub fn rested(
  stroke: [Sample],
  seconds: F64,
  tremor: F64 = 4.0,
  per_second: F64 = 60.0,
) -> List<Sample> {
  count = if tremor == 0.0 { 1 } else { (seconds * per_second).to_int_clamped(1, 10_000) }
  rest = List.filled_by(count, i => Sample {
    ..stroke[0],
    at: stroke[0].at + Vector.at_angle(F64(i * i)) * min(F64(i) * tremor, tremor),
    time_ms: stroke[0].time_ms + F64(i) * 1000.0 / per_second,
  })

  rest + stroke.map(sample => Sample { ..sample, time_ms: sample.time_ms + seconds * 1000.0 })
}
