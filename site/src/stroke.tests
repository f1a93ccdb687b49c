import ./stroke_helpers { Edge, Hand, flicked, rested }
import ./temper { Temper }

fn loop_in(stroke: [Sample]) -> Loop {
  :ring(found) = interpret(stroke) else panic("not read as a loop")
  found
}

fn temper_in(hand: Hand) -> Temper { loop_in(hand.stroke()).handling.temper() }

fn stroke_through(points: [(F64, F64)]) -> List<Sample> {
  points.map(((x, y)) => Sample { at: Vector { x, y }, time_ms: 0.0 })
}

type Radius = Int where 600 <= it <= 1500
type Percent = Int where 0 <= it < 100

test "speed and jaggedness choose the temper, at any size, from any start and either way round" (
  across: Radius,
  down: Radius,
  start: Percent,
  is_clockwise: Bool,
) {
  laps = if is_clockwise { 1.0 } else { -1.0 }
  hand = Hand { across: F64(across), down: F64(down), start: F64(start) / 100.0, laps }
  expect temper_in(Hand { ..hand, seconds: 3.0 }) == :whisper
  expect temper_in(Hand { ..hand, seconds: 1.0 }) == :speech
  expect temper_in(Hand { ..hand, seconds: 4.0, edge: :bumpy }) == :thought
  expect temper_in(Hand { ..hand, seconds: 2.0, edge: :spiky }) == :shout
  expect loop_in(Hand { ..hand, edge: :spiky }.stroke()).flick is none
}

// From a wall screen to the narrowest phone.
type Pixel = Int where 3 <= it <= 40
type Rate = Int where 30 <= it <= 120

test "a hand is read alike on any screen, however often the pointer is reported" (
  across: Radius,
  down: Radius,
  pixel: Pixel,
  per_second: Rate,
) {
  for (edge, seconds, temper) in [
    (Edge.smooth, 3, Temper.whisper),
    (Edge.smooth, 1, Temper.speech),
    (Edge.bumpy, 4, Temper.thought),
    (Edge.spiky, 2, Temper.shout),
  ] {
    hand = Hand { across: F64(across), down: F64(down), edge, seconds: F64(seconds) }
    expect temper_in(Hand { ..hand, pixel: F64(pixel), samples: per_second * seconds }) == temper
  }
}

test "a circle drawn in two seconds goes at half a lap a second, and isn't jagged" {
  handling = loop_in(Hand { across: 1000.0, down: 1000.0, seconds: 2.0 }.stroke()).handling
  expect handling.speed.is_near(0.5, 0.02) and handling.jaggedness < 0.05
}

test "a trembling hand isn't jagged, and nor is going round again" {
  expect temper_in(Hand { edge: :shaky, seconds: 3.0, samples: 300 }) == :whisper
  expect temper_in(Hand { laps: 3.0, seconds: 3.0 }) == :speech
}

test "resting the pen before the loop doesn't slow it" {
  var stroke = Hand {}.stroke()
  stroke[0].time_ms = -5000.0
  expect loop_in(stroke).handling.temper() == :speech
}

test "a rest with a tremor before a loop doesn't change its temper" {
  (rest, edge, seconds, temper) = each(
    (1.0, Edge.smooth, 1.0, Temper.speech),
    (5.0, Edge.smooth, 1.0, Temper.speech),
    (2.0, Edge.spiky, 1.0, Temper.shout),
    (2.0, Edge.smooth, 3.0, Temper.whisper),
  )
  stroke = Hand { across: 1700.0, down: 800.0, edge, seconds }.stroke()
  expect loop_in(stroke).handling.temper() == temper
  expect loop_in(rested(stroke, rest)).handling.temper() == temper
}

type Tenths = Int where 1 <= it <= 100
type Tremor = Int where 0 <= it <= 19

test "after any rest within 2 pixels, a loop has the speed, form and tail that it has with none" (
  across: Radius,
  down: Radius,
  edge: Edge,
  rest: Tenths,
  tremor: Tremor,
  per_second: Rate,
) {
  hand = Hand { across: F64(across), down: F64(down), edge, seconds: each(0.7, 1.8, 4.0) }
  stroke = flicked(hand.stroke(), Vector { x: 9500.0, y: 4500.0 })
  late = rested(stroke, F64(rest) / 10.0, tremor: F64(tremor), per_second: F64(per_second))
  (plain, found) = (loop_in(stroke), loop_in(late))
  expect found.handling.speed.is_near(plain.handling.speed, plain.handling.speed / 100.0)
  expect found.handling.jaggedness.is_near(plain.handling.jaggedness, 0.01)
  expect (Oval.around(found.path).center - Oval.around(plain.path).center).length() < 5.0
  expect (Oval.around(found.path).radii - Oval.around(plain.path).radii).length() < 5.0
  expect found.flick == plain.flick and handling_so_far(late) == found.handling
}

test "after any rest within 2 pixels, a flick is still a flick and a tap a tap" (
  rest: Tenths,
  tremor: Tremor,
) {
  down = stroke_through([(0.0, 0.0)])
  for stroke in [down, flicked(down, Vector { x: 300.0, y: 200.0 })] {
    expect interpret(rested(stroke, F64(rest) / 10.0, tremor: F64(tremor))) == interpret(stroke)
  }
}

test "a loop with no rest is read from all of its stroke" (
  across: Radius,
  down: Radius,
  tenths: Tenths,
  per_second: Rate,
) {
  hand = Hand { across: F64(across), down: F64(down), seconds: 0.5 + F64(tenths) / 20.0 }
  stroke =
    Hand { ..hand, samples: (hand.seconds * F64(per_second)).to_int_clamped(1, 999) }.stroke()
  expect loop_in(stroke) == find_loop(stroke)
}

test "a pause once a loop has begun slows it" {
  stroke = Hand {}.stroke()
  paused = stroke[..3] + rested(stroke[3..], 1.5)
  expect loop_in(paused).handling.temper() == :whisper
}

test "a loop may be left open or overshoot, and neither is a tail" {
  laps = each(0.8, 1.3, 2.2)
  expect loop_in(Hand { laps }.stroke()).flick is none
}

test "a loop that runs off in a flick has a tail" {
  laps = each(0.9, 1.0, 1.25)
  to = Vector { x: 9500.0, y: 4500.0 }
  found = loop_in(flicked(Hand { laps, seconds: 3.0 }.stroke(), to))
  expect found.flick?.to == to and found.handling.temper() == :whisper
  expect Oval.around(found.path).center.x.is_near(6000.0, 200.0)
}

test "taps, flicks and scribbles aren't loops" {
  expect interpret(stroke_through([(5.0, 5.0)])) is :tap(_)
  expect interpret(stroke_through([(0.0, 0.0), (40.0, 30.0)])) is :tap(_)
  expect interpret(stroke_through([(0.0, 0.0), (300.0, 200.0), (700.0, 300.0)])) is :flick(_)
  expect interpret(stroke_through([
    (0.0, 0.0), (900.0, 0.0), (0.0, 20.0), (900.0, 40.0), (0.0, 60.0),
  ])) is :scribble
  expect interpret(Hand { laps: 0.4 }.stroke()) is :flick(_)
}

test "a stroke is read before it's finished, but not at its very start" {
  stroke = Hand { edge: :spiky, seconds: 2.0 }.stroke()
  expect handling_so_far(stroke[..4]) is none
  expect handling_so_far(stroke[..80]).map(handling => handling.temper()) == :shout
}

test "any stroke at all gets a reading in finite numbers" (points: List<(i16, i16, u8)>) {
  if points.is_empty() { return }

  stroke =
    points.map(((x, y, time)) => Sample { at: Vector { x: F64(x), y: F64(y) }, time_ms: F64(time) })
  if interpret(stroke) is :ring(found) {
    expect found.handling.speed.is_finite() and found.handling.jaggedness.is_finite()
  }
}
