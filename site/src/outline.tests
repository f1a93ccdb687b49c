import ./geometry { encloses }
import ./stroke_helpers { Hand }
import ./vector { Oval }

const usual = Radii { across: 1500, down: 900 }

fn reach(outline: [Point], direction: Vector) -> F64 {
  outline.map(point => point.vector().dot(direction)).max() else 0.0
}

fn inked_length(temper: Temper) -> F64 {
  path_length(outline_of(Shape {}, usual, temper).map(point => point.vector()))
}

test "every outline goes round its middle, and stays near its body" (
  shape: Shape,
  radii: Radii,
  temper: Temper,
) {
  outline = outline_of(shape, radii, temper)
  expect encloses(outline, Point { x: 0, y: 0 })
  expect not encloses(outline, Point { x: radii.across + 400, y: 0 })
  expect outline.all(
    point => point.x.abs() <= radii.across + 380 and point.y.abs() <= radii.down + 380
  )
}

test "a thought and a shout are rougher than speech" {
  expect inked_length(:whisper) == inked_length(:speech)
  expect inked_length(:thought) > inked_length(:speech) * 1.15
  expect inked_length(:shout) > inked_length(:speech) * 1.5
}

test "a loop that leans makes a balloon that leans the same way" {
  leaning = Hand {}.path().map(point => Vector { x: point.x, y: point.y + point.x * 0.3 })
  outline = outline_of(Shape.of_loop(leaning), usual, :speech)
  expect reach(outline, Vector { x: 1.0, y: 1.0 })
    > reach(outline, Vector { x: 1.0, y: -1.0 }) + 200.0
}

test "the spikes of a loop don't distort its body" {
  path = Hand { edge: :spiky, across: 1000.0, down: 1000.0 }.path()
  expect Shape.of_loop(path).ripples.all(ripple => ripple.cosine.abs() + ripple.sine.abs() < 40)
  expect Oval.around(path).radii.x.is_near(1000.0, 50.0)
}
