const small = Radii { across: 1100, down: 600 }

fn fitted(text: Str, temper: Temper = :speech) -> Lettering {
  fit(text, Shape {}, small, temper) else panic("it didn't fit")
}

test "a few words are set at their best size, in the balloon as it was drawn" {
  expect fitted("Good day").size == 21 and fitted("Good day").radii == small
  expect fitted("Ha!", temper: :shout).size == 32
  expect fitted("").radii == small and fitted("").boxes.is_empty()
}

test "as words are added the letters give way, and then the balloon grows instead" {
  var previous = fitted("")
  for count in 1..=40 {
    next = fitted("weeds ".repeat(count))
    expect 16 <= next.size <= previous.size and next.radii.across >= previous.radii.across
    expect next.radii == small or next.size == 16
    previous = next
  }

  expect small.across < previous.radii.across < largest.across
}

test "only a word that's too long for the largest balloon goes below the readable size" {
  expect fitted("a".repeat(60)).size == 16 and fitted("a".repeat(60)).radii != largest

  // This is 1,001 units long, and the largest balloon has about 10,300 dots for it.
  expect fitted("a".repeat(100)).size == 10 and fitted("a".repeat(100)).radii == largest
}

test "a long speech is readable in a balloon of any shape" (
  shape: Shape,
  drawn: Radii,
  temper: Temper,
) {
  lettering = fit("Empty vessels make the most noise. ".repeat(6), shape, drawn, temper)
  expect lettering is some(found) and found.size >= readable_size and found.words.size == 36
}

test "the longest and widest word still fits somehow" (shape: Shape, temper: Temper) {
  expect fit("W".repeat(300), shape, small, temper) is not none
}
