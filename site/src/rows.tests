import ./geometry { Point, encloses }
import ./lettering_helpers { texts_by_row }
import ./outline { outline_of }
import ./pieces { pieces_of }
import ./room { sides_of }
import ./shape { Radii, Ripple, Shape }
import ./temper { Temper }
import ./words { words_in }

const proverb = "People who live in glass houses should not throw stones at my tomatoes"

fn polygon(points: [(Int, Int)]) -> List<Rect> { sides_of(points.map(((x, y)) => Point { x, y })) }

fn oval(across: Int, down: Int) -> List<Rect> {
  sides_of(outline_of(Shape {}, Radii { across, down }, :speech))
}

fn boxes_for(text: Str, size: LetterSize, sides: [Rect]) -> List<Rect>? {
  arrange(pieces_of(words_in(text)), size, sides)?.boxes
}

fn rows_in(text: Str, sides: [Rect]) -> List<Text> {
  texts_by_row(words_in(text), boxes_for(text, 15, sides) else [])
}

test "one word is centered in a box" {
  square = polygon([(-1000, -1000), (1000, -1000), (1000, 1000), (-1000, 1000)])
  expect boxes_for("Hat", 20, square) == [Rect { left: -300, top: -170, right: 300, bottom: 170 }]

  // The margins leave 1,740 dots, and these words are 1,580 and 1,760 wide.
  expect boxes_for("Hatstand", 20, square) is not none
  expect boxes_for("Hatstands", 20, square) is none
}

test "the same words take few rows in a wide balloon, and many in a tall one" {
  expect rows_in(proverb, oval(3500, 600)).size <= 3
  expect rows_in(proverb, oval(1100, 1850)).size >= 7
}

test "rows in an oval are longest in the middle" {
  expect rows_in("o o o o o o o o o o o o o o o o o o o o o o o o o o o o o o", oval(1110, 850))
      .map(row => row.words().list().size)
    == [4, 7, 8, 7, 4]
}

test "rows lengthen down a pear" {
  pear = Shape { ripples: [Ripple {}, Ripple {}, Ripple { sine: 100 }] }
  rows = rows_in(
    "o ".repeat(40),
    sides_of(outline_of(pear, Radii { across: 1400, down: 1300 }, :speech)),
  )
  expect rows[0].size < rows[rows.size - 2].size
}

type Letters = Int where 1 <= it <= 9

// This checks the proof's idea of "inside" against the usual one.
test "the corners of every word are inside the outline" (
  form: Shape,
  radii: Radii,
  temper: Temper,
  lengths: List<Letters>,
) {
  outline = outline_of(form, radii, temper)
  text = lengths.map(length => "m".repeat(length)).join(" ")
  for box in boxes_for(text, 15, sides_of(outline)) else [] {
    expect box.corners().all(corner => encloses(outline, corner))
  }
}
