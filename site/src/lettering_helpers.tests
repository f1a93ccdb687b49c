// Helpers for the tests that fit words to a balloon.
import ./geometry { Rect }
import ./lettering { Lettering, fit }
import ./shape { Radii, Shape }
import ./temper { Temper }
import ./words { Word }

pub const small = Radii { across: 1100, down: 600 }
pub const roomy = Radii { across: 1750, down: 900 }

// The words have to fit.
pub fn fitted(
  text: Str,
  shape: Shape = Shape {},
  drawn: Radii = small,
  temper: Temper = :speech,
) -> Lettering {
  fit(text, shape, drawn, temper) else panic("it didn't fit")
}

// The text of each row, with a space wherever there's a gap between two boxes.
pub fn texts_by_row(words: [Word], boxes: [Rect]) -> List<Text> {
  var rows = Map<Int, List<Text>>()
  for i, box in boxes { rows.get_or_insert(box.top, []).push(words[i].text) }
  rows.values().map(row => row.join(" "))
}

pub fn rows_of(lettering: Lettering) -> List<Text> {
  texts_by_row(lettering.words, lettering.boxes)
}
