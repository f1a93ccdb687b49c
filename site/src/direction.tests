import test_tabs { css, open_tab }
import ./lettering { fit }
import ./lines { arrange }
import ./pieces { pieces_of }
import ./room { sides_of }
import ./shape { Radii, Shape }
import ./tabs { inked_rows }

fn from_the_left(text: Str) -> Text {
  lettering =
    fit(text, Shape {}, Radii { across: 4000, down: 330 }, :speech) else panic("it didn't fit")
  boxes = lettering.boxes
  order = List.filled_by(boxes.size, i => i).sorted_by(i => boxes[i].left)
  order.map(i => "{i + 1}").join(" ")
}

expect from_the_left("") == ""
expect from_the_left("good 2 see you") == "1 2 3 4"
expect from_the_left("שלום 2 לך") == "3 2 1"
expect from_the_left("say שלום לך dear") == "1 3 2 4"
expect from_the_left("2 שלום לך") == "3 2 1"
expect from_the_left("שלום Mr Bramble לך") == "4 2 3 1"

// The words of one row of a balloon, from its left.
fn row_of(text: Str, row: Int, radii: Radii = Radii { across: 1750, down: 900 }) -> List<Text> {
  lettering = fit(text, Shape {}, radii, :speech) else panic("it didn't fit")
  boxes = lettering.boxes
  top = Set.of(boxes.map(box => box.top)).keys()[row]
  List
    .filled_by(boxes.size, i => i)
    .filter(i => boxes[i].top == top)
    .sorted_by(i => boxes[i].left)
    .map(i => lettering.words[i].text)
}

test "a row reads the way of its own first letter, whatever the row above it holds" {
  expect row_of("שלום\n3 strikes and out", 1) == ["3", "strikes", "and", "out"]
  expect row_of("שלום\n— Good day", 1) == ["—", "Good", "day"]
  expect row_of("שלום\nI said לא to him", 1) == ["I", "said", "לא", "to", "him"]
  expect row_of("Well\n3 שלום לך", 1) == ["לך", "שלום", "3"]
  expect row_of("שלום\n1 2 3", 1) == ["1", "2", "3"]
}

test "a dash stays between phrases that read opposite ways" with test_tabs {
  tab = open_tab("/")
  tab.press_in("Words of line 2", "ctrl+a")
  tab.paste("Words of line 2", "He said שלום — and left")
  expect inked_rows(tab, 2) == "He said / שלום — and / left"
  words = tab.bounding_boxes(css("#paper .words[data-line='2'] > .word"))
  expect words[2].x < words[3].x < words[4].x
}

test "N'Ko and Adlam are read from the right too" {
  expect from_the_left(each("ߌ ߣߌ߫ ߗߋ", "𞤀𞤣 𞤤𞤢 𞤥𞤢")) == "3 2 1"
}

type Piece = english | hebrew | number

test "words keep their size and their line's stretch, and don't overlap" (pieces: List<Piece>) {
  text = pieces
    .map(piece => match piece {
      :english => "hedge"
      :hebrew => "גדר"
      :number => "7"
    })
    .join(" ")
  lettering =
    fit(text, Shape {}, Radii { across: 1500, down: 900 }, :speech) else panic("it didn't fit")
  boxes = lettering.boxes
  unturned = arrange(pieces_of(lettering.words), lettering.size, sides_of(lettering.outline))?.boxes
    else panic("it didn't fit")
  for i, box in boxes {
    line = unturned.filter(other => other.top == unturned[i].top)
    expect Rect { ..line[0], right: line[line.size - 1].right }.contains(box)
    expect box.width() == unturned[i].width()
    expect not boxes[..i].any(other => other.top == box.top and other.meets(box))
  }
}

// The claims take `is_leftward` on trust. The browser knows Unicode's own table of directions.
test "a letter of every script reads the way that the browser says it does" with test_tabs {
  set_time_limit(3m)
  var samples = Map<unicode.Script, Char>()
  for code in 0..0x11_0000 {
    c = Char.of(code) else continue
    if unicode.is_letter(c) { _ = samples.get_or_insert(unicode.script(c), c) }
  }

  tab = open_tab("/")
  for _, letter in samples {
    tab.press_in("Words of line 1", "ctrl+a")
    tab.paste("Words of line 1", "{letter}")
    expect is_leftward("{letter}") == (tab.count(css("#words-1:dir(rtl)")) == 1)
  }
}
