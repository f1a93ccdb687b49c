import test_tabs { css, open_tab }
import ./lettering_helpers { fitted, roomy }
import ./page_helpers { inked_rows, paste_over }
import ./pieces { pieces_of }
import ./room { sides_of }
import ./rows { arrange }
import ./shape { Radii }

fn from_the_left(text: Str) -> Text {
  lettering = fitted(text, drawn: Radii { across: 4000, down: 330 })
  boxes = lettering.boxes
  order = List.filled_by(boxes.size, i => i).sorted_by(i => boxes[i].left)
  order.map(i => "{i + 1}").join(" ")
}

expect from_the_left("") == ""
expect from_the_left("good 2 see you") == "1 2 3 4"
expect from_the_left("שלום 2 לך") == "3 2 1"
expect from_the_left("say שלום לך dear") == "1 3 2 4"
expect from_the_left("2 שלום לך") == "3 2 1"
expect from_the_left("שלום Mr Bramble לך") == "4 2 3 1"
expect from_the_left("say שלום — לך dear") == "1 4 3 2 5"
expect from_the_left("שלום Mr — לך") == "4 3 2 1"
expect from_the_left("say שלום !") == "1 2 3"
expect from_the_left("say שלום 2 dear") == "1 3 2 4"
expect from_the_left("say שלום — 2") == "1 4 3 2"
expect from_the_left("say שלום — 2 times") == "1 2 3 4 5"

// The words of one row of a balloon, from its left.
fn row_of(text: Str, row: Int) -> List<Text> {
  lettering = fitted(text, drawn: roomy)
  boxes = lettering.boxes
  top = Set.of(boxes.map(box => box.top)).keys()[row]
  List
    .filled_by(boxes.size, i => i)
    .filter(i => boxes[i].top == top)
    .sorted_by(i => boxes[i].left)
    .map(i => lettering.words[i].text)
}

test "a stretch reads the way of its own first letter, whatever the one before it holds" {
  expect row_of("שלום\n3 strikes and out", 1) == ["3", "strikes", "and", "out"]
  expect row_of("שלום\n— Good day", 1) == ["—", "Good", "day"]
  expect row_of("שלום\nI said לא to him", 1) == ["I", "said", "לא", "to", "him"]
  expect row_of("Well\n3 שלום לך", 1) == ["לך", "שלום", "3"]
  expect row_of("שלום\n1 2 3", 1) == ["1", "2", "3"]
}

test "a dash stays between phrases that read opposite ways" with test_tabs {
  tab = open_tab("/")
  paste_over(tab, "Words of line 2", "He said שלום — and left")
  expect inked_rows(tab, 2) == "He said / שלום — and / left"
  words = tab.bounding_boxes(css("#paper .words[data-line='2'] > .word"))
  expect words[2].x < words[3].x < words[4].x
}

test "N'Ko and Adlam are read from the right" {
  expect from_the_left(each("ߌ ߣߌ߫ ߗߋ", "𞤀𞤣 𞤤𞤢 𞤥𞤢")) == "3 2 1"
}

table Piece | text: Str | is_leftward: Bool? {
  english   | "hedge"   | false
  hebrew    | "גדר"     | true
  number    | "7"       | none
  dash      | "—"       | none
}

type Stretch = List<Piece> where it.size <= 6
type Stretches = List<Stretch> where it.size <= 4

// She starts from the side of the first letter. Where she meets a word that runs the other way, she
// goes to the far end of that phrase, and reads it back toward her.
fn as_read(from_the_left: [(Int, Piece)], is_leftward: Bool) -> List<Int> {
  var row = if is_leftward { from_the_left.reversed() } else { from_the_left }, at = 0
  while at < row.size {
    var end = at
    if row[at].1.is_leftward == (not is_leftward) {
      for next in at..row.size {
        if row[next].1.is_leftward == is_leftward { break }
        if row[next].1.is_leftward is not none { end = next }
      }
    }

    row[at..end + 1].reverse()
    at = end + 1
  }

  row.map(((place, _)) => place)
}

// A number beside a phrase could be read with it or not, so she passes over all but an opening one.
test "a reader meets each stretch's words as they were typed, whatever the others hold" (
  stretches: Stretches,
) {
  text = stretches.map(pieces => pieces.map(piece => piece.text).join(" ")).join("\n")
  lettering = fitted(text, drawn: Radii { across: 5000, down: 1800 })
  var from = 0
  for pieces in stretches {
    boxes = lettering.boxes[from..from + pieces.size]
    first = pieces.find_where(piece => piece.is_leftward is not none) else pieces.size
    last = pieces.find_last_where(piece => piece.is_leftward is not none) else pieces.size
    last_number = pieces.find_last_where(piece => piece == :number) else 0
    places = List
      .filled_by(pieces.size, i => i)
      .filter(i => i < first or (pieces[i] != :number and not (last < i < last_number)))
    tops = Set.of(boxes.map(box => box.top)).keys().sorted()
    met = tops.flat_map(top => {
      row = places.filter(i => boxes[i].top == top).sorted_by(i => boxes[i].left)
      as_read(row.map(i => (i, pieces[i])), pieces.get(first)?.is_leftward == true)
    })

    expect met == places
    from += pieces.size
  }
}

test "words that are turned round keep their size and their part of the row, and don't overlap" (
  pieces: List<Piece>,
) {
  text = pieces.map(piece => piece.text).join(" ")
  lettering = fitted(text, drawn: Radii { across: 1500, down: 900 })
  boxes = lettering.boxes
  unturned = arrange(pieces_of(lettering.words), lettering.size, sides_of(lettering.outline))?.boxes
    else panic("its own outline doesn't hold it")
  for i, box in boxes {
    row = unturned.filter(other => other.top == unturned[i].top)
    expect Rect { ..row[0], right: row[row.size - 1].right }.contains(box)
    expect box.width() == unturned[i].width()
    expect not boxes[..i].any(other => other.top == box.top and other.meets(box))
  }
}

// The claims take `is_leftward` on trust. The browser knows Unicode's own table of directions.
test "a letter of every script reads the way that the browser says it does" with test_tabs {
  set_time_limit(3m)
  var samples = Map<unicode.Script, Char>()
  for code in 0..0x11_0000 {
    c = Char.of(code) else continue
    if unicode.is_letter(c) { _ = samples.get_or_insert(unicode.script(c), c) }
  }

  tab = open_tab("/")
  for _, letter in samples {
    paste_over(tab, "Words of line 1", "{letter}")
    expect is_leftward("{letter}") == (tab.count(css("#words-1:dir(rtl)")) == 1)
  }
}

test "a line of Hebrew is inked from the right" with test_tabs {
  tab = open_tab("/")
  tab.type("Words of line 1", "שלום לך")
  words = tab.bounding_boxes(css("#paper .words[data-line='1'] > .word"))
  expect words.size == 2 and words[0].x > words[1].x + words[1].width
}
