import codec
import sha256
import test_tabs { BrowserTab, css, open_tab }
import unicode
import ./lettering_helpers { fitted, roomy, rows_of, small }
import ./page_helpers { blank_panel, draw, inked_words, letter_size }
import ./panel { most_characters }
import ./room { slot_between }
import ./sample { sample_lines }
import ./shape { Ripple }
import ./stroke_helpers { Hand }
import ./words { row_height, word_gap }

test "a few words are set at their best size, in the balloon as it was drawn" {
  expect fitted("Good day").size == 21 and fitted("Good day").radii == small
  expect fitted("Ha!", temper: :shout).size == 32
  expect fitted("").radii == small and fitted("").boxes.is_empty()
}

test "as words are added the letters give way, and then the balloon grows instead" {
  var previous = fitted("")
  for count in 1..=40 {
    next = fitted("weeds ".repeat(count))
    expect 16 <= next.size <= previous.size and next.radii.across >= previous.radii.across
    expect next.radii == small or next.size == 16
    previous = next
  }

  expect small.across < previous.radii.across < largest.across
}

test "only more letters than the largest balloon holds go below the readable size" {
  expect fitted("a".repeat(60)).size == 16 and fitted("a".repeat(60)).radii != largest
  expect fitted("a".repeat(100)).size == 16 and fitted("a".repeat(100)).radii != largest

  // Each of these is lettered as FFL.
  crammed = fitted("Oh " + "ﬄ".repeat(297))
  expect crammed.size == 14 and crammed.radii == largest and crammed.words[0].text == "Oh"
}

test "a long speech is readable in a balloon of any shape" (
  shape: Shape,
  drawn: Radii,
  temper: Temper,
) {
  lettering = fit("Empty vessels make the most noise. ".repeat(6), shape, drawn, temper)
  expect lettering is some(found) and found.size >= readable_size and found.words.size == 36
}

test "the longest and widest word still fits somehow" (shape: Shape, temper: Temper) {
  expect fit("W".repeat(300), shape, small, temper) is not none
}

table Joint | text: Str  | may_break: Bool {
  space     | " "        | true
  hyphen    | "-"        | true
  doubled   | "--"       | true
  en_dash   | "–"        | true
  em_dash   | "—"        | true
  ellipsis  | "…"        | true
  dots      | "..."      | true
  stop      | "."        | false
  two_stops | ".."       | false
  slash     | "/"        | false
  quoted    | "-'"       | false
  figures   | "1-2"      | false
  unbroken  | "\u{2011}" | false
}

table Stem | text: Str {
  short    | "ox"
  long     | "turnip"
  accented | "cafe\u{301}"
  typeset  | "нет"
}

// No run of these is too wide for the largest balloon.
type Phrase = List<(Stem, Joint)> where it.size <= 6

test "rows end only at a space, or at a dash or an ellipsis between letters, and add no gap" (
  phrase: Phrase,
  temper: Temper,
) {
  var text = "", ends = Set<Int>()
  for (stem, joint) in phrase {
    text.add(stem.text + joint.text)
    if joint.may_break { ends.add(text.size) }
  }

  text.add("end")
  lettering = fitted(text, temper: temper)
  var at = 0
  for row in rows_of(lettering) {
    expect text[at..].starts_with(row)
    at += row.size
    if text[at..].starts_with(" ") { at += 1 }
    expect at == text.size or ends.has(at)
  }

  expect at == text.size
}

test "a run that may break takes about the room that it would with spaces" (
  stem: Stem,
  joint: Joint,
) {
  if not joint.may_break { return }

  joined = fitted("{stem.text}{joint.text}".repeat(12) + "end")
  spaced = fitted("{stem.text}{joint.text} ".repeat(12) + "end")
  expect joined.radii.across <= spaced.radii.across and joined.size >= spaced.size
}

table Letter | text: Str {
  wide       | "W"
  narrow     | "i"
  accented   | "e\u{301}"
  stacked    | "a\u{302}\u{301}"
  thai       | "ที่"
  joined     | "👩\u{200d}🌾"
  figure     | "7"
  mark       | "!"
}

type RunLength = Int where 1 <= it <= 150
type Runs = List<(Letter, RunLength)> where it.size <= 5

test "any run of letters is readable if there's room, and is broken only between them" (
  runs: Runs,
  shape: Shape,
  temper: Temper,
) {
  set_time_limit(2m)
  var text = ""
  for (letter, length) in runs {
    run = letter.text.repeat(length) + if length % 3 == 0 { "" } else { " " }
    if (text + run).char_count() <= most_characters { text.add(run) }
  }

  lettering = fitted(text, shape: shape, temper: temper)
  letters = broken_up(pieces_of(words_in(text)), 0)
  expect (lettering.size >= readable_size)
    == holds(letters, readable_size, sides_for(shape, largest, temper))
  expect fitted(text, temper: temper).size >= readable_size
  expect lettering.words.flat_map(word => graphemes_of(word.text))
    == graphemes_of(text).filter(letter => letter != " ")
}

test "a pinched loop holds less at its largest, so a long run shrinks a little though it's broken" {
  pinched = Shape {
    ripples: [
      Ripple { cosine: 120, sine: 126 },
      Ripple {},
      Ripple { cosine: 112 },
      Ripple { cosine: 148, sine: 14 },
    ],
  }

  text = [61, 98, 99].map(length => "W".repeat(length)).join(" ")
  lettering = fitted(text, shape: pinched, temper: :whisper)
  expect lettering.size == 14 and lettering.radii == largest and lettering.words.size > 3
}

fn graphemes_of(text: Str) -> List<Text> {
  var graphemes = List<Text>()
  for grapheme in unicode.graphemes(text) { graphemes.push(grapheme) }
  graphemes
}

test "a word that the largest balloon can hold isn't broken, even beside one that is" (
  length: RunLength,
  temper: Temper,
) {
  word = "a".repeat(length)
  sides = sides_of(outline_of(Shape {}, largest, temper))
  is_held = arrange(pieces_of(words_in(word)), readable_size, sides) is not none
  expect (fitted(word, temper: temper).words.size == 1) == is_held
  if length <= 50 {
    expect fitted("{word} {"W".repeat(120)}", temper: temper).words[0].text == word
  }
}

test "words that fit the largest balloon one at a time, but not together, break before they shrink" {
  lettering = fitted("{"W".repeat(51)} ".repeat(5) + "neighborliness")
  expect lettering.size >= readable_size and lettering.words.last()?.text == "neighborliness"
}

type Few = Int where 0 <= it <= 2
type WideLength = Int where 15 <= it <= 45

test "a wide word leaves a balloon as tall as it was drawn, if that has room for the rows" (
  before: Few,
  length: WideLength,
  after: Few,
  temper: Temper,
) {
  word = "o".repeat(length)
  lettering = fitted("oh ".repeat(before) + word + " no".repeat(after), temper: temper)
  widest = sides_for(Shape {}, Radii { ..small, across: largest.across }, temper)
  expect (lettering.radii.down == small.down)
    == holds(pieces_of(lettering.words), lettering.size, widest)
  expect lettering.words[before].text == word

  // Nor is it much wider than its rows.
  (left, right) =
    (lettering.boxes.map(it => it.left).min(), lettering.boxes.map(it => it.right).max())
  expect lettering.radii.across * 2 < ((right else 0) - (left else 0)) * 3 / 2
}

test "a wide word leaves a balloon as tall as its other words make it, if that has room for the rows" (
  length: WideLength,
) {
  flat = Radii { across: 1500, down: 300 }
  (opening, ending) = ("Well, I never!", "to you, madam")
  without = fitted("{opening} {ending}", drawn: flat)
  text = "{opening} {"o".repeat(length + 10)} {ending}"
  lettering = fitted(text, drawn: flat)
  widest = sides_for(Shape {}, Radii { ..without.radii, across: largest.across }, :speech)
  expect without.radii.down > flat.down
  expect (lettering.radii.down == without.radii.down)
    == holds(pieces_of(lettering.words), lettering.size, widest)
}

// Mrs. Quince says it in a loop of 200 by 120.
fn tab_saying(text: Str) -> BrowserTab {
  tab = blank_panel()
  draw(tab, Hand { across: 1000.0, down: 600.0 })
  tab.type("Speaker of line 1", "Mrs. Quince")
  tab.paste("Words of line 1", text)
  expect tab.value("Temper of line 1") == "speech" and tab.count(css(".toast, .note")) == 0
  tab
}

// The width and height of the one balloon, in pixels of the panel.
fn balloon_size(tab: BrowserTab) -> (F64, F64) {
  scale = 1200.0 / tab.bounding_box(css("#paper")).width
  body = tab.bounding_box(css("#paper .body"))
  (body.width * scale, body.height * scale)
}

const tirade = "You good-for-nothing—lily-livered—turnip-headed…neighbor!"

test "a run of words joined by dashes breaks at them, in a modest balloon" with test_tabs {
  tab = tab_saying(tirade)
  (width, height) = balloon_size(tab)
  expect width < 400.0 and height < 200.0 and letter_size(tab, 1) >= 15
  parts = inked_words(tab, 1)
  expect parts[0] == "You" and parts[1..].join("") == tirade[4..]
  for part in parts[1..parts.size - 1] { expect ["-", "—", "…"].any(end => part.ends_with(end)) }
}

test "the sample has room for a fifth balloon with a long run of words joined by dashes"
    with test_tabs {
  tab = open_tab("/")
  tab.click("Add a ready-made speech balloon")
  tab.type("Words of line 5", tirade)
  expect tab.value("Words of line 5") == tirade and tab.count(css(".toast")) == 0
}

test "300 W's are broken over several rows, and are readable" with test_tabs {
  tab = tab_saying("W".repeat(300))
  rows = inked_words(tab, 1)
  expect rows.size > 1 and rows.join("") == "W".repeat(300) and letter_size(tab, 1) >= 15
}

test "a balloon grows sideways for one wide word" with test_tabs {
  word = "N" + "o".repeat(29) + "!"
  tab = tab_saying(word)
  expect inked_words(tab, 1) == [word] and balloon_size(tab).1 < 160.0
}

// Every measure of the lettering that's inked.
fn measures_of(lettering: Lettering) -> Text {
  words = List.filled_by(lettering.words.size, i => {
    box = lettering.boxes[i]
    "{lettering.words[i].text} {box.left} {box.top} {box.right} {box.bottom}"
  })

  "{lettering.size} {lettering.radii.across} {lettering.radii.down} {words.join(" ")}\n"
}

// The digest was taken before breaks counted. Between them, these take every way through `fit`.
test "a line with no break between its words is lettered as in the record of 36" {
  margin = each("", "\n", " \n\n ")
  var layouts = ""
  for temper in Temper.all {
    for text in [
      "",
      "Well... no.",
      "Good fences make good neighbors, Mr. Bramble.",
      tirade,
      "say שלום לך\t猫に小判",
      "oh N{"o".repeat(29)} no",
      "weeds ".repeat(40),
      "W".repeat(290),
      "ﬄ".repeat(290),
    ] {
      layouts.add(measures_of(fitted(margin + text + margin, temper: temper)))
    }
  }

  expect codec.hex(sha256.sha256(layouts))[..16] == "2535e25ba32bf6ca"
}

test "a break starts a new row, however many there are and whatever spaces are beside it" {
  expect rows_of(fitted("Oh no")) == ["Oh no"] and rows_of(fitted("Oh\nno")) == ["Oh", "no"]
  expect rows_of(fitted("Well...\nno.")) == ["Well...", "no."] and fitted("Well...\nno.").size == 21
  expect fitted("\nWell... \n\n no.\n") == fitted("Well...\nno.") and fitted("\n") == fitted("")
}

type Stretches = List<Phrase> where it.size <= 7

fn texts_of(stretches: Stretches) -> List<Text> {
  stretches.map(phrase => phrase.map(((stem, joint)) => stem.text + joint.text).join(""))
}

test "each stretch starts a row, and no row is empty, in any balloon" (
  stretches: Stretches,
  shape: Shape,
  drawn: Radii,
  temper: Temper,
) {
  texts = texts_of(stretches).map(text => Text(text.trim()))
  lettering = fitted(texts.join("\n"), shape: shape, drawn: drawn, temper: temper)
  rows = rows_of(lettering)
  var at = 0
  for text in texts {
    var rest = text
    while not rest.is_empty() {
      expect rest.starts_with(rows[at])
      rest = rest[rows[at].size..].trim()
      at += 1
    }
  }

  expect at == rows.size
  if lettering.boxes is [first, .., last] {
    expect last.bottom - first.top == rows.size * (first.bottom - first.top)
  }
}

test "more stretches than the largest balloon has height for shrink, and stay apart" (
  shape: Shape,
  temper: Temper,
) {
  count = each(20, 150)
  lettering = fit("W\n".repeat(count), shape, small, temper) else {
    // It's refused only if the outline is too low for that many rows of the smallest letters.
    reach = count * row_height / 2
    room = slot_between(-reach, reach, sides_for(shape, largest, temper))
    expect (room?.width() else 0) < words_in("W")[0].width
    return
  }

  expect rows_of(lettering) == List.filled(count, "W")
  expect lettering.radii == largest and lettering.size < readable_size
}

test "the most stretches that can be typed fit an oval, but a lopsided shout refuses them" {
  text = "W\n".repeat(most_characters / 2)
  expect rows_of(fitted(text, temper: each(Temper.all))).size == 150
  expect fit(text, Shape { ripples: [Ripple { cosine: 6, sine: 163 }] }, small, :shout) is none
}

// A plain model, in which each stretch goes whole on its own row of a centered stack.
fn are_whole_at(size: Int, texts: [Text], sides: [Rect]) -> Bool {
  height = row_height * size
  for i, text in texts {
    top = -texts.size * height / 2 + i * height
    slot = slot_between(top, top + height, sides) else return false
    width = words_in(text).sum(word => word.width + word_gap) - word_gap
    if width * size > slot.width() { return false }
  }

  true
}

test "stretches that can be whole at a readable size are, in the largest such letters and the drawn loop" (
  stretches: Stretches,
  shape: Shape,
  temper: Temper,
) {
  texts = texts_of(stretches).map(text => Text(text.trim())).filter(text => not text.is_empty())
  if texts.size < 2 { return }

  drawn = Radii { across: each(1200, 2400, 4000), down: each(600, 1300) }
  lettering = fitted(texts.join("\n"), shape: shape, drawn: drawn, temper: temper)
  expect lettering.size >= 15 and (lettering.radii == drawn or lettering.size == 15)
  for size in reverse 15..=temper.best_size {
    if are_whole_at(size, texts, sides_for(shape, drawn, temper)) {
      expect (rows_of(lettering), lettering.size, lettering.radii) == (texts, size, drawn)
      return
    }
  }
}

// Where a row's center is, and the furthest to the left and right that it could be.
data Leeway { center: Int, least: Int, most: Int }

fn leeways_of(lettering: Lettering) -> List<Leeway> {
  Set.of(lettering.boxes.map(box => box.top)).keys().map(top => {
    row = lettering.boxes.filter(box => box.top == top).sorted_by(box => box.left)
    slot =
      slot_between(top, row[0].bottom, sides_of(lettering.outline)) else panic("it has no room")
    (left, right) = (row[0].left, row[row.size - 1].right)
    center = (left + right) / 2
    Leeway { center, least: center - (left - slot.left), most: center + (slot.right - right) }
  })
}

test "rows share one center if they can, and leave it only as far as they must" (
  stretches: Stretches,
  shape: Shape,
  drawn: Radii,
  temper: Temper,
) {
  text = (["no"] + texts_of(stretches) + ["no"]).join("\n")
  leeways = leeways_of(fitted(text, shape: shape, drawn: drawn, temper: temper))

  // Centers are rounded to a dot.
  for a in leeways {
    for b in leeways {
      expect a.center <= b.center + 2 or a.center <= a.least + 1 or b.center >= b.most - 1
    }
  }

  centers = leeways.map(row => row.center).sorted()
  unavoidable = leeways.flat_map(a => leeways.map(b => a.least - b.most)).max() else 0
  expect centers[centers.size - 1] - centers[0] <= max(unavoidable, 0) + 2
  if leeways.all(row => row.least <= 0 <= row.most) { expect centers.all(it => it.abs() <= 1) }
}

// The digest was taken before rows shared a center.
test "the sample's sizes and rows, with breaks and without, are as in their record" {
  var layouts = ""
  for line in sample_lines {
    for text in [
      "no\n".repeat(5),
      "no\n".repeat(12),
      line.text.replace(" ", "\n"),
      "Oh\n{line.text}",
    ] {
      lettering = fitted(text, shape: line.shape, drawn: line.drawn, temper: line.temper)
      tops = lettering.boxes.map(box => "{box.top}").join(" ")
      layouts.add("{lettering.size} {lettering.radii.across} {lettering.radii.down} {tops}\n")
    }

    layouts.add(
      measures_of(fitted(line.text, shape: line.shape, drawn: line.drawn, temper: line.temper))
    )
  }

  expect codec.hex(sha256.sha256(layouts))[..16] == "907f1d18e7f8c62d"
}

fn in_roomy_loop(text: Str) -> (Text, Int, Radii) {
  lettering = fitted(text, drawn: roomy)
  (rows_of(lettering).join(" / "), lettering.size, lettering.radii)
}

test "a stretch that's too long is broken as little as it can be, before the balloon grows" {
  expect in_roomy_loop("Good fences make good neighbors,\nMr. Bramble.")
    == ("Good fences make / good neighbors, / Mr. Bramble.", 18, roomy)
}

test "the words sit half a row off the middle if only that keeps a stretch whole" {
  long = "so does the whole lane!"
  expect not are_whole_at(15, ["Oh", "no", long], sides_for(Shape {}, roomy, :speech))
  expect in_roomy_loop("Oh\nno\n{long}") == ("Oh / no / {long}", 15, roomy)
  expect in_roomy_loop("{long}\nOh\nno") == ("{long} / Oh / no", 15, roomy)
}

test "a column of short rows makes its balloon taller, and no wider" {
  count = each(7..=13)
  (rows, size, radii) = in_roomy_loop("no\n".repeat(count))
  expect rows == List.filled(count, "no").join(" / ") and size == 15
  expect radii.across == roomy.across and radii.down - count * row_height * 15 / 2 < 130
}

test "two long stretches in a flat loop don't make it tall" {
  flat = Radii { across: 1750, down: 300 }
  lettering = fitted("so does the whole lane!\n".repeat(2), drawn: flat)
  expect rows_of(lettering).size == 2 and lettering.radii.down < 500
}
