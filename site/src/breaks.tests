// The breaks that are typed in a line's words, as the page shows them.
import test_tabs { BrowserTab, css, open_tab, wait }
import ./page_helpers {
  choose_panel, id_of, inked_rows, letter_size, open_file, paste_over, place_of, send, split_at,
  touch_screen,
}

with test_tabs

const first = "Words of line 1"
const fences = "Good fences\nmake good neighbors,\nMr. Bramble."
const fences_in_rows = "Good fences / make good neighbors, / Mr. Bramble."

// Each balloon's place and outline.
fn bodies(tab: BrowserTab) -> List<(Text?, Text?)> {
  List.filled_by(4, i => {
    (place_of(tab, i + 1), tab.attribute(css("#paper .chain[data-line='{i + 1}'] .body"), "d"))
  })
}

test "stretches are kept whole in smaller letters, and no balloon moves or changes size" {
  tab = open_tab("/")
  before = bodies(tab)
  expect letter_size(tab, 1) == 19 and place_of(tab, 1) == "translate(2300 1300)"
  paste_over(tab, first, fences)
  expect inked_rows(tab, 1) == fences_in_rows and letter_size(tab, 1) == 17
  expect bodies(tab) == before
}

test "five short rows line up, and their balloon keeps its size and its letters" {
  tab = open_tab("/")
  before = bodies(tab)
  paste_over(tab, first, "no\nno\nno\nno\nno")
  expect inked_rows(tab, 1) == "no / no / no / no / no"
  expect letter_size(tab, 1) == 19 and bodies(tab) == before
  lefts = tab.bounding_boxes(css("#paper .words[data-line='1'] > .word")).map(row => row.x).sorted()
  expect lefts[4] - lefts[0] < tab.bounding_box(css("#paper")).width / 1200.0
}

test "Shift+Enter breaks at the cursor and leaves it there, and Enter still leaves the words" {
  tab = open_tab("/")
  tab.type(first, "Well... no.")
  expect inked_rows(tab, 1) == "Well... no." and letter_size(tab, 1) == 21
  for key in ["left", "left", "left", "shift+enter"] { tab.press(key) }
  expect inked_rows(tab, 1) == "Well... / no." and letter_size(tab, 1) == 21
  tab.press("backspace")
  expect inked_rows(tab, 1) == "Well... no." and tab.value(first) == "Well... no."
  tab.press("enter")
  expect tab.is_focused(css("#stage")) and tab.value(first) == "Well... no."
}

test "pasted breaks count, and one Undo takes them back" {
  tab = open_tab("/")
  before = bodies(tab)
  paste_over(tab, "Words of line 2", "Empty vessels\nmake the\nmost noise!")
  expect inked_rows(tab, 2) == "Empty vessels / make the / most noise!" and bodies(tab) == before
  tab.click("Undo")
  expect inked_rows(tab, 2) == "Empty vessels / make the most / noise!"
}

test "spare breaks make no empty row, and stay in the script" {
  tab = open_tab("/")
  words = css("#paper .words[data-line='1'] > .word")
  paste_over(tab, first, "Well...\nno.")
  plain = tab.bounding_boxes(words)
  paste_over(tab, first, "\nWell... \n\n no.\n")
  tab.reload()
  expect tab.bounding_boxes(words) == plain and tab.value(first) == "\nWell... \n\n no.\n"
  paste_over(tab, first, "Well... no.\n")
  expect inked_rows(tab, 1) == "Well... no."
  paste_over(tab, first, "\n")
  expect tab.count(words) == 0 and tab.count(css(".ellipsis")) == 1 and tab.value(first) == "\n"
}

// The tops of the words in an SVG's second panel, which starts with the seven of `fences`.
fn tops_in(svg: Str) -> List<Text> {
  words = svg.split_text("<svg x=").list()[2].split_text(`class="word"`).list()[1..8]
  words.map(word => Text(word.split_text("translate(").list()[1].cut(')').0.cut(' ').1 else ""))
}

fn expect_fences_in_panel_2(tab: BrowserTab) {
  choose_panel(tab, 2)
  expect tab.value(first) == fences and inked_rows(tab, id_of(tab, 1)) == fences_in_rows
}

test "breaks go with their line to another panel, a file, the browser and a picture" {
  set_time_limit(2m)
  tab = open_tab("/")
  paste_over(tab, first, fences)
  split_at(tab, 2)
  choose_panel(tab, 1)
  expect inked_rows(tab, 1) == fences_in_rows
  send(tab, 1, "next")
  expect_fences_in_panel_2(tab)
  tab.click("Save strip")
  tab.click("New strip")
  open_file(tab, tab.downloads()[0].body)
  expect_fences_in_panel_2(tab)
  tab.reload()
  expect_fences_in_panel_2(tab)
  tab.click("Save SVG")
  wait(1s)
  expect tops_in(tab.downloads()[1].text())
    == ["-433", "-433", "-144", "-144", "-144", "145", "145"]
}

const break_button = "Start a new row in line 1"

test "on a phone, a tap puts a break at the cursor, and typing goes on from just after it" {
  tab = touch_screen(390, 800)
  tab.type(first, "Well... no.")
  for _ in 0..3 { tab.press("left") }
  tab.tap(break_button)
  expect inked_rows(tab, 1) == "Well... / no." and tab.is_focused(first)
  for key in ["o", "h", "space"] { tab.press(key) }
  expect tab.value(first) == "Well... \noh no."
  expect tab.has_text(css(".tips"), "press Shift+Enter or the line’s ↵ button")
}

fn put_break(tab: BrowserTab, is_by_button: Bool) {
  if is_by_button { tab.click(break_button) } else { tab.press("shift+enter") }
}

test "a break takes the place of what's selected, after letters of any kind" {
  tab = open_tab("/")
  paste_over(tab, first, "é😠 нет no")
  for key in ["left", "left", "shift+left"] { tab.press(key) }
  put_break(tab, each(true, false))
  tab.press("x")
  expect tab.value(first) == "é😠 нет\nxno"
}

test "the break button finds the cursor where it was left, though the focus has gone" {
  tab = open_tab("/")
  tab.type(first, "Oh no")
  for key in ["left", "left", "escape"] { tab.press(key) }
  tab.focus("Words of line 2")
  tab.click(break_button)
  tab.press("x")
  expect tab.value(first) == "Oh \nxno"
}

test "a break is undone with the run of typing that it's in" {
  tab = open_tab("/")
  tab.type(first, "")
  tab.press_in(first, "a")
  put_break(tab, each(true, false))
  tab.press("b")
  expect inked_rows(tab, 1) == "a / b"
  tab.click("Undo")
  expect tab.value(first) == ""
  tab.click("Redo")
  expect inked_rows(tab, 1) == "a / b"
}

test "a break counts toward the 300 characters" {
  is_by_button = each(true, false)
  tab = open_tab("/")
  text = "nag ".repeat(74) + "nag"
  paste_over(tab, first, text)
  put_break(tab, is_by_button)
  expect tab.value(first) == text + "\n" and tab.count(css(".toast")) == 0
  put_break(tab, is_by_button)
  expect tab.value(first) == text + "\n" and tab.has_text(css(".toast"), "300 characters at most")
}
