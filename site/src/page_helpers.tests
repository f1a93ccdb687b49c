// Helpers for the page tests: what a person does at the page, and what she sees there.
import json
import test_tabs { BrowserTab, css, open_blank_tab, open_tab, wait }
import ./balloon { Line }
import ./panel_helpers { line_at }
import ./saved_panel { SavedPanel }
import ./saved_strip { SavedStrip }
import ./stroke { Sample }
import ./stroke_helpers { Hand, flicked }
import ./vector { Vector }

pub fn blank_panel() -> BrowserTab {
  tab = open_tab("/")
  tab.click("New strip")
  tab
}

pub fn tab_with_saved(text: Str) -> BrowserTab {
  tab = open_blank_tab()
  tab.store(:local, "panel", text)
  tab.visit("/")
  tab
}

// The browser has kept these lines, as it did before there were strips.
pub fn tab_with_lines(lines: [Line]) -> BrowserTab {
  tab_with_saved(json.encode(SavedPanel { lines }))
}

pub fn tab_with_panels(panels: [SavedPanel]) -> BrowserTab {
  tab_with_saved(json.encode(SavedStrip { panels }))
}

pub fn touch_screen(width: Int, height: Int) -> BrowserTab {
  tab = open_blank_tab()
  tab.add_touch_screen()
  tab.resize(width, height)
  tab.visit("/")
  tab
}

// Follows a stroke at its own pace, and leaves the pointer down.
pub fn trace_stroke(tab: BrowserTab, stroke: [Sample]) {
  for i, sample in stroke {
    if i > 0 {
      wait(Duration.from_ms((sample.time_ms - stroke[i - 1].time_ms).to_int_clamped(0, 1000)))
    }

    tab.point_at(css("#paper"), sample.at.x, sample.at.y)
    if i == 0 { tab.pointer_down() }
  }
}

pub fn draw(tab: BrowserTab, hand: Hand) {
  trace_stroke(tab, Hand { ..hand, samples: 40 }.stroke())
  tab.pointer_up()
}

pub fn straight(from: (F64, F64), to: (F64, F64)) -> List<Sample> {
  flicked([Sample { at: Vector { x: from.0, y: from.1 }, time_ms: 0.0 }], Vector {
    x: to.0,
    y: to.1,
  })
}

pub fn swipe(tab: BrowserTab, from: (F64, F64), to: (F64, F64)) {
  trace_stroke(tab, straight(from, to))
  tab.pointer_up()
}

// The words that are inked in the balloon with this id, in the order that they're drawn.
pub fn inked_words(tab: BrowserTab, id: Int) -> List<Text> {
  word = "#paper .words[data-line='{id}'] > .word"
  List.filled_by(tab.count(css(word)), i => tab.name_of(css("{word}:nth-of-type({i + 1})")))
}

// The rows that are inked in that balloon, from the top, with " / " between them.
pub fn inked_rows(tab: BrowserTab, id: Int) -> Text {
  var rows = Map<Int, List<Text>>()
  for i, word in inked_words(tab, id) {
    top = word_placing(tab, id, i + 1).cut(' ').1?.cut(')').0.to_int() else panic("it has no top")
    rows.get_or_insert(top, []).push(word)
  }

  expect rows.keys() == rows.keys().sorted()
  rows.values().map(row => row.join(" ")).join(" / ")
}

pub fn letter_size(tab: BrowserTab, id: Int) -> Int {
  word_placing(tab, id, 1).cut_last('(').1?.strip_suffix(")")?.to_int()
    else panic("it has no scale")
}

fn word_placing(tab: BrowserTab, id: Int, number: Int) -> Text {
  tab.attribute(css("#paper .words[data-line='{id}'] > .word:nth-of-type({number})"), "transform")
    else panic("there's no word")
}

pub fn place_of(tab: BrowserTab, id: Int) -> Text? {
  tab.attribute(css("#paper .words[data-line='{id}']"), "transform")
}

pub fn balloon_count(tab: BrowserTab) -> Int { tab.count(css("#paper .body")) }

// The numbers on the balloons, in the script's order. The script has to show the same.
pub fn numbers(tab: BrowserTab) -> List<Text> {
  expect tab.texts(css(".badge-pin")) == tab.texts(css(".read-at"))
  tab.texts(css(".badge-pin"))
}

pub fn choose_panel(tab: BrowserTab, number: Int) {
  tab.click(css("[role=tab]:nth-child({number})"))
}

pub fn on_desk(tab: BrowserTab) -> Text { tab.texts(css("#overview-title"))[0] }

// The first word of each line of the script.
pub fn cues(tab: BrowserTab) -> List<Text> {
  List.filled_by(balloon_count(tab), i => Text(tab.value("Words of line {i + 1}").cut(' ').0))
}

// The first word of each balloon in each small picture.
pub fn pictured(tab: BrowserTab) -> List<List<Text>> {
  List.filled_by(tab.count(css("[role=tab]")), at => {
    words = "#artwork-{at + 1} > .words"
    List.filled_by(tab.count(css(words)), i => {
      word = css("#artwork-{at + 1} > :nth-child({i + 1} of .words) > .word:first-child")
      tab.attribute(word, "aria-label") else ""
    })
  })
}

pub fn split_at(tab: BrowserTab, line: Int) {
  tab.click("Move line {line} to another panel")
  tab.click("Start a new panel here")
}

pub fn send(tab: BrowserTab, line: Int, way: Str) {
  tab.click("Move line {line} to another panel")
  tab.click("Send to the {way} panel")
}

pub fn open_file(tab: BrowserTab, contents: [u8]) {
  tab.add_file("chosen", "application/json", contents)
  tab.type(css("input[type=file]"), "chosen")
  wait(1s)
}

pub fn paste_over(tab: BrowserTab, field: Str, text: Str) {
  tab.press_in(field, "ctrl+a")
  tab.paste(field, text)
}

// The id of a line, from its place in the script.
pub fn id_of(tab: BrowserTab, line: Int) -> Int {
  tab.attribute("Words of line {line}", "id")?.strip_prefix("words-")?.to_int()
    else panic("the field has no id")
}

// The words, speaker and temper of each line.
pub fn script_of(tab: BrowserTab) -> List<(Text, Text, Text)> {
  List.filled_by(balloon_count(tab), i => {
    line = "of line {i + 1}"
    (tab.value("Words {line}"), tab.value("Speaker {line}"), tab.value("Temper {line}"))
  })
}

// Each panel has one line, with one of these words.
pub fn strip_saying(words: [Text]) -> BrowserTab {
  panels =
    words.map(text => SavedPanel { lines: [Line { ..line_at(1, 3000, 1500, :quince), text }] })
  tab_with_panels(panels)
}
