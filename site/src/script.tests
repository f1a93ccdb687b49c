import random
import test_tabs { BoundingBox, BrowserTab, css, open_tab, role }
import ./alphabet { glyph_for }
import ./cast { Speaker }
import ./page_helpers { balloon_count, blank_panel, draw, id_of, inked_words, place_of, swipe }
import ./stroke_helpers { Hand }

with test_tabs

fn is_within(inner: BoundingBox, outer: BoundingBox) -> Bool {
  outer.x < inner.x
    and inner.x + inner.width < outer.x + outer.width
    and outer.y < inner.y
    and inner.y + inner.height < outer.y + outer.height
}

test "after a loop and after its flick, what's typed goes into that balloon" {
  tab = blank_panel()
  draw(tab, Hand {})
  expect tab.is_focused("Words of line 1") and tab.value("Speaker of line 1") == ""
  swipe(tab, (7000.0, 2500.0), (7800.0, 3300.0))
  expect tab.is_focused("Words of line 1") and tab.value("Speaker of line 1") == "bramble"
  tab.press("h")
  tab.press("a")
  tab.press("enter")
  expect inked_words(tab, 1) == ["ha"] and tab.is_focused(css("#stage"))
}

test "every word is inked once and in order, whatever it's written in" {
  tab = open_tab("/")
  tab.type("Words of line 1", "  No, no,  NO <b>& нет 😠 café ")
  expect inked_words(tab, 1) == ["No,", "no,", "NO", "<b>&", "нет", "😠", "café"]
  expect tab.texts(css("#paper .words text")) == ["<B>&", "НЕТ", "😠"]
  expect inked_words(tab, 4) == ["Least", "said,", "soonest", "mended."]
}

test "as the browser lays them out, words are inside a balloon that has grown, and in reading order" {
  tab = open_tab("/")
  body = css("#paper .chain[data-line='3'] .body")
  before = tab.bounding_box(body)
  tab.type(
    "Words of line 3",
    "A rolling stone gathers no moss, which is more than I can say for your doorstep",
  )
  expect tab.bounding_box(body).width > before.width + 10.0
  words = tab.bounding_boxes(css("#paper .words[data-line='3'] > .word"))
  expect words.size == 16 and words.all(word => is_within(word, tab.bounding_box(body)))
  for i in 1..words.size {
    (previous, word) = (words[i - 1], words[i])
    is_level = (word.y - previous.y).abs() < 3.0
    expect if is_level {
      word.x > previous.x + previous.width
    } else {
      word.y > previous.y + previous.height
    }
  }
}

test "words that are refused don't stay in the field" {
  tab = open_tab("/")
  tab.type("Words of line 4", "")
  tab.paste("Words of line 4", "nag ".repeat(76))
  expect tab.has_text(css(".toast"), "300 characters at most")
  expect tab.value("Words of line 4") == "" and inked_words(tab, 4).is_empty()
}

test "a line's temper and speaker can be chosen, and it can be deleted" {
  tab = open_tab("/")
  tab.type("Temper of line 3", "shouts")
  expect tab.is_visible(role(:img, "Mrs. Quince, shouting"))
  tab.type("Speaker of line 4", "Nobody")
  expect tab.count(css("#paper .tail")) == 3
  tab.click("Delete line 2")
  expect balloon_count(tab) == 3 and inked_words(tab, 2).is_empty()
  expect tab.value("Words of line 2") == "So I hear, dear. So does the whole lane."
}

test "clicking a balloon goes to its words, and clicking the sky leaves it" {
  tab = open_tab("/")
  swipe(tab, (8900.0, 1600.0), (8900.0, 1600.0))
  expect tab.is_focused("Words of line 2") and tab.count(css(".crop-marks")) == 1
  expect tab.is_visible(role(:img, "Mr. Bramble, shouting"))
  swipe(tab, (5500.0, 800.0), (5500.0, 800.0))
  expect tab.count(css(".crop-marks")) == 0
}

test "any balloon of the sample can take a full speech, and the others keep their words" {
  tab = open_tab("/")
  line = each(1, 2, 3, 4)
  tab.type("Words of line {line}", "")
  tab.paste("Words of line {line}", "Fine words butter no parsnips ".repeat(10))
  expect inked_words(tab, line).size == 50 and tab.count(css(".toast")) == 0
  expect tab.count(css("#paper .word")) == 50 + 26 - [7, 6, 9, 4][line - 1]
}

test "a word is inked with its own letters, each in its place" {
  tab = open_tab("/")
  tab.type("Words of line 1", "Lit")
  letter = "#paper .words[data-line='1'] path"
  expect List.filled_by(3, i => tab.attribute(css("{letter}:nth-child({i + 1})"), "d"))
    == ['L', 'I', 'T'].map(c => glyph_for(c)?.strokes)
  boxes = tab.bounding_boxes(css(letter))
  expect boxes.size == 3 and boxes[0].x + boxes[0].width < boxes[1].x < boxes[2].x
}

test "only a whisper's outline is dashed" {
  tab = open_tab("/")
  dashed = List.filled_by(
    4,
    i => tab.count(css("#paper .chain[data-line='{i + 1}'] [stroke-dasharray^='130']")),
  )
  expect dashed == [0, 0, 2, 0]
}

test "a line of Hebrew is inked from the right" {
  tab = open_tab("/")
  tab.type("Words of line 1", "שלום לך")
  words = tab.bounding_boxes(css("#paper .words[data-line='1'] > .word"))
  expect words.size == 2 and words[0].x > words[1].x + words[1].width
}

fn script_of(tab: BrowserTab) -> List<(Text, Text, Text)> {
  List.filled_by(balloon_count(tab), i => {
    line = "of line {i + 1}"
    (tab.value("Words {line}"), tab.value("Speaker {line}"), tab.value("Temper {line}"))
  })
}

test "making room keeps the rest of the script, and one Undo puts everything back" {
  tab = open_tab("/")
  places = List.filled_by(4, i => place_of(tab, i + 1))
  before = script_of(tab)
  tab.click("Add a ready-made speech balloon")
  tab.paste("Words of line 5", "a".repeat(200))
  expect List.filled_by(4, i => place_of(tab, i + 1)) != places
  expect script_of(tab) == before + [("a".repeat(200), "quince", "speech")]
  tab.click("Undo")
  expect List.filled_by(4, i => place_of(tab, i + 1)) == places
  expect script_of(tab) == before + [("", "quince", "speech")]
}

test "where no room can be made, the page says so, and every line and balloon stays as it was" {
  tab = open_tab("/")
  tab.click("Add a ready-made speech balloon")
  (places, before) = (List.filled_by(5, i => place_of(tab, i + 1)), script_of(tab))
  tab.paste("Words of line 5", "ﬄ".repeat(300))
  expect tab.has_text(css(".toast"), "There's no room for that")
  expect List.filled_by(5, i => place_of(tab, i + 1)) == places and script_of(tab) == before
}

type Edit = say | point | feel | lower | delete | reload

// Each seed makes every kind of edit twice, in its own order and on its own lines.
test "whatever is edited, the script and the inked words agree with a plain list" {
  set_time_limit(2m)
  var rng = random.new(each(0..4)), edits = Edit.all[..] + Edit.all
  rng.shuffle(edit edits)
  tab = open_tab("/")
  var model = script_of(tab)
  for step, kind in edits {
    at = rng.below(model.size - if kind == :lower { 1 } else { 0 })
    match kind {
      :say => {
        model[at].0 = "Tut {step}" + " and tut again".repeat(rng.below(8))
        tab.type("Words of line {at + 1}", "")
        tab.paste("Words of line {at + 1}", model[at].0)
      }
      :point => {
        speaker = Speaker.all[rng.below(2)]
        model[at].1 = speaker.name
        tab.type("Speaker of line {at + 1}", speaker.label)
      }
      :feel => {
        temper = Temper.all[rng.below(4)]
        model[at].2 = temper.name
        tab.type("Temper of line {at + 1}", temper.verb)
      }
      :lower => {
        tab.press_in("Move {model[at].0}", "space")
        for key in ["down", "space"] { tab.press(key) }
        model.swap(at, at + 1)
      }
      :delete => {
        _ = model.remove(at)
        tab.click("Delete line {at + 1}")
      }
      :reload => tab.reload()
    }

    expect script_of(tab) == model
    for i, (text, _, _) in model { expect inked_words(tab, id_of(tab, i + 1)).join(" ") == text }
  }
}
