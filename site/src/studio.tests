import test_tabs { css, open_tab }
import ./page_helpers {
  balloon_count, blank_panel, draw, inked_words, on_desk, pictured, place_of, straight, swipe,
  trace_stroke,
}
import ./stroke_helpers { Hand }

with test_tabs

test "a balloon is carried by its middle, and one Undo takes it back" {
  tab = open_tab("/")
  swipe(tab, (2300.0, 1300.0), (4300.0, 1300.0))
  moved = place_of(tab, 1)
  expect moved != "translate(2300 1300)" and tab.value("Speaker of line 1") == "quince"
  tab.click("Undo")
  expect place_of(tab, 1) == "translate(2300 1300)" and tab.is_disabled("Undo")
  tab.click("Redo")
  expect place_of(tab, 1) == moved and tab.is_disabled("Redo")
  swipe(tab, (4300.0, 1300.0), (3300.0, 1300.0))
  last_place = place_of(tab, 1)
  tab.reload()
  expect last_place != moved and place_of(tab, 1) == last_place
}

test "a flick from the rim turns the tail, and doesn't move the balloon" {
  tab = open_tab("/")
  swipe(tab, (3900.0, 1400.0), (4700.0, 1900.0))
  expect place_of(tab, 1) == "translate(2300 1300)" and tab.value("Speaker of line 1") == "bramble"
}

test "Escape puts a carried balloon back, and leaves nothing to undo" {
  tab = open_tab("/")
  trace_stroke(tab, straight((2300.0, 1300.0), (4300.0, 1300.0)))
  expect place_of(tab, 1) != "translate(2300 1300)"
  tab.press("escape")
  tab.point_at(css("#paper"), 4500.0, 1300.0)
  tab.pointer_up()
  expect place_of(tab, 1) == "translate(2300 1300)" and tab.is_disabled("Undo")
}

test "a balloon that's carried onto another merges only while they have one speaker" {
  tab = open_tab("/")
  swipe(tab, (4700.0, 3300.0), (4000.0, 2400.0))
  expect tab.count(css("#paper .chain")) == 3
    and tab.count(css("#paper .tail")) == 3
    and balloon_count(tab) == 4
  tab.type("Speaker of line 3", "Mr. Bramble")
  expect tab.count(css("#paper .chain")) == 4 and tab.count(css("#paper .tail")) == 4
  tab.type("Speaker of line 3", "Mrs. Quince")
  expect tab.count(css("#paper .chain")) == 3
}

test "the keys move and delete the balloon that's selected" {
  tab = open_tab("/")
  tab.press_in("Words of line 1", "right")
  expect place_of(tab, 1) == "translate(2300 1300)"
  for key in ["escape", "right", "shift+right", "down"] { tab.press(key) }
  expect place_of(tab, 1) == "translate(2900 1400)"
  tab.press("delete")
  tab.press("delete")
  expect balloon_count(tab) == 3
  tab.press("ctrl+z")
  tab.press("ctrl+z")
  expect place_of(tab, 1) == "translate(2300 1300)" and tab.is_disabled("Undo")
}

test "Undo works from a field, and takes back a burst of typing and then the loop" {
  tab = blank_panel()
  draw(tab, Hand {})
  for key in ["b", "a", "h"] { tab.press(key) }
  tab.press("ctrl+z")
  expect inked_words(tab, 1).is_empty()
    and tab.value("Words of line 1") == ""
    and balloon_count(tab) == 1
  tab.press("ctrl+z")
  expect balloon_count(tab) == 0
  tab.press("ctrl+z")
  expect balloon_count(tab) == 4
  tab.press("ctrl+shift+z")
  expect balloon_count(tab) == 0
}

test "Undo brings back words that were typed and then typed over" {
  tab = blank_panel()
  tab.click("Add a ready-made speech balloon")
  for key in ["b", "a", "h", "ctrl+a", "o", "h"] { tab.press(key) }
  expect tab.value("Words of line 1") == "oh"
  tab.press("ctrl+z")
  expect tab.value("Words of line 1") == "bah"
}

type Few = Int where 0 <= it <= 2
data Splice { at: u8, erased: Few, added: Few }
type Splices = List<Splice> where it.size <= 13

test "every letter that was typed is in some line that Undo goes back to" (splices: Splices) {
  set_time_limit(2m)
  tab = blank_panel()
  tab.click("Add a ready-made speech balloon")
  var text = "", typed = ""
  for splice in splices {
    // No letter is typed twice, so that one can't pass for another.
    letters = "abcdefghijklmnopqrstuvwxyz"[typed.size..typed.size + splice.added]
    at = Int(splice.at) % (text.size + 1)
    text = text[..at] + letters + text[min(at + splice.erased, text.size)..]
    typed.add(letters)
    tab.press("ctrl+a")
    if text.is_empty() { tab.press("backspace") } else { tab.paste("Words of line 1", text) }
    expect tab.value("Words of line 1") == text
  }

  var recovered = ""
  while balloon_count(tab) == 1 {
    recovered.add(tab.value("Words of line 1"))
    tab.click("Undo")
  }

  expect typed.chars.all(letter => recovered.chars.has(letter))
}

test "a run of erasing is one step, as a run of typing is" {
  tab = open_tab("/")
  tab.type("Words of line 1", "Nice day")
  for key in ["backspace", "backspace", "backspace", "h", "a", "t"] { tab.press(key) }
  for text in ["Nice ", "Nice day"] {
    tab.press("ctrl+z")
    expect tab.value("Words of line 1") == text
  }
}

test "typing over words ends the run of typing, even if the new words are refused" {
  tab = blank_panel()
  tab.click("Add a ready-made speech balloon")
  for key in ["o", "h", "ctrl+a"] { tab.press(key) }
  tab.paste("Words of line 1", "nag ".repeat(76))
  for key in ["ctrl+end", "!"] { tab.press(key) }
  expect tab.value("Words of line 1") == "oh!"
  tab.press("ctrl+z")
  expect tab.value("Words of line 1") == "oh"
}

test "Undo keeps the last 500 steps, and Ctrl+Y redoes one" {
  set_time_limit(3m)
  tab = open_tab("/")
  tab.click("Add a panel")
  for _ in 0..250 {
    tab.click("Move this panel earlier")
    tab.click("Move this panel later")
  }

  for _ in 0..500 {
    expect tab.is_enabled("Undo")
    tab.click("Undo")
  }

  sample: List<Text> = ["Good", "Empty", "So", "Least"]
  expect tab.is_disabled("Undo") and pictured(tab) == [sample, []]
  tab.press("ctrl+y")
  expect pictured(tab) == [[], sample] and on_desk(tab) == "Panel 1 of 2"
}
