import test_tabs { css, open_tab, role }
import ./page_helpers {
  balloon_count, blank_panel, choose_panel, cues, draw, inked_words, on_desk, pictured, split_at,
  strip_saying,
}
import ./stroke_helpers { Hand }

with test_tabs

test "Undo works from a field, and takes back a burst of typing and then the loop" {
  tab = blank_panel()
  draw(tab, Hand {})
  for key in ["b", "a", "h"] { tab.press(key) }
  tab.press("ctrl+z")
  expect inked_words(tab, 1).is_empty()
    and tab.value("Words of line 1") == ""
    and balloon_count(tab) == 1
  tab.press("ctrl+z")
  expect balloon_count(tab) == 0
  tab.press("ctrl+z")
  expect balloon_count(tab) == 4
  tab.press("ctrl+shift+z")
  expect balloon_count(tab) == 0
}

test "Undo brings back words that were typed and then typed over" {
  tab = blank_panel()
  tab.click("Add a ready-made speech balloon")
  for key in ["b", "a", "h", "ctrl+a", "o", "h"] { tab.press(key) }
  expect tab.value("Words of line 1") == "oh"
  tab.press("ctrl+z")
  expect tab.value("Words of line 1") == "bah"
}

type Few = Int where 0 <= it <= 2
data Splice { at: u8, erased: Few, added: Few }
type Splices = List<Splice> where it.size <= 13

test "every letter that was typed is in some line that Undo goes back to" (splices: Splices) {
  set_time_limit(2m)
  tab = blank_panel()
  tab.click("Add a ready-made speech balloon")
  var text = "", typed = ""
  for splice in splices {
    // No letter is typed twice, so that one can't pass for another.
    letters = "abcdefghijklmnopqrstuvwxyz"[typed.size..typed.size + splice.added]
    at = Int(splice.at) % (text.size + 1)
    text = text[..at] + letters + text[min(at + splice.erased, text.size)..]
    typed.add(letters)
    tab.press("ctrl+a")
    if text.is_empty() { tab.press("backspace") } else { tab.paste("Words of line 1", text) }
    expect tab.value("Words of line 1") == text
  }

  var recovered = ""
  while balloon_count(tab) == 1 {
    recovered.add(tab.value("Words of line 1"))
    tab.click("Undo")
  }

  expect typed.chars.all(letter => recovered.chars.has(letter))
}

test "a run of erasing is one step, as a run of typing is" {
  tab = open_tab("/")
  tab.type("Words of line 1", "Nice day")
  for key in ["backspace", "backspace", "backspace", "h", "a", "t"] { tab.press(key) }
  for text in ["Nice ", "Nice day"] {
    tab.press("ctrl+z")
    expect tab.value("Words of line 1") == text
  }
}

test "typing over words ends the run of typing, even if the new words are refused" {
  tab = blank_panel()
  tab.click("Add a ready-made speech balloon")
  for key in ["o", "h", "ctrl+a"] { tab.press(key) }
  tab.paste("Words of line 1", "nag ".repeat(76))
  for key in ["ctrl+end", "!"] { tab.press(key) }
  expect tab.value("Words of line 1") == "oh!"
  tab.press("ctrl+z")
  expect tab.value("Words of line 1") == "oh"
}

test "Undo keeps the last 500 steps, and Ctrl+Y redoes one" {
  set_time_limit(3m)
  tab = open_tab("/")
  tab.click("Add a panel")
  for _ in 0..250 {
    tab.click("Move this panel earlier")
    tab.click("Move this panel later")
  }

  for _ in 0..500 {
    expect tab.is_enabled("Undo")
    tab.click("Undo")
  }

  sample: List<Text> = ["Good", "Empty", "So", "Least"]
  expect tab.is_disabled("Undo") and pictured(tab) == [sample, []]
  tab.press("ctrl+y")
  expect pictured(tab) == [[], sample] and on_desk(tab) == "Panel 1 of 2"
}

test "typing in two panels is two steps, and each changes only its own picture" {
  tab = strip_saying(["A", "B"])
  tab.paste("Words of line 1", "h")
  choose_panel(tab, 2)
  tab.paste("Words of line 1", "ah")
  expect pictured(tab) == [["Ah"], ["Bah"]]
  tab.click("Undo")
  expect pictured(tab) == [["Ah"], ["B"]]
}

type Change = click(Text) | write

test "wherever she has looked since, Undo and Redo show a panel that they changed" {
  (change, after) = each(
    (Change.write, "Panel 2 of 4"),
    (Change.click("Add a panel"), "Panel 3 of 5"),
    (Change.click("Move this panel later"), "Panel 3 of 4"),
    (Change.click("Delete this panel"), "Panel 2 of 3"),
    (Change.click("New strip"), "Panel 1 of 1"),
  )
  tab = strip_saying(["A", "B", "C", "D"])
  choose_panel(tab, 2)
  match change {
    :click(control) => tab.click(control)
    :write => tab.paste("Words of line 1", "ah")
  }

  changed = pictured(tab)
  for _ in 0..2 {
    choose_panel(tab, 1)
    tab.click("Undo")
    expect pictured(tab) == [["A"], ["B"], ["C"], ["D"]] and on_desk(tab) == "Panel 2 of 4"
    expect tab.is_disabled("Undo")
    choose_panel(tab, 4)
    tab.click("Redo")
    expect pictured(tab) == changed and on_desk(tab) == after
  }
}

test "Undo is one history for the strip, which stops at six panels" {
  tab = open_tab("/")
  split_at(tab, 3)
  tab.focus("Words of line 2")
  for key in ["ctrl+end", "space", "shift+h", "a", "!"] { tab.press(key) }
  expect tab.value("Words of line 2") == "Least said, soonest mended. Ha!"
  choose_panel(tab, 1)
  tab.click("Undo")
  expect on_desk(tab) == "Panel 2 of 2"
    and tab.value("Words of line 2") == "Least said, soonest mended."
  tab.click("Delete this panel")
  expect cues(tab) == ["Good", "Empty"] and tab.is_disabled("Delete this panel")
  tab.click("Undo")
  expect cues(tab) == ["So", "Least"]
  for _ in 0..4 { tab.click("Add a panel") }
  expect tab.count(css("[role=tab]")) == 6 and tab.is_disabled("Add a panel")
  choose_panel(tab, 2)
  tab.click("Move line 2 to another panel")
  expect tab.is_disabled("Start a new panel here")
}
