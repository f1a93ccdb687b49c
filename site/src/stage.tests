import test_tabs { BrowserTab, css, open_tab }
import ./page_helpers { balloon_count, blank_panel, draw, inked_words, place_of, swipe }
import ./stroke_helpers { Hand }

with test_tabs

test "after Enter or a drag, Backspace and letters go to the end of the balloon's words" {
  tab = blank_panel()
  draw(tab, Hand {})
  tab.type("Speaker of line 1", "Mrs. Quince")
  tab.type("Words of line 1", "Good fencez")
  for key in ["enter", "backspace", "s"] { tab.press(key) }
  expect inked_words(tab, 1) == ["Good", "fences"]
  swipe(tab, (6000.0, 2000.0), (4000.0, 2000.0))
  expect tab.is_focused(css("#stage"))
  tab.press("!")
  expect inked_words(tab, 1) == ["Good", "fences!"]
  for key in ["escape", "delete"] { tab.press(key) }
  expect balloon_count(tab) == 0
}

test "Backspace deletes a balloon that has no words" {
  tab = blank_panel()
  draw(tab, Hand {})
  tab.type("Words of line 1", each("", " "))
  for key in ["escape", "backspace"] { tab.press(key) }
  expect balloon_count(tab) == 0
}

type Leaving = enter | escape | nudge | drag | flick

// The caret is left at the start of the words, so that it has to be moved.
fn leave_first_line(tab: BrowserTab, how: Leaving) {
  tab.press_in("Words of line 1", "ctrl+home")
  match how {
    :enter => tab.press("enter")
    :escape => tab.press("escape")
    :nudge => for key in ["escape", "down"] { tab.press(key) }
    :drag => swipe(tab, (2300.0, 1300.0), (2300.0, 1400.0))
    :flick => swipe(tab, (3900.0, 1400.0), (3500.0, 2300.0))
  }

  expect tab.is_focused(css("#stage"))
}

test "however she left a line, a key that types or erases does what it would at the end of it" {
  set_time_limit(3m)
  how = each(Leaving.enter, :escape, :nudge, :drag, :flick)
  tab = open_tab("/")
  tab.type("Words of line 1", "Ha")
  tab.paste("Words of line 1", "😠")
  for (key, text) in [
    ("backspace", "Ha"),
    ("space", "Ha "),
    ("shift+b", "Ha B"),
    ("é", "Ha Bé"),
    ("7", "Ha Bé7"),
    ("shift+backspace", "Ha Bé"),
  ] {
    leave_first_line(tab, how)
    tab.press(key)
    expect tab.value("Words of line 1") == text and tab.is_focused("Words of line 1")
  }

  expect balloon_count(tab) == 4 and inked_words(tab, 1) == ["Ha", "Bé"]
}

test "holding Backspace erases the words, and stops short of their balloon" {
  tab = open_tab("/")
  tab.type("Words of line 1", "Ha")
  tab.press("enter")
  tab.key_down("backspace")
  for _ in 0..4 { tab.key_repeat("backspace") }
  expect tab.value("Words of line 1") == "" and balloon_count(tab) == 4
}

test "a shortcut, or a key that types nothing, leaves the words and the focus alone" {
  tab = open_tab("/")
  tab.type("Words of line 1", "Ha")
  tab.press("enter")
  for key in ["ctrl+b", "meta+b", "alt+b", "ctrl+backspace", "shift", "home", "escape"] {
    tab.press(key)
    expect tab.value("Words of line 1") == "Ha" and tab.is_focused(css("#stage"))
  }
}

test "the keys move and delete the balloon that's selected" {
  tab = open_tab("/")
  tab.press_in("Words of line 1", "right")
  expect place_of(tab, 1) == "translate(2300 1300)"
  for key in ["escape", "right", "shift+right", "down"] { tab.press(key) }
  expect place_of(tab, 1) == "translate(2900 1400)"
  tab.press("delete")
  tab.press("delete")
  expect balloon_count(tab) == 3
  tab.press("ctrl+z")
  tab.press("ctrl+z")
  expect place_of(tab, 1) == "translate(2300 1300)" and tab.is_disabled("Undo")
}
