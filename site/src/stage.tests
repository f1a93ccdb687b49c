import test_tabs { css }
import ./hands { Hand }
import ./tabs { balloon_count, blank_panel, draw, inked_words, swipe }

with test_tabs

test "after Enter or a drag, Backspace and letters go to the end of the balloon's words" {
  tab = blank_panel()
  draw(tab, Hand {})
  tab.type("Speaker of line 1", "Mrs. Quince")
  tab.type("Words of line 1", "Good fencez")
  for key in ["enter", "backspace", "s"] { tab.press(key) }
  expect inked_words(tab, 1) == ["Good", "fences"]
  swipe(tab, (6000.0, 2000.0), (4000.0, 2000.0))
  expect tab.is_focused(css("#stage"))
  tab.press("!")
  expect inked_words(tab, 1) == ["Good", "fences!"]
  for key in ["escape", "delete"] { tab.press(key) }
  expect balloon_count(tab) == 0
}

test "Backspace deletes a balloon that has no words" {
  tab = blank_panel()
  draw(tab, Hand {})
  tab.type("Words of line 1", each("", " "))
  for key in ["escape", "backspace"] { tab.press(key) }
  expect balloon_count(tab) == 0
}
