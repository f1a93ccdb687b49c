import test_tabs { becomes_true, css }
import ./page_helpers { balloon_count, blank_panel, draw, inked_words }
import ./stroke_helpers { Hand }

with test_tabs

test "the guide shows how the last loop was read" {
  tab = blank_panel()
  expect tab.texts(css(".gauge")) == ["Speed", "Jaggedness"] and tab.count(css(".lit")) == 0
  draw(tab, Hand { edge: :bumpy, seconds: 4.0 })
  expect tab.texts(css(".gauge")) == ["Speed slow", "Jaggedness rough"]
  expect tab.texts(css(".lit b")) == ["Think"]

  // Each bar ends on its own side of the notch, which is halfway along.
  notch = tab.bounding_boxes(css(".groove"))[0].width / 2.0
  expect becomes_true(1s, () => tab.bounding_boxes(css(".level"))[1].width > notch)
  expect tab.bounding_boxes(css(".level"))[0].width < notch
}

test "a quarrel can be staged with no drawing, and the neighbors take turns" {
  tab = blank_panel()
  tab.click("Add a ready-made speech balloon")
  tab.click("Add a ready-made shout balloon")
  expect balloon_count(tab) == 2 and tab.is_focused("Words of line 2")
  expect tab.value("Speaker of line 1") == "quince" and tab.value("Speaker of line 2") == "bramble"
  tab.click("Suggest a proverb for line 2")
  tab.click("Suggest a proverb for line 2")
  expect inked_words(tab, 2) == ["Silence", "is", "golden!", "Invest!"]
}
