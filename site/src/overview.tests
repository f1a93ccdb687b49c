import test_tabs { css, open_tab, role }
import ./page_helpers { choose_panel, cues, numbers, on_desk, pictured, strip_saying, touch_screen }

with test_tabs

test "a panel is added after the current one, up to six" {
  tab = strip_saying(["A", "B"])
  tab.click("Add a panel")
  expect pictured(tab) == [["A"], [], ["B"]] and on_desk(tab) == "Panel 2 of 3"
  expect cues(tab).is_empty()
  for _ in 0..3 { tab.click("Add a panel") }
  expect on_desk(tab) == "Panel 5 of 6" and tab.is_disabled("Add a panel")
}

test "a panel that's moved stays on the desk, and its numbers follow its place" {
  tab = strip_saying(["A", "B", "C"])
  expect tab.is_disabled("Move this panel earlier")
  for _ in 0..2 { tab.click("Move this panel later") }
  expect pictured(tab) == [["B"], ["C"], ["A"]] and cues(tab) == ["A"] and numbers(tab) == ["3"]
  expect tab.is_disabled("Move this panel later")
  tab.click("Move this panel earlier")
  expect pictured(tab) == [["B"], ["A"], ["C"]] and cues(tab) == ["A"] and numbers(tab) == ["2"]
}

test "a deleted panel gives way to the next, or else the last, and the only one stays" {
  tab = strip_saying(["A", "B", "C"])
  choose_panel(tab, 2)
  tab.click("Delete this panel")
  expect pictured(tab) == [["A"], ["C"]] and cues(tab) == ["C"]
  tab.click("Delete this panel")
  expect pictured(tab) == [["A"]] and cues(tab) == ["A"] and tab.is_disabled("Delete this panel")
}

test "the sample fills only the current panel, and a new strip is one empty panel" {
  tab = strip_saying(["A"])
  tab.click("Add a panel")
  expect tab.is_enabled("New strip")
  tab.click("Bring back the sample quarrel")
  expect pictured(tab) == [["A"], ["Good", "Empty", "So", "Least"]]
  tab.click("New strip")
  expect pictured(tab) == [[]] and tab.is_disabled("New strip")
}

test "numbers carry on in the notes, and a picture is marked while its panel has any" {
  tab = strip_saying(["A"])
  tab.click("Add a panel")
  tab.click("Bring back the sample quarrel")
  expect numbers(tab) == ["2", "3", "4", "5"] and tab.count(css(".mark")) == 0
  tab.type("Speaker of line 4", "Nobody")
  expect tab.has_text(css(".notes"), "Balloon 5 has no tail")
  choose_panel(tab, 1)
  expect tab.is_visible(role(:tab, "Panel 2 has a note")) and tab.count(css(".mark")) == 1
  expect tab.count(css(".note")) == 0
  choose_panel(tab, 2)
  tab.press_in("Move Empty vessels make the most noise!", "space")
  for key in ["up", "space"] { tab.press(key) }
  expect tab.has_text(css(".mixup"), "“Good fences make good…” (2) comes before")
  expect tab.is_visible(role(:tab, "Panel 2 has a warning")) and tab.count(css(".mark")) == 1
}

test "the arrow keys choose a panel, which is no step of Undo and isn't saved" {
  tab = strip_saying(["A", "B", "C"])
  saved = tab.stored(:local, "panel")
  tab.press_in(role(:tab, "Panel 1"), "right")
  expect cues(tab) == ["B"] and tab.is_focused(role(:tab, "Panel 2"))
  expect tab.is_disabled("Undo") and tab.stored(:local, "panel") == saved
}

test "six pictures fit a laptop's first screen with the desk and the cards, and fit a phone" {
  tab = open_tab("/")
  for _ in 0..5 { tab.click("Add a panel") }
  choose_panel(tab, 1)
  tab.resize(1280, 720)
  boxes = tab.bounding_boxes(css("[role=tab], #paper, .temper-card, .script li, .note"))
  expect boxes.size == 6 + 1 + 4 + 4 + 1
  for i, box in boxes {
    expect box.y + box.height <= 720.0 and not boxes[..i].any(other => other.overlaps(box))
  }

  tab.resize(320, 740)
  expect not tab.overflows_horizontally(css("html, .overview"))
  expect tab.bounding_boxes(css("[role=tab]")).all(box => min(box.width, box.height) >= 24.0)
}

test "on a touch screen, whose buttons are larger, the toolbar and the panel buttons still fit a phone" {
  tab = touch_screen(each(320, 360), 740)
  tab.tap("Add a panel")
  tab.tap(role(:tab, "Panel 1"))
  expect on_desk(tab) == "Panel 1 of 2"
  expect not tab.overflows_horizontally(css("html, .tools, .overview, .overview h2"))
}
