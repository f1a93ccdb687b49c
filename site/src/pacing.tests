import test_tabs { css, open_tab }
import ./tabs { choose_panel, cues, numbers, on_desk, pictured, place_of, split_at }

test "a new panel starts at a line, with each balloon where it was, until one Undo" with test_tabs {
  tab = open_tab("/")
  split_at(tab, 3)
  expect pictured(tab) == [["Good", "Empty"], ["So", "Least"]] and on_desk(tab) == "Panel 2 of 2"
  expect cues(tab) == ["So", "Least"] and numbers(tab) == ["3", "4"]
  expect [place_of(tab, 3), place_of(tab, 4)] == ["translate(4700 3300)", "translate(6800 4900)"]
  choose_panel(tab, 1)
  expect cues(tab) == ["Good", "Empty"] and numbers(tab) == ["1", "2"]
  tab.click("Undo")
  expect pictured(tab) == [["Good", "Empty", "So", "Least"]] and tab.is_disabled("Undo")
}

test "a panel's first line doesn't offer to start one" with test_tabs {
  tab = open_tab("/")
  line = each(1, 2)
  tab.click("Move line {line} to another panel")
  expect tab.is_visible("Start a new panel here") == (line == 2)
}

test "the keyboard starts a new panel, and stays with the line" with test_tabs {
  tab = open_tab("/")
  tab.press_in("Move line 3 to another panel", "enter")
  tab.press("enter")
  expect cues(tab) == ["So", "Least"] and tab.is_focused("Move line 1 to another panel")
}

test "Undo is one history for the strip, which stops at six panels" with test_tabs {
  tab = open_tab("/")
  split_at(tab, 3)
  tab.focus("Words of line 2")
  for key in ["ctrl+end", "space", "shift+h", "a", "!"] { tab.press(key) }
  expect tab.value("Words of line 2") == "Least said, soonest mended. Ha!"
  choose_panel(tab, 1)
  tab.click("Undo")
  expect on_desk(tab) == "Panel 2 of 2"
    and tab.value("Words of line 2") == "Least said, soonest mended."
  tab.click("Delete this panel")
  expect cues(tab) == ["Good", "Empty"] and tab.is_disabled("Delete this panel")
  tab.click("Undo")
  expect cues(tab) == ["So", "Least"]
  for _ in 0..4 { tab.click("Add a panel") }
  expect tab.count(css("[role=tab]")) == 6 and tab.is_disabled("Add a panel")
  choose_panel(tab, 2)
  tab.click("Move line 2 to another panel")
  expect tab.is_disabled("Start a new panel here")
}
