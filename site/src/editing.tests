import test_tabs { css, open_tab, role }
import ./page_helpers { balloon_count, cues, place_of, straight, strip_saying, swipe, trace_stroke }

with test_tabs

test "a balloon is carried by its middle, and one Undo takes it back" {
  tab = open_tab("/")
  swipe(tab, (2300.0, 1300.0), (4300.0, 1300.0))
  moved = place_of(tab, 1)
  expect moved != "translate(2300 1300)" and tab.value("Speaker of line 1") == "quince"
  tab.click("Undo")
  expect place_of(tab, 1) == "translate(2300 1300)" and tab.is_disabled("Undo")
  tab.click("Redo")
  expect place_of(tab, 1) == moved and tab.is_disabled("Redo")
  swipe(tab, (4300.0, 1300.0), (3300.0, 1300.0))
  last_place = place_of(tab, 1)
  tab.reload()
  expect last_place != moved and place_of(tab, 1) == last_place
}

test "Escape puts a carried balloon back, and leaves nothing to undo" {
  tab = open_tab("/")
  trace_stroke(tab, straight((2300.0, 1300.0), (4300.0, 1300.0)))
  expect place_of(tab, 1) != "translate(2300 1300)"
  tab.press("escape")
  tab.point_at(css("#paper"), 4500.0, 1300.0)
  tab.pointer_up()
  expect place_of(tab, 1) == "translate(2300 1300)" and tab.is_disabled("Undo")
}

test "a balloon that's carried onto another merges only while they have one speaker" {
  tab = open_tab("/")
  swipe(tab, (4700.0, 3300.0), (4000.0, 2400.0))
  expect tab.count(css("#paper .chain")) == 3
    and tab.count(css("#paper .tail")) == 3
    and balloon_count(tab) == 4
  tab.type("Speaker of line 3", "Mr. Bramble")
  expect tab.count(css("#paper .chain")) == 4 and tab.count(css("#paper .tail")) == 4
  tab.type("Speaker of line 3", "Mrs. Quince")
  expect tab.count(css("#paper .chain")) == 3
}

test "a drag doesn't carry on in another panel that comes to the desk" {
  tab = strip_saying(["A", "B"])
  trace_stroke(tab, straight((3000.0, 1500.0), (4000.0, 1500.0)))
  tab.press_in(role(:tab, "Panel 1"), "right")
  tab.point_at(css("#paper"), 6000.0, 2500.0)
  tab.pointer_up()
  expect cues(tab) == ["B"] and place_of(tab, 1) == "translate(3000 1500)"
  tab.click("Undo")
  expect cues(tab) == ["A"] and place_of(tab, 1) == "translate(3000 1500)"
  expect tab.is_disabled("Undo")
}

test "a proverb that's said in another panel isn't suggested" {
  tab = strip_saying(["A", "People in glass houses should buy curtains."])
  tab.click("Suggest a proverb for line 1")
  expect cues(tab) == ["You"]
}
