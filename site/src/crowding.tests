import test_tabs { css, open_tab }
import ./page_helpers { inked_words, place_of, script_of }
import ./panel_helpers { line_at, panel_of }
import ./shape { largest }

test "balloons stand aside for one that needs the whole sky, and the script keeps its order" {
  id = each(2, 4)
  var panel = panel_of([(2000, 1000, :quince), (6000, 2500, :bramble), (9000, 3000, :quince)])
  huge = Line { ..line_at(id, 6000, 2100, :bramble), drawn: largest }
  expect panel.put(huge) fails Refusal.no_room

  roomy = with_room_made_for(huge, panel) else panic("no room was made")
  expect roomy.lines().map(line => line.id) == List.filled_by(max(id, 3), i => i + 1)
  expect roomy.get(id)?.line == huge and roomy.lines().all(line => line.text == "Hello")
}

test "no balloon is dropped to make room" {
  var panel = Panel()
  huge = Line { ..line_at(1, 6000, 2100, :bramble), drawn: largest }
  panel.put(huge)
  expect with_room_made_for(Line { ..huge, id: 2 }, panel) is none
}

test "other balloons stay put while there's room, and move only when there's none" {
  panel = panel_of([(2000, 1000, :quince), (6000, 2500, :bramble)])
  small = line_at(3, 6000, 2500, :quince)
  expect with_line_put(small, panel).balloons[..2] == panel.balloons
  roomy = with_line_put(Line { ..small, drawn: largest }, panel)
  expect roomy.balloons[2].lettering.radii == largest
  expect roomy.balloons[1].center != panel.balloons[1].center
}

test "a refusal says whether the line was too long or had no room" {
  huge = Line { ..line_at(1, 6000, 2100, :bramble), drawn: largest }
  full = with_line_put(huge, Panel())
  expect with_line_put(Line { ..huge, id: 2 }, full) fails Refusal.no_room
  expect with_line_put(Line { ..huge, text: "a".repeat(301) }, full) fails Refusal.too_long
}

test "any balloon of the sample can take a full speech, and the others keep their words"
    with test_tabs {
  tab = open_tab("/")
  line = each(1, 2, 3, 4)
  tab.type("Words of line {line}", "")
  tab.paste("Words of line {line}", "Fine words butter no parsnips ".repeat(10))
  expect inked_words(tab, line).size == 50 and tab.count(css(".toast")) == 0
  expect tab.count(css("#paper .word")) == 50 + 26 - [7, 6, 9, 4][line - 1]
}

test "making room keeps the rest of the script, and one Undo puts everything back" with test_tabs {
  tab = open_tab("/")
  places = List.filled_by(4, i => place_of(tab, i + 1))
  before = script_of(tab)
  tab.click("Add a ready-made speech balloon")
  tab.paste("Words of line 5", "a".repeat(200))
  expect List.filled_by(4, i => place_of(tab, i + 1)) != places
  expect script_of(tab) == before + [("a".repeat(200), "quince", "speech")]
  tab.click("Undo")
  expect List.filled_by(4, i => place_of(tab, i + 1)) == places
  expect script_of(tab) == before + [("", "quince", "speech")]
}

test "where no room can be made, the page says so, and every line and balloon stays as it was"
    with test_tabs {
  tab = open_tab("/")
  tab.click("Add a ready-made speech balloon")
  (places, before) = (List.filled_by(5, i => place_of(tab, i + 1)), script_of(tab))
  tab.paste("Words of line 5", "ﬄ".repeat(300))
  expect tab.has_text(css(".toast"), "There's no room for that")
  expect List.filled_by(5, i => place_of(tab, i + 1)) == places and script_of(tab) == before
}
