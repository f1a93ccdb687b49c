import test_tabs { css, open_tab }
import ./page_helpers { blank_panel, draw, numbers, place_of, tab_with_lines }
import ./panel_helpers { line_at }
import ./shape { largest }
import ./stroke_helpers { Hand }

with test_tabs

test "the sample reads in order, and an empty panel has no notes" {
  tab = open_tab("/")
  expect numbers(tab) == ["1", "2", "3", "4"]
    and tab.texts(css(".note")) == ["No retort is read too soon."]
  tab.click("New strip")
  expect numbers(tab).is_empty() and tab.count(css(".note")) == 0
}

test "a retort that's drawn ahead of its line is warned of, until it's fixed" {
  tab = blank_panel()
  draw(tab, Hand { x: 9000.0 })
  expect tab.texts(css(".note")) == ["Balloon 1 has no tail. Flick from it toward a neighbor."]
  tab.type("Speaker of line 1", "Mr. Bramble")
  tab.type("Words of line 1", "Nice day")
  draw(tab, Hand { x: 3000.0 })
  tab.type("Speaker of line 2", "Mrs. Quince")
  tab.type("Words of line 2", "It was")
  expect numbers(tab) == ["2", "1"] and tab.texts(css(".too-soon")) == ["1", "1"]
  expect tab.texts(css(".note span")) == [
    "The retort would be read first. Mrs. Quince’s “It was” (1) comes before Mr. Bramble’s “Nice day” (2).",
  ]

  tab.click("Fix the order of balloon 1")
  expect numbers(tab) == ["1", "2"] and tab.texts(css(".note")) == ["No retort is read too soon."]
}

test "a mix-up that no single move mends is still fixed, as one step of Undo" {
  set_time_limit(3m)
  tab = blank_panel()
  script = [
    (2500.0, 1100.0, "Mrs. Quince", "Haste makes waste."),
    (9000.0, 2800.0, "Mr. Bramble", "Time is money."),
    (2500.0, 2800.0, "Mrs. Quince", "Talk is cheap."),
    (9000.0, 1100.0, "Mr. Bramble", "Silence is golden."),
  ]

  for i, (x, y, speaker, proverb) in script {
    draw(tab, Hand { x, y, across: 1500.0, down: 750.0 })
    tab.type("Speaker of line {i + 1}", speaker)
    tab.paste("Words of line {i + 1}", proverb)
  }

  expect numbers(tab) == ["1", "4", "3", "2"] and tab.count(css(".mixup")) == 2
  tab.click("Fix the order of balloon 3")
  places = List.filled_by(4, i => place_of(tab, i + 1))
  tab.click("Fix the order of balloon 2")
  expect numbers(tab) == ["1", "2", "3", "4"] and tab.count(css(".mixup, .toast")) == 0
  for i, (_, _, _, proverb) in script { expect tab.value("Words of line {i + 1}") == proverb }
  tab.click("Undo")
  expect List.filled_by(4, i => place_of(tab, i + 1)) == places
}

test "a warning names balloons that have no words by their numbers" {
  tab = blank_panel()
  for i, (x, speaker) in [(9000.0, "Mr. Bramble"), (3000.0, "Mrs. Quince")] {
    draw(tab, Hand { x, y: 1500.0, across: 1000.0, down: 600.0 })
    tab.type("Speaker of line {i + 1}", speaker)
  }

  expect tab.texts(css(".note span")) == [
    "The retort would be read first. Mrs. Quince’s balloon 1 comes before Mr. Bramble’s balloon 2.",
  ]
}

test "where there's no room to fix a mix-up, a message says so and nothing changes" {
  retort = Line { ..line_at(2, 6000, 2000, :bramble), drawn: largest, temper: :shout }
  tab = tab_with_lines([line_at(1, 6000, 7200, :quince), retort])
  places = [place_of(tab, 1), place_of(tab, 2)]
  tab.click("Fix the order of balloon 1")
  expect tab.texts(css(".toast > span"))
    == ["There's too little room to mend that. Try dragging the balloons, or reorder the script."]
  expect [place_of(tab, 1), place_of(tab, 2)] == places and tab.is_disabled("Undo")
}

test "reordering the script changes which line is the retort" {
  tab = open_tab("/")
  tab.press_in("Move Empty vessels make the most noise!", "space")
  tab.press("up")
  tab.press("space")
  expect numbers(tab) == ["2", "1", "3", "4"] and tab.count(css(".mixup")) == 1
  expect tab.has_text(
    css(".mixup"),
    "Mrs. Quince’s “Good fences make good…” (1) comes before Mr. Bramble’s",
  )
}

test "letters that had to shrink are noted" {
  tab = blank_panel()
  tab.click("Add a ready-made speech balloon")
  tab.paste("Words of line 1", "ﬄ".repeat(300))
  expect tab.texts(css(".note"))
    == ["Balloon 1 can't grow any more, so its letters are hard to read."]
}

test "a tail that has no way round is noted" {
  tab = blank_panel()
  for i, x in [3000.0, 9000.0] {
    draw(tab, Hand { x, y: 3200.0, across: 3200.0, down: 700.0, start: 0.25 })
    tab.type("Speaker of line {i + 1}", "Mr. Bramble")
  }

  draw(tab, Hand { y: 900.0, down: 600.0 })
  tab.type("Speaker of line 3", "Mr. Bramble")
  expect tab.texts(css(".note"))
    == ["Balloon 1 is hemmed in, so its tail can't go round the others."]
}
