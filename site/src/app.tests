import test_tabs { css, open_tab, role }

with test_tabs

test "a first visit shows a quarrel, which the neighbors act out" {
  tab = open_tab("/")
  expect tab.count(css(".chain")) == 4 and tab.count(css(".word")) == 7 + 6 + 9 + 4
  expect tab.is_visible(role(:img, "Mrs. Quince, whispering"))
    and tab.is_visible(role(:img, "Mr. Bramble, thinking"))
}

test "an empty panel says what to do, and offers the sample again" {
  tab = open_tab("/")
  tab.click("New panel")
  expect tab.has_text(css(".invitation"), "Loop a balloon") and tab.is_disabled("New panel")
  tab.click("Bring back the sample quarrel")
  expect tab.count(css(".chain")) == 4 and tab.count(css(".invitation")) == 0
}

test "the page fits a phone and a laptop" {
  tab = open_tab("/")
  expect tab.bounding_box(css(".guide")).y + tab.bounding_box(css(".guide")).height <= 800.0
  tab.resize(360, 740)
  expect not tab.overflows_horizontally(css("html"))
  expect tab.bounding_box("Save PNG").y < tab.bounding_box("Undo").y + 10.0
}

test "no run of clicks and keys breaks the page" {
  set_time_limit(3m)
  open_tab("/").run_random_steps(60)
}
