import test_tabs { css, open_tab, role }

with test_tabs

test "a first visit shows a quarrel, which the neighbors act out" {
  tab = open_tab("/")
  expect tab.count(css(".chain")) == 4 and tab.count(css(".word")) == 7 + 6 + 9 + 4
  expect tab.is_visible(role(:img, "Mrs. Quince, whispering"))
    and tab.is_visible(role(:img, "Mr. Bramble, thinking"))
}
