import test_tabs { BrowserTab, css, open_tab, wait }
import ./page_helpers { swipe }

with test_tabs

fn say_too_much(tab: BrowserTab) { tab.paste("Words of line 4", "nag ".repeat(76)) }

test "a repeated message shows once, for its full time, and leaves the focus alone" {
  tab = open_tab("/")
  for _ in 0..3 {
    say_too_much(tab)
    expect tab.count(css(".toast")) == 1 and tab.is_focused("Words of line 4")
    wait(4s)
    expect tab.count(css(".toast")) == 1
  }

  wait(2s)
  expect tab.count(css(".toast")) == 0
}

test "a message that she has closed shows again" {
  tab = open_tab("/")
  say_too_much(tab)
  tab.click("Dismiss")
  say_too_much(tab)
  expect tab.count(css(".toast")) == 1
}

test "different messages show together, however they're repeated" {
  tab = open_tab("/")
  for _ in 0..2 {
    say_too_much(tab)
    for _ in 0..2 { swipe(tab, (5000.0, 7000.0), (6000.0, 7500.0)) }
  }

  expect tab.count(css(".toast")) == 2
  expect tab.has_text(css(".toasts"), "300 characters")
    and tab.has_text(css(".toasts"), "A tail starts at a balloon")
}
