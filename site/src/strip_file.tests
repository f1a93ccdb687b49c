import test_tabs { BrowserTab, css, open_tab, wait }
import ./page_helpers { choose_panel, numbers, on_desk, open_file, pictured, split_at }

with test_tabs

// It leaves her at the last of three panels, and gives the file's text.
fn save_three_panels(tab: BrowserTab) -> Text {
  split_at(tab, 3)
  tab.click("Add a panel")
  tab.click("Save strip")
  file = tab.downloads()[0]
  expect file.name == "balloons-with-a-temper.json"
  file.text()
}

const three_panels: List<List<Text>> = [["Good", "Empty"], ["So", "Least"], []]

// Where each balloon is in each small picture, and its outline.
fn drawings(tab: BrowserTab) -> List<(Text?, Text?)> {
  var found = List<(Text?, Text?)>()
  for number in 1..=2 {
    for i in 1..=2 {
      body = css("#artwork-{number} > :nth-child({i} of .chain) > .body")
      found.push((tab.attribute(body, "transform"), tab.attribute(body, "d")))
    }
  }

  found
}

test "a saved strip opens as it was, at panel 1, as one step, and outlasts a reload" {
  tab = open_tab("/")
  text = save_three_panels(tab)
  before = drawings(tab)
  tab.click("New strip")
  open_file(tab, text)
  expect pictured(tab) == three_panels and drawings(tab) == before
  expect on_desk(tab) == "Panel 1 of 3" and tab.count(css(".toast")) == 0
  tab.click("Undo")
  expect pictured(tab) == [[]]
  tab.click("Redo")
  choose_panel(tab, 2)
  tab.reload()
  expect pictured(tab) == three_panels and drawings(tab) == before
  expect on_desk(tab) == "Panel 1 of 3" and numbers(tab) == ["1", "2"]
}

const png_start: List<u8> = [0x89, 'P', 'N', 'G', 0x0d, 0x0a, 0x1a, 0x0a, 0, 0, 0, 0x0d]

test "a file that isn't a strip changes nothing, and one message says so" {
  tab = open_tab("/")
  text = save_three_panels(tab)
  saved = tab.stored(:local, "panel")
  others = ["", "<svg></svg>", `{"panels":[]}`, text[..text.size / 2], "[".repeat(100_000)]
  for contents in [png_start] + others.map(other => concat([other])) {
    open_file(tab, contents)
    expect tab.count(css(".toast")) == 1 and tab.has_text(css(".toast"), "isn't a strip")
    expect tab.stored(:local, "panel") == saved and on_desk(tab) == "Panel 3 of 3"
  }

  tab.click("Undo")
  expect pictured(tab) == three_panels[..2]
}

test "a file's line that's too long is quoted with its panel, in one message that stays" {
  tab = open_tab("/")
  too_long = "Least said, soonest mended." + "!".repeat(274)
  text = save_three_panels(tab).replace("Least said, soonest mended.", too_long)
  for _ in 0..2 { open_file(tab, text) }
  wait(10m)
  expect too_long.size == 301 and pictured(tab) == [["Good", "Empty"], ["So"], []]
  expect tab.count(css(".toast")) == 1 and tab.has_text(css(".toast"), "Panel 2: “{too_long}”")
}

test "Undo and Redo of an opening show a panel that it changed" {
  tab = open_tab("/")
  open_file(tab, save_three_panels(tab).replace("Least", "Most"))
  expect on_desk(tab) == "Panel 1 of 3"
  for button in ["Undo", "Redo"] {
    tab.click(button)
    expect on_desk(tab) == "Panel 2 of 3"
    choose_panel(tab, 1)
  }
}

test "a tab that slept through another's work doesn't open a file over it" {
  tab = open_tab("/")
  text = save_three_panels(tab)
  newer = text.replace("Least", "Most")
  tab.store(:local, "panel", newer, is_heard: false)
  open_file(tab, text)
  expect tab.stored(:local, "panel") == newer and tab.has_text(css(".toast"), "another tab")
}
