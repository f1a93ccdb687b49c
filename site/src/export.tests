import test_tabs { BrowserTab, becomes_true, open_tab }
import ./page_helpers { choose_panel, split_at }

with test_tabs

test "a saved SVG has the artwork and its words, and none of the editor's marks" {
  tab = open_tab("/")
  tab.type("Words of line 1", "Tea & <cake>")
  tab.click("Save SVG")
  file = tab.downloads()[0]
  svg = file.text()
  expect file.name == "balloons-with-a-temper.svg"
    and svg.starts_with("<svg ")
    and svg.ends_with("</svg>")
  expect svg.split_text(`class="word"`).list().size - 1 == 3 + 6 + 9 + 4
  expect svg.contains(">&lt;CAKE&gt;</text>") and not svg.contains("<CAKE>")
  expect not svg.contains("badge-pin") and not svg.contains("crop-marks")
}

test "a saved PNG is 2400 by 1600, and isn't blank" {
  tab = open_tab("/")
  tab.click("Save PNG")
  expect becomes_true(10s, () => tab.downloads().size == 1)
  png = tab.downloads()[0].body
  expect png[1..4] == "PNG".bytes and png.be32(16) == 2400 and png.be32(20) == 1600
  expect png.size > 200_000
}

fn saved_svg(tab: BrowserTab) -> Text {
  count = tab.downloads().size
  tab.click("Save SVG")
  expect becomes_true(10s, () => tab.downloads().size > count)
  tab.downloads()[count].text()
}

fn has_size(svg: Str, width: Int, height: Int) -> Bool {
  svg.cut('>').0.ends_with("viewBox='0 0 {width} {height}' width='{width}' height='{height}'")
}

test "a strip's SVG has rows of three, but four go two by two" {
  tab = open_tab("/")
  for i, (width, height) in [
    (1200, 800), (2440, 800), (3680, 800), (2440, 1640), (3680, 1640), (3680, 1640),
  ] {
    if i > 0 { tab.click("Add a panel") }
    expect has_size(saved_svg(tab), width, height)
  }
}

fn labels_in(markup: Str) -> List<Text> {
  markup.split_text(`aria-label="`).list()[1..].map(rest => Text(rest.cut('"').0))
}

test "each panel has its own words and faces, in the strip and alone, and no badges" {
  tab = open_tab("/")
  for line in [4, 2] {
    split_at(tab, line)
    choose_panel(tab, 1)
  }

  svg = saved_svg(tab)
  panels = svg.split_text("<svg x=").list()[1..].map(labels_in)
  expect panels.map(labels => labels[..3].join(" / ")) == [
    "Mrs. Quince, speaking / Mr. Bramble, listening / Good",
    "Mrs. Quince, whispering / Mr. Bramble, shouting / Empty",
    "Mrs. Quince, listening / Mr. Bramble, thinking / Least",
  ]
  expect panels.map(labels => labels.size - 2) == [7, 6 + 9, 4] and not svg.contains("badge-pin")
  tab.type("What a picture shows", "This panel")
  for at, labels in panels {
    choose_panel(tab, at + 1)
    alone = saved_svg(tab)
    expect has_size(alone, 1200, 800) and labels_in(alone) == labels
  }
}

test "a PNG of five panels is 7360 by 3280, and one of the current panel is 2400 by 1600" {
  set_time_limit(2m)
  tab = open_tab("/")
  for _ in 0..4 { tab.click("Add a panel") }
  for i, (extent, width, height) in [("Whole strip", 7360, 3280), ("This panel", 2400, 1600)] {
    tab.type("What a picture shows", extent)
    tab.click("Save PNG")
    expect becomes_true(60s, () => tab.downloads().size > i)
    png = tab.downloads()[i].body
    expect png.be32(16).map(it => Int(it)) == width and png.be32(20).map(it => Int(it)) == height
  }
}
