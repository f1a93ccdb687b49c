import test_tabs { becomes_true, open_tab }

with test_tabs

test "a saved SVG has the artwork and its words, and none of the editor's marks" {
  tab = open_tab("/")
  tab.type("Words of line 1", "Tea & <cake>")
  tab.click("Save SVG")
  file = tab.downloads()[0]
  svg = file.text()
  expect file.name == "balloons-with-a-temper.svg"
    and svg.starts_with("<svg ")
    and svg.ends_with("</svg>")
  expect svg.split_text(`class="word"`).list().size - 1 == 3 + 6 + 9 + 4
  expect svg.contains(">&lt;CAKE&gt;</text>") and not svg.contains("<CAKE>")
  expect not svg.contains("badge-pin") and not svg.contains("crop-marks")
}

test "a saved PNG is 2400 by 1600, and isn't blank" {
  tab = open_tab("/")
  tab.click("Save PNG")
  expect becomes_true(10s, () => tab.downloads().size == 1)
  png = tab.downloads()[0].body
  expect png[1..4] == "PNG".bytes and png.be32(16) == 2400 and png.be32(20) == 1600
  expect png.size > 200_000
}
