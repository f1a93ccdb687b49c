import ./balloon { Line }
import ./panel_helpers { line_at }

fn saying(texts: [Text]) -> SavedPanel {
  SavedPanel {
    lines: List.filled_by(texts.size, i => Line {
      ..line_at(1, 2000 + 4000 * i, 1500, :quince),
      text: texts[i],
    }),
  }
}

fn words_in(strip: Strip) -> List<List<Text>> {
  strip.panels.map(panel => panel.lines().map(line => line.text))
}

type Panels = List<List<Line>> where 1 <= it.size <= 8

// The proof starts from the saved lines, and this covers their trip through JSON.
test "any strip reads back from its saved text" (panels: Panels) {
  saved = SavedStrip { panels: panels.map(lines => SavedPanel { lines }) }
  expect read_strip_file(json.encode(saved)) == saved
    and read_browser_copy(json.encode(saved)) == saved
}

test "the browser's panel from before there were strips is a strip of one" {
  panel = saying(["Good fences", "Least said"])
  expect read_browser_copy(json.encode(panel)) == SavedStrip { panels: [panel] }
}

test "text with no panel in it isn't a strip" {
  text = each(
    "",
    "[]",
    "null",
    `{"panels":[]}`,
    `{"panels":3}`,
    `{"panels":[{"type":"graph"},7]}`,
    `{"panels":[{"lines":[]}`,
    `{"lines":["Roses are red"]}`,
  )
  expect read_strip_file(text) is none
}

test "a damaged line or panel costs only itself, and is listed under its own panel" {
  text = json.encode(SavedStrip {
    panels: [saying(["One"]), saying(["Two"]), saying(["Three", "Four"])],
  })
    .replace(`"lines":[{"id":1,"text":"Two"`, `"lanes":[{"id":1,"text":"Two"`)
    .replace(`"Three","speaker":"quince"`, `"Three","speaker":"cat"`)
  restored = read_strip_file(text)?.restored() else panic("it wasn't read")
  expect words_in(restored.strip) == [["One"], [], ["Four"]]
  expect restored.left_out[0].is_empty() and restored.left_out[2] == ["Three"]
  expect restored.left_out[1].size == 1 and restored.left_out[1][0].contains("Two")
}

test "the lines of any panel past the sixth are left out" {
  eighth = SavedPanel { ..saying(["8a", "8b"]), damaged: ["8c"] }
  restored =
    SavedStrip { panels: List.filled_by(7, i => saying(["{i + 1}"])) + [eighth] }.restored()
  expect words_in(restored.strip) == [["1"], ["2"], ["3"], ["4"], ["5"], ["6"]]
  expect restored.left_out == [[], [], [], [], [], [], ["7"], ["8c", "8a", "8b"]]
}
