import ./geometry { Rect }
import ./panel_helpers { Crowd, line_at, panel_of_crowd }

test "a panel comes back just as it looked" (crowd: Crowd) {
  panel = panel_of_crowd(crowd, area: Rect { left: 2000, top: 2000, right: 6000, bottom: 6000 })
  again =
    read_panel(json.encode(SavedPanel.of(panel)))?.restored().panel else panic("it wasn't read")
  expect again.balloons.map(it => (it.center, it.lettering, it.line.speaker))
    == panel.balloons.map(it => (it.center, it.lettering, it.line.speaker))
}

// The proof starts from the saved lines, and this covers their trip through JSON.
test "any line reads back from its saved text" (lines: List<Line>) {
  expect read_panel(json.encode(SavedPanel { lines })) == SavedPanel { lines }
}

test "saved lines that are far outside the frame, or share an id, each get a balloon" {
  lines = [line_at(7, -1_000_000, -1_000_000, none), line_at(7, 1_000_000, -1_000_000, none)]
  panel = SavedPanel { lines }.restored().panel
  expect panel.balloons.map(it => (it.line.id, it.center.x, it.center.y))
    == [(1, 1160, 760), (2, 10_840, 760)]
}
