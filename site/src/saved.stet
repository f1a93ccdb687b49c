// A panel as it's kept in the browser. Only its lines are kept, and the rest is worked out again.
import json { Json }
import ./balloon { Line }
import ./panel { Panel }

pub data SavedPanel { lines: List<Line> }
pub SavedPanel is Json

// Each balloon is saved where it sits, so that it doesn't matter which of them stood aside.
pub fn SavedPanel.of(panel: Panel) -> SavedPanel {
  claim result.lines.size == panel.balloons.size
  claim every i, balloon in panel.balloons {
    result.lines[i].is_same_but_for_spot(balloon.line) and result.lines[i].spot == balloon.center
  }

  SavedPanel { lines: panel.balloons.map(balloon => Line { ..balloon.line, spot: balloon.center }) }
}

// Saved lines go through the same rules as drawn ones. It's none if one of them is refused.
pub fn SavedPanel.restored(self) -> Panel? {
  claim if result is some(panel) { has_lines(panel, @lines) }

  var panel = Panel()
  for i, line in @lines {
    invariant has_lines(panel, @lines[..i])

    panel.put(Line { ..line, id: i + 1 }) catch _ { return none }
  }

  panel
}

// It has just these lines, in this order, numbered afresh.
spec fn has_lines(panel: Panel, lines: [Line]) -> Bool {
  panel.balloons.size == lines.size and every i, balloon in panel.balloons {
    balloon.line.id == i + 1 and identical(lines[i], Line { ..balloon.line, id: lines[i].id })
  }
}

pub fn read_saved(text: Str) -> SavedPanel? {
  claim if result is some(saved) { saved.restored() is not none }

  saved = try json.try_decode<SavedPanel>(text)
  if saved.restored() is none { none } else { saved }
}
