// A panel as it's kept in the browser. Only its lines are kept, and the rest is worked out again.
import json { Json }
import ./balloon { Line }
import ./panel { Panel }

pub data SavedPanel { lines: List<Line> }
pub SavedPanel is Json

// Each balloon is saved where it sits, so that it doesn't matter which of them stood aside.
pub fn SavedPanel.of(panel: Panel) -> SavedPanel {
  claim result.is_of(panel)

  SavedPanel { lines: panel.balloons.map(balloon => Line { ..balloon.line, spot: balloon.center }) }
}

// Saved lines go through the same rules as drawn ones. It's none if one of them is refused.
pub fn SavedPanel.restored(self) -> Panel? {
  claim if result is some(panel) { has_lines(panel, @lines) }

  // What was saved from a panel always fits again.
  claim every before: Panel {
    if @is_of(before) { result is some(panel) and starts_like(panel, before) }
  }

  var panel = Panel()
  for i, line in @lines {
    invariant has_lines(panel, @lines[..i])
    invariant every before: Panel {
      if @is_of(before) { starts_like(panel, before) }
    }

    panel.put(Line { ..line, id: i + 1 }) catch _ { return none }
  }

  panel
}

// It has just these lines, in this order, numbered afresh.
spec fn has_lines(panel: Panel, lines: [Line]) -> Bool {
  panel.balloons.size == lines.size and every i, balloon in panel.balloons {
    balloon.line.id == i + 1 and identical(lines[i], Line { ..balloon.line, id: lines[i].id })
  }
}

pub fn read_saved(text: Str) -> SavedPanel? {
  claim if result is some(saved) { saved.restored() is not none }

  saved = try json.try_decode<SavedPanel>(text)
  if saved.restored() is none { none } else { saved }
}

spec fn SavedPanel.is_of(self, panel: Panel) -> Bool {
  @lines.size == panel.balloons.size
    and every i, line in @lines { line.stands_for(panel.balloons[i]) }
}

// Its balloons look like the first ones of `before`.
spec fn starts_like(panel: Panel, before: Panel) -> Bool {
  panel.balloons.size <= before.balloons.size
    and every i, balloon in panel.balloons { balloon.looks_like(before.balloons[i]) }
}

// A panel that was saved is never refused, and each balloon comes back just as it looked.
pub proof fn a_saved_panel_comes_back(panel: Panel) {
  claim if SavedPanel.of(panel).restored() returns restored {
    restored is some(again)
      and again.balloons.size == panel.balloons.size
      and every i, balloon in again.balloons {
        balloon.looks_like(panel.balloons[i]) and balloon.line.stands_for(panel.balloons[i])
      }
  }
}
