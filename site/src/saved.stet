// A panel as it's kept in the browser. Only its lines are kept, and the rest is worked out again.
import json { Json }
import ./balloon { Line }
import ./panel { Panel }

pub data SavedPanel { lines: List<Line> }
pub SavedPanel is Json

// Each balloon is saved where it sits, so that it doesn't matter which of them stood aside.
pub fn SavedPanel.of(panel: Panel) -> SavedPanel {
  SavedPanel { lines: panel.balloons.map(balloon => Line { ..balloon.line, spot: balloon.center }) }
}

// Saved lines go through the same rules as drawn ones. It's none if one of them is refused.
pub fn SavedPanel.restored(self) -> Panel? {
  var panel = Panel()
  for i, line in @lines {
    panel.put(Line { ..line, id: i + 1 }) catch _ { return none }
  }

  panel
}

pub fn read_saved(text: Str) -> SavedPanel? {
  saved = try json.try_decode<SavedPanel>(text)
  if saved.restored() is none { none } else { saved }
}
