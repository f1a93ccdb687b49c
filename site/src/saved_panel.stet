// A panel as it's saved. Only its lines are kept, and the rest is worked out again.
import json { Json }
import ./balloon { Line }
import ./crowding { with_line_put }
import ./panel { Panel }

// `damaged` has the words of any saved lines that couldn't be read.
pub data SavedPanel { lines: List<Line>, damaged: List<Text> = [] }

// An older browser copy is one of these by itself, so it has to stay readable that way.
pub SavedPanel is Json {
  is_saved = true
  skip damaged
}

// Each balloon is saved where it sits, so that it doesn't matter which of them stood aside.
pub fn SavedPanel.of(panel: Panel) -> SavedPanel {
  claim result.is_of(panel)

  SavedPanel { lines: panel.balloons.map(balloon => Line { ..balloon.line, spot: balloon.center }) }
}

// A saved panel as it opens, and the words of each line that had to be left out of it.
pub data RestoredPanel { panel: Panel, left_out: List<Text> }

// Saved lines go through the same rules as drawn ones. Each is numbered by its place among them.
pub fn SavedPanel.restored(self) -> RestoredPanel {
  claim accounts_for(result.panel, result.left_out, @lines, @damaged)

  // What was saved from a panel always fits again.
  claim every before: Panel {
    if @is_of(before) {
      result.left_out.is_empty() and starts_like(result.panel, before)
    }
  }

  var panel = Panel(), left_out = @damaged
  for i, line in @lines {
    invariant accounts_for(panel, left_out, @lines[..i], @damaged)
    invariant every before: Panel {
      if @is_of(before) { left_out.is_empty() and starts_like(panel, before) }
    }

    panel = with_line_put(Line { ..line, id: i + 1 }, panel) catch _ {
      left_out.push(line.text)
      continue
    }
  }

  RestoredPanel { panel, left_out }
}

// The panel has some of these lines, in their order, and `left_out` has the words of all the rest.
pub spec fn accounts_for(panel: Panel, left_out: [Text], lines: [Line], damaged: [Text]) -> Bool {
  ids = panel.balloons.map(balloon => balloon.line.id)
  ids.size + left_out.size == lines.size + damaged.size
    and (every words in damaged { left_out.has(words) })
    and (every i in 1..ids.size { ids[i - 1] < ids[i] })
    and (every balloon in panel.balloons { is_among(balloon.line, lines) })
    and every i, line in lines { ids.has(i + 1) or left_out.has(line.text) }
}

// It's the line that its id numbers, though it may have moved to make room.
spec fn is_among(line: Line, lines: [Line]) -> Bool {
  1 <= line.id <= lines.size
    and line.is_same_but_for_spot(Line { ..lines[line.id - 1], id: line.id })
}

pub fn read_panel(text: Str) -> SavedPanel? {
  if json.try_decode<SavedPanel>(text) is some(saved) { saved } else { salvaged(text) }
}

data UnreadLines is Json { lines: List<json.RawJson> }
data Wording is Json { text: Text }

// It reads a line at a time, so that a damaged line costs only itself.
fn salvaged(text: Str) -> SavedPanel? {
  var saved = SavedPanel { lines: [] }
  for item in try json.try_decode<UnreadLines>(text)?.lines {
    if json.try_decode<Line>(item.text()) is some(line) {
      saved.lines.push(line)
    } else {
      saved.damaged.push(json.try_decode<Wording>(item.text())?.text else item.text())
    }
  }

  saved
}

pub spec fn SavedPanel.is_of(self, panel: Panel) -> Bool {
  @lines.size == panel.balloons.size
    and @damaged.is_empty()
    and every i, line in @lines { line.stands_for(panel.balloons[i]) }
}

// Its balloons look like the first ones of `before`.
pub spec fn starts_like(panel: Panel, before: Panel) -> Bool {
  panel.balloons.size <= before.balloons.size and every i, balloon in panel.balloons {
    balloon.looks_like(before.balloons[i]) and balloon.line.stands_for(before.balloons[i])
  }
}
