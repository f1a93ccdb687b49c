// Makes room for a balloon that has none, by having the others stand aside.
import ./balloon { Line }
import ./panel { Panel }

// The panel with `line` put in first, and the rest as near to where they were as they can get. The
// script keeps its order. It's none if they can't all be fitted in.
pub fn with_room_made_for(line: Line, panel: Panel) -> Panel? {
  others = panel.balloons
    .filter(balloon => balloon.line.id != line.id)
    .sorted_by(balloon => -balloon.lettering.radii.across * balloon.lettering.radii.down)
    .map(balloon => Line { ..balloon.line, spot: balloon.center })

  var rebuilt = Panel()
  for next in [line] + others {
    rebuilt.put(next) catch _ { return none }
  }

  // Each of the old lines goes back to its place in turn, which leaves a new one at the end.
  for place, balloon in panel.balloons {
    rebuilt.reorder(try rebuilt.index_of(balloon.line.id), place)
  }

  rebuilt
}
