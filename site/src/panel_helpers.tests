// Helpers for the tests that need a panel of balloons.
import ./balloon { Line }
import ./cast { Speaker }
import ./geometry { Point }
import ./panel { Panel }
import ./shape { Radii }

pub fn line_at(id: Int, x: Int, y: Int, speaker: Speaker?) -> Line {
  Line {
    id,
    text: "Hello",
    speaker,
    drawn: Radii { across: 1000, down: 600 },
    spot: Point { x, y },
  }
}

// The lines get the ids 1, 2, 3 and so on.
pub fn panel_of(lines: [(Int, Int, Speaker?)]) -> Panel {
  var panel = Panel()
  for i, (x, y, speaker) in lines { panel.put(line_at(i + 1, x, y, speaker)) }
  panel
}
