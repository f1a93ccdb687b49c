// Helpers for the tests that need a panel of balloons.
import random
import ./balloon { Line }
import ./cast { Speaker, panel_height, panel_width }
import ./crowding { with_line_put }
import ./geometry { Point, Rect }
import ./panel { Panel }
import ./shape { Radii, Shape }
import ./temper { Temper }

pub fn line_at(id: Int, x: Int, y: Int, speaker: Speaker?) -> Line {
  Line {
    id,
    text: "Hello",
    speaker,
    drawn: Radii { across: 1000, down: 600 },
    spot: Point { x, y },
  }
}

// The lines get the ids 1, 2, 3 and so on.
pub fn panel_of(lines: [(Int, Int, Speaker?)]) -> Panel {
  var panel = Panel()
  for i, (x, y, speaker) in lines { panel.put(line_at(i + 1, x, y, speaker)) }
  panel
}

pub table Saying | text: Str {
  nothing        | ""
  short          | "Hello"
  english        | "Mind your own hedge, and I'll mind mine"
  mixed          | "שלום Mr Bramble לך"
  japanese       | "猫に小判"
  dashed         | "good-for-nothing—lily-livered"
}

// These are steps across and down an area. In the whole panel, each is 10 pixels.
pub type Across = Int where 0 <= it <= 120
pub type Down = Int where 0 <= it <= 80

pub data Member {
  across: Across,
  down: Down,
  speaker: Speaker?,
  temper: Temper,
  shape: Shape = Shape {},
  saying: Saying,
}

pub type Crowd = List<Member> where it.size <= 6

const whole_panel = Rect { left: 0, top: 0, right: panel_width, bottom: panel_height }

// In a smaller `area`, more of the balloons merge or stand aside.
pub fn panel_of_crowd(crowd: [Member], area: Rect = whole_panel) -> Panel {
  var panel = Panel()
  for i, Member { across, down, speaker, temper, shape, saying } in crowd {
    (x, y) = (area.left + area.width() * across / 120, area.top + area.height() * down / 80)
    var line = Line { ..line_at(i + 1, x, y, speaker), temper, shape }

    // Six long shouts may have no room, so the last two keep to "Hello".
    if i < 4 { line.text = saying.text }
    panel = with_line_put(line, panel)
  }

  panel
}

// Each balloon is anywhere in the panel, and has either speaker and any temper. `vary` changes the
// rest of its line.
pub fn scattered(count: Int, edit rng: random.Rng, vary: fn(edit Line, edit random.Rng)) -> Panel {
  var panel = Panel()
  for id in 1..=count {
    (x, y) = (rng.below(panel_width), rng.below(panel_height))
    var line = line_at(id, x, y, Speaker.all[rng.below(2)])
    line.temper = Temper.all[rng.below(4)]
    vary(edit line, edit rng)
    panel.put(line)
  }

  panel
}
