// The commands that change the lines of the panel on the desk, or move their balloons.
import ./balloon { Balloon, Line }
import ./cast { Speaker }
import ./crowding { with_line_put }
import ./geometry { Point }
import ./messages
import ./panel { Panel, Refusal, most_characters }
import ./proverbs { next_proverb }
import ./reading { Mixup }
import ./sample { sample_quarrel }
import ./shape { Radii }
import ./studio
import ./temper { Temper }
import ./timeline { Burst }
import ./untangle { untangled }

// Adds or replaces a line. If it's refused, this says why and returns false.
pub fn put(line: Line, part_of: Burst? = none) -> ignorable Bool {
  next = panel_with(line, studio.panel) else return false
  studio.select(line.id)
  studio.commit(next, part_of: part_of)
}

// If it's none, this has said why.
pub fn panel_with(line: Line, panel: Panel) -> Panel? {
  with_line_put(line, panel) catch refusal {
    messages.show(explain(refusal), kind: :warning)
    return none
  }
}

fn explain(refusal: Refusal) -> Text {
  match refusal {
    :too_long => "A balloon holds {most_characters} characters at most. Draw another for the rest."
    :no_room => "There's no room for that. Delete or shorten another balloon first."
  }
}

pub fn revise(id: Int, change: fn(edit Line), part_of: Burst? = none) {
  var line = copy studio.panel.get(id)?.line else return
  change(edit line)
  put(line, part_of: part_of)
}

pub fn remove(id: Int) {
  var next = copy studio.panel
  next.remove(id)
  studio.commit(next)
}

pub fn reorder(from: Int, to: Int) {
  var next = copy studio.panel
  next.reorder(from, to)
  studio.commit(next)
}

// Where there's no room at all, the balloon stays where it last had some.
pub fn carry(id: Int, spot: Point) {
  studio.select(id)
  var next = copy studio.panel
  next.carry(id, spot) catch _ {}
  studio.hold(:balloon, next)
}

pub fn nudge(id: Int, by: Point) {
  center = studio.panel.get(id)?.center else return
  var next = copy studio.panel
  next.carry(id, center.plus(by)) catch _ { return }
  studio.commit(next, part_of: :nudging(id))
}

pub fn fix_order(mixup: Mixup) {
  if untangled(studio.panel, mixup) is some(mended) {
    studio.commit(mended)
  } else {
    messages.show(
      "There's too little room to mend that. Try dragging the balloons, or reorder the script."
    )
  }
}

pub fn lend_proverb(id: Int) {
  in_use = studio.strip.panels.flat_map(panel => panel.lines()).map(line => line.text)
  revise(id, line => line.text = next_proverb(line.temper, line.text, in_use))
}

// It answers the last line, from a little further down the page.
pub fn add_ready_made(temper: Temper) {
  last: read Balloon? = studio.panel.balloons.last()
  speaker = last?.line.speaker?.other() else Speaker.quince
  spot = Point {
    x: if speaker == :quince { 2900 } else { 9100 },
    y: (last?.center.y else 0) + if speaker == :quince { 1400 } else { 200 },
  }

  id = studio.panel.unused_id()
  drawn = Radii { across: 1400, down: 700 }
  if put(Line { id, speaker, temper, drawn, spot }) { studio.start_typing(id) }
}

pub fn show_sample() { studio.commit(sample_quarrel.restored().panel) }
