// Mends a mix-up in the reading order, by the shortest move up or down that does it.
import ./geometry { Point }
import ./panel { Panel }
import ./reading { Mixup, mixups, reading_numbers }

pub fn mixups_in(panel: Panel) -> List<Mixup> {
  mixups(panel.lines(), reading_numbers(panel.balloons))
}

// It's none if no move of one of the two balloons would help.
pub fn untangled(panel: Panel, mixup: Mixup) -> Panel? {
  claim if result is some(mended) { mended.has_script_of(panel) }

  before = mixups_in(panel).size
  for distance in 150..7000 by 150 {
    for (index, drop) in [(mixup.retort, distance), (mixup.prompt, -distance)] {
      moved = lowered(panel, index, drop) else continue
      after = mixups_in(moved)
      if after.size < before and after.all(left => left.retort != mixup.retort) { return moved }
    }
  }

  none
}

fn lowered(panel: Panel, index: Int, drop: Int) -> Panel? {
  balloon = panel.balloons[index]
  var moved = panel
  moved.carry(balloon.line.id, balloon.center.plus(Point { x: 0, y: drop })) catch _ { return none }
  moved
}
