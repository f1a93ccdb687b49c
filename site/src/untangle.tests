import random
import ./balloon { Line }
import ./cast { Speaker }
import ./panel_helpers { line_at, panel_of, scattered }
import ./shape { Radii, Shape, largest }

test "a retort that's too high is lowered just enough" {
  panel = panel_of([(3000, 2500, :quince), (9000, 1000, :bramble)])
  mended = untangled(panel, mixups_in(panel)[0]) else panic("it wasn't mended")
  expect mixups_in(mended).is_empty()
  expect mended.balloons.map(balloon => (balloon.center.x, balloon.center.y))
    == [(3000, 2500), (9000, 1900)]
}

test "a line that's at the foot of the panel is raised above its retort" {
  panel = panel_of([(7500, 7200, :bramble), (4500, 7200, :quince)])
  mended = untangled(panel, mixups_in(panel)[0]) else panic("it wasn't mended")
  expect mixups_in(mended).is_empty() and mended.balloons[0].center.y == 6450
}

test "with up to four balloons, every mix-up is mended, and no new one is made" (
  shapes: List<Shape>,
  seed: u16,
) {
  set_time_limit(2m)
  var rng = random.new(seed)
  panel = scattered(each(2, 3, 4), edit rng, (line, draws) => {
    // Half are 350 by 200, and the rest are smaller. That takes in any spikes or billows.
    trim = if line.temper is :shout | :thought { 380 } else { 0 }
    (across, down) = if draws.below(2) == 0 { (0, 0) } else { (draws.below(970), draws.below(320)) }
    line.drawn = Radii { across: 1750 - trim - across, down: 1000 - trim - down }
    line.shape = shapes.get(line.id - 1) else Shape {}
    line.text = ""
    if draws.below(8) == 0 { line.speaker = none }
  })

  before = reading_numbers(panel.balloons)
  for mixup in mixups_in(panel) {
    mended = untangled(panel, mixup) else panic("it gave up")
    for left in mixups_in(mended) {
      expect left.retort != mixup.retort and before[left.retort] < before[left.prompt]
    }
  }
}

test "every mix-up is mended among four shouts whose spikes stand out from loops of 350 by 200" {
  set_time_limit(2m)
  var rng = random.new(each(0..20)), panel = Panel()
  for id in 1..=4 {
    line = line_at(id, rng.below(12_000), rng.below(8000), Speaker.all[id % 2])
    drawn = Radii { across: 1750, down: 1000 }
    panel.put(Line { ..line, temper: :shout, drawn }) catch _ { continue }
  }

  for mixup in mixups_in(panel) { expect untangled(panel, mixup) is not none }
}

test "a mix-up isn't mended if a line's balloon can't get above a retort that fills the sky" {
  var panel = Panel()
  panel.put(line_at(1, 6000, 7200, :quince))
  panel.put(Line { ..line_at(2, 6000, 2000, :bramble), drawn: largest, temper: :shout })
  expect untangled(panel, mixups_in(panel)[0]) is none
}
