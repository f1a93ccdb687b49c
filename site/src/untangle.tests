import ./panels { panel_of }

test "a retort that's too high is lowered just enough" {
  panel = panel_of([(3000, 2500, :quince), (9000, 1000, :bramble)])
  mended = untangled(panel, mixups_in(panel)[0]) else panic("it wasn't mended")
  expect mixups_in(mended).is_empty()
  expect mended.balloons.map(balloon => (balloon.center.x, balloon.center.y))
    == [(3000, 2500), (9000, 1900)]
}

test "a line that's at the foot of the panel is raised above its retort" {
  panel = panel_of([(7500, 7200, :bramble), (4500, 7200, :quince)])
  mended = untangled(panel, mixups_in(panel)[0]) else panic("it wasn't mended")
  expect mixups_in(mended).is_empty() and mended.balloons[0].center.y == 6450
}
