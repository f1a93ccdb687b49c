import ./vector { Vector }

test "a flick points at whoever it's aimed nearest to, or at nobody" {
  from = Vector { x: 6000.0, y: 2000.0 }
  aims = [(-400.0, 300.0), (100.0, 500.0), (-100.0, 500.0), (0.0, -500.0)]
  expect aims.map(((x, y)) => speaker_aimed_at(Flick { from, to: from + Vector { x, y } }))
    == [:quince, :bramble, :quince, none]
}
