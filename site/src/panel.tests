import ./cast { Speaker }
import ./panel_helpers { line_at, panel_of }
import ./shape { Ripple, Shape, largest }
import ./temper { Temper }

fn do_touch(first: Speaker?, second: Speaker?) -> Bool {
  panel = panel_of([(4000, 2000, first), (5700, 2000, second)])
  panel.balloons[0].overlaps(panel.balloons[1])
}

test "overlapping balloons merge if they have the same speaker, and otherwise part" {
  expect do_touch(:quince, :quince) and do_touch(:bramble, :bramble)
  expect not do_touch(:quince, :bramble)
    and not do_touch(:quince, none)
    and not do_touch(none, none)
}

test "a balloon that stood aside goes back once its tail lets it merge, and leaves if that turns" {
  var panel = panel_of([(4000, 2000, :quince), (5700, 2000, none)])
  expect 6100 < panel.balloons[1].center.x < 6250
  panel.put(line_at(2, 5700, 2000, :quince))
  expect panel.balloons[1].center == Point { x: 5700, y: 2000 }
  panel.put(line_at(1, 4000, 2000, :bramble))
  expect not panel.balloons[0].overlaps(panel.balloons[1])
  expect panel.lines().map(line => line.id) == [1, 2]
}

test "a thought doesn't merge with speech" {
  var panel = panel_of([(4000, 2000, :quince)])
  panel.put(Line { ..line_at(2, 5700, 2000, :quince), temper: :thought })
  expect not panel.balloons[0].overlaps(panel.balloons[1])
}

test "a shout leaves room for the points of its ink" {
  var panel = panel_of([(4000, 2000, :quince)])
  panel.put(Line { ..line_at(2, 5500, 2000, :bramble), temper: :shout })
  (speech, shout) = (panel.balloons[0], panel.balloons[1])
  expect shout.lettering.outline.all(
    point => speech.distance_to(point.plus(shout.center).vector()) > 240.0
  )
}

test "a balloon is kept in the frame, and off the faces" {
  panel = panel_of([(-500, 0, none), (1950, 5850, none)])
  expect panel.balloons[0].center == Point { x: 1160, y: 760 }
  expect not panel.balloons[1].covers(Speaker.quince.head())
}

test "the largest balloon has room in an empty panel, but not twice" (
  shape: Shape,
  temper: Temper,
) {
  var panel = Panel()
  huge = Line { ..line_at(1, 6000, 4000, none), drawn: largest, shape, temper }
  panel.put(huge)
  expect panel.put(Line { ..huge, id: 2 }) fails Refusal.no_room
}

test "the largest shout has room even if it leans" {
  var panel = Panel()
  leaning = Shape { ripples: [Ripple {}, Ripple { sine: 152 }] }
  expect panel.put(Line {
    ..line_at(1, 6000, 4000, none),
    drawn: largest,
    shape: leaning,
    temper: :shout,
  }) succeeds
}

test "a balloon holds 300 characters" {
  var panel = Panel()
  panel.put(Line { ..line_at(1, 6000, 2000, none), text: "né ".repeat(100) })
  expect panel.put(Line {
    ..line_at(1, 6000, 2000, none),
    text: "né ".repeat(100) + "e",
  }) fails Refusal.too_long
}

type Id = Int where 1 <= it <= 4
type Place = Int where 30 <= it <= 50
type Step = put(Id, Place, Place, Speaker?, Temper) | carry(Id, Place, Place) | remove(Id)

// This goes by the outlines themselves, where the proof goes by their hulls.
test "whatever is done, ids stay distinct and only one speaker's outlines cross" (
  steps: List<Step>,
) {
  var panel = Panel()
  for step in steps {
    match step {
      :put(id, x, y, speaker, temper) =>
        panel.put(Line { ..line_at(id, x * 100, y * 50, speaker), temper })
      :carry(id, x, y) => panel.carry(id, Point { x: x * 100, y: y * 50 })
      :remove(id) => panel.remove(id)
    }
  }

  for i, a in panel.balloons {
    for b in panel.balloons[..i] {
      crosses = a.lettering.outline.any(point => b.covers(point.plus(a.center)))
      expect a.line.id != b.line.id
      expect not crosses or (a.line.speaker is not none and a.line.speaker == b.line.speaker)
    }
  }
}
