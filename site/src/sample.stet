// The quarrel that's on the page at a first visit.
import ./balloon { Line }
import ./geometry { Point }
import ./saved_panel { SavedPanel }
import ./shape { Radii, Ripple, Shape }

pub const sample_quarrel = SavedPanel { lines: sample_lines }

pub const sample_lines: List<Line> = [
  Line {
    id: 1,
    text: "Good fences make good neighbors, Mr. Bramble.",
    speaker: :quince,
    shape: Shape { ripples: [Ripple {}, Ripple { sine: -30 }, Ripple { cosine: 15 }] },
    drawn: Radii { across: 1750, down: 900 },
    spot: Point { x: 2300, y: 1300 },
  },
  Line {
    id: 2,
    text: "Empty vessels make the most noise!",
    speaker: :bramble,
    temper: :shout,
    shape: Shape { ripples: [Ripple {}, Ripple { sine: 25 }] },
    drawn: Radii { across: 2150, down: 1000 },
    spot: Point { x: 8900, y: 1700 },
  },
  Line {
    id: 3,
    text: "So I hear, dear. So does the whole lane.",
    speaker: :quince,
    temper: :whisper,
    drawn: Radii { across: 1250, down: 750 },
    spot: Point { x: 4700, y: 3300 },
  },
  Line {
    id: 4,
    text: "Least said, soonest mended.",
    speaker: :bramble,
    temper: :thought,
    drawn: Radii { across: 1050, down: 650 },
    spot: Point { x: 6800, y: 4900 },
  },
]
