// The panel's frame, and the two neighbors who lean out of their windows in it.
import ./geometry { Dots, Point, Rect }
import ./hull { Hull }
import ./stroke { Flick }

pub const panel_width = 12_000
pub const panel_height = 8000

// Balloons stay inside this, clear of the panel's border.
pub const frame = Rect { left: 100, top: 100, right: panel_width - 100, bottom: panel_height - 100 }

pub table Speaker | label: Str    | head_x: Dots {
  quince          | "Mrs. Quince" | 1950
  bramble         | "Mr. Bramble" | 10_050
}

pub const head_y = 5850

pub fn Speaker.head(self) -> Point { Point { x: @head_x, y: head_y } }

pub fn Speaker.other(self) -> Speaker {
  if self == :quince { :bramble } else { :quince }
}

// No balloon may cover this.
pub fn Speaker.face(self) -> Hull {
  corners = [(-450, -800), (450, -800), (750, -300), (750, 900), (-750, 900), (-750, -300)]
  Hull.around(corners.map(((x, y)) => @head().plus(Point { x, y })))
}

pub const faces = Speaker.all.map(speaker => speaker.face())

// A flick may miss by this many radians, and still point at someone.
const widest_miss = 0.9

pub fn speaker_aimed_at(flick: Flick) -> Speaker? {
  Speaker.all
    .filter(speaker => miss(flick, speaker) <= widest_miss)
    .min_by(speaker => miss(flick, speaker))
}

fn miss(flick: Flick, speaker: Speaker) -> F64 {
  (flick.to - flick.from).turn_to(speaker.head().vector() - flick.from).abs()
}
