// A line of the script, and the balloon that's made from it.
import json { Json }
import ./cast { Speaker }
import ./geometry { Point, encloses }
import ./hull { Hull }
import ./lettering { Lettering, fit }
import ./shape { Radii, Shape }
import ./temper { Temper }
import ./vector { Vector }

// All that the cartoonist has decided about one balloon.
pub data Line {
  key id: Int,
  text: Text = "",
  // Whoever its tail points to. It's none until it has a tail.
  speaker: Speaker? = none,
  temper: Temper = :speech,
  shape: Shape = Shape {},
  drawn: Radii,
  // Where she put it. If something's in the way there, the balloon sits nearby.
  spot: Point,
}

pub Line is Json

// It has the same id, words, speaker, temper and loop.
pub spec fn Line.is_same_but_for_spot(self, other: Line) -> Bool {
  identical(self, Line { ..other, spot: @spot })
}

// It has the same words, speaker, temper and loop, though it may be in another panel.
pub spec fn Line.is_said_as(self, other: Line) -> Bool {
  identical(self, Line { ..other, id: @id, spot: @spot })
}

// A thought isn't heard, so it doesn't run together with words that are.
pub fn Line.may_merge_with(self, other: Line) -> Bool {
  claim if result { @speaker is not none and @speaker == other.speaker }

  @speaker is not none
    and @speaker == other.speaker
    and (@temper == :thought) == (other.temper == :thought)
}

// The room that's kept round an outline for its ink. A shout's runs out to a point at each spike.
table ink_margin(temper: Temper) -> u16 {
  :shout => 190
  else   => 60
}

const word_margin = 60

pub type Balloon {
  pub readonly line: Line,
  pub readonly lettering: Lettering,
  pub readonly center: Point,
  // These cover the whole balloon and its heart, where the words are, relative to `center`.
  rim: Hull,
  core: Hull,
}
  claim @lettering.is_for(@line.text, @line.shape, @line.drawn, @line.temper)
  // All but its center follows from its line, so the line is enough to save.
  claim identical(fit(@line.text, @line.shape, @line.drawn, @line.temper), some(@lettering))
  claim identical(@rim, rim_of(@lettering, @line.temper)) and identical(@core, core_of(@lettering))
  claim every point in @lettering.outline { @rim.holds(point) }
  claim every box in @lettering.boxes {
    every corner in box.corners() { @core.holds(corner) and @rim.holds(corner) }
  }

// The line would make this balloon again, just where it is.
pub spec fn Line.stands_for(self, balloon: Balloon) -> Bool {
  identical(self, Line { ..balloon.line, id: @id, spot: balloon.center })
}

pub spec fn Balloon.looks_like(self, other: Balloon) -> Bool {
  @center == other.center
    and identical(@lettering, other.lettering)
    and identical(@rim, other.rim)
    and identical(@core, other.core)
    and @line.speaker == other.line.speaker
    and @line.temper == other.line.temper
}

pub fn Balloon.of(line: Line) -> Balloon? {
  claim every model: Balloon {
    if line.stands_for(model) { result is some(balloon) and balloon.looks_like(model) }
  }

  claim if result is some(balloon) {
    identical(balloon.line, line) and balloon.center == line.spot
  }

  lettering = try fit(line.text, line.shape, line.drawn, line.temper)
  (rim, core) = (rim_of(lettering, line.temper), core_of(lettering))
  Balloon { line, lettering, center: line.spot, rim, core }
}

fn rim_of(lettering: Lettering, temper: Temper) -> Hull {
  // The words add nothing to it, but this way the proofs needn't know that an outline surrounds
  // them.
  Hull.around(lettering.outline + word_corners(lettering), margin: ink_margin(temper))
}

fn core_of(lettering: Lettering) -> Hull {
  // The middle counts even if it has no words, so that no balloon is swallowed by another.
  middle = lettering.outline.map(point => Point { x: point.x / 2, y: point.y / 2 })
  Hull.around(word_corners(lettering) + middle, margin: word_margin)
}

fn word_corners(lettering: Lettering) -> List<Point> {
  lettering.boxes.flat_map(box => box.corners())
}

// The same balloon, put down somewhere else.
pub fn Balloon.carried_to(self, spot: Point) -> Balloon {
  Balloon { ..self, line: Line { ..@line, spot }, center: spot }
}

// The same balloon, standing aside from its spot.
pub fn Balloon.shifted_to(self, center: Point) -> Balloon { Balloon { ..self, center } }

// What a balloon takes up in the panel.
pub data Footprint { rim: Hull, core: Hull }

pub fn Balloon.footprint_at(self, center: Point) -> Footprint {
  Footprint { rim: @rim.moved(center), core: @core.moved(center) }
}

pub fn Balloon.footprint(self) -> Footprint {
  claim every point: Point {
    if @has_corner_at(point) { result.rim.holds(point) }
  }

  claim every point: Point {
    if @has_word_at(point) { result.core.holds(point) and result.rim.holds(point) }
  }

  @footprint_at(@center)
}

// A corner of its outline is at this point of the panel.
pub spec fn Balloon.has_corner_at(self, point: Point) -> Bool {
  any corner in @lettering.outline {
    point.x == @center.x + corner.x and point.y == @center.y + corner.y
  }
}

// This point of the panel is in the box of one of its words.
pub spec fn Balloon.has_word_at(self, point: Point) -> Bool {
  any box in @lettering.boxes {
    box.left <= point.x - @center.x <= box.right and box.top <= point.y - @center.y <= box.bottom
  }
}

pub fn Balloon.covers(self, point: Point) -> Bool {
  relative = point.minus(@center)
  @rim.holds(relative) and encloses(@lettering.outline, relative)
}

pub fn Balloon.overlaps(self, other: Balloon) -> Bool {
  not @footprint().rim.is_apart_from(other.footprint().rim)
    and (@reaches_into(other) or other.reaches_into(self))
}

fn Balloon.reaches_into(self, other: Balloon) -> Bool {
  @lettering.outline.any(point => other.covers(point.plus(@center)))
}

// It's 0 for a point inside.
pub fn Balloon.distance_to(self, point: Vector) -> F64 {
  if @covers(Point.near(point)) { return 0.0 }

  relative = point - @center.vector()
  @lettering.outline.map(corner => (corner.vector() - relative).length()).min() else F64.infinity()
}
