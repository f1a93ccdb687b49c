// The balloons of one panel, in the order that they're spoken.
import math { tau }
import ./balloon { Balloon, Footprint, Line }
import ./cast { faces, frame }
import ./geometry { Point, Rect }
import ./hull { apart_hulls_share_no_point }
import ./vector { Vector }

pub const most_characters = 300

pub type Refusal = too_long | no_room

pub type Panel { pub readonly balloons: List<Balloon> }
  claim every balloon in @balloons { is_in_view(balloon.footprint()) }
  claim every balloon in @balloons { balloon.line.text.char_count() <= most_characters }
  claim every i in 0..@balloons.size {
    every j in 0..@balloons.size { i == j or get_along(@balloons[i], @balloons[j]) }
  }
  claim every i in 0..@balloons.size {
    every j in 0..@balloons.size { i == j or @balloons[i].line.id != @balloons[j].line.id }
  }

// Two balloons touch only if their tails point to the same speaker and both or neither are
// thoughts, and even then their words don't.
spec fn get_along(a: Balloon, b: Balloon) -> Bool {
  a.footprint().rim.is_apart_from(b.footprint().rim)
    or (a.line.speaker is not none
      and a.line.speaker == b.line.speaker
      and (a.line.temper == :thought) == (b.line.temper == :thought)
      and a.footprint().core.is_apart_from(b.footprint().core))
}

fn is_in_view(footprint: Footprint) -> Bool {
  footprint.rim.is_within(frame) and faces.all(face => face.is_apart_from(footprint.rim))
}

// What those rules mean for the outlines and words themselves, and not just for their hulls.
pub proof fn balloons_keep_to_themselves(panel: Panel, i: Int, j: Int, point: Point) {
  require 0 <= i < panel.balloons.size and 0 <= j < panel.balloons.size

  require panel.balloons[i].footprint() returns _, panel.balloons[j].footprint() returns _

  spec balloon = panel.balloons[i]
  spec other = panel.balloons[j]

  // No outline or word leaves the frame, or reaches onto a face.
  claim if balloon.has_corner_at(point) or balloon.has_word_at(point) {
    frame.contains(Rect.between(point, point)) and every face in faces { not face.holds(point) }
  }

  // No word lies over another balloon's.
  claim i == j or not (balloon.has_word_at(point) and other.has_word_at(point))

  // No outline reaches into a balloon unless both have one speaker.
  claim if i != j and balloon.has_corner_at(point) and other.footprint().rim.holds(point) {
    balloon.line.speaker is not none and balloon.line.speaker == other.line.speaker
  }

  spec mine = balloon.footprint()
  spec theirs = other.footprint()
  prove is_in_view(mine)
  prove if balloon.has_corner_at(point) or balloon.has_word_at(point) { mine.rim.holds(point) }
  prove i == j or get_along(balloon, other)
  apart_hulls_share_no_point(mine.rim, theirs.rim, point)
}

pub fn Panel.new() -> Panel { Panel { balloons: [] } }

pub fn Panel.lines(self) -> List<Line> { @balloons.map(balloon => balloon.line) }

pub fn Panel.index_of(self, id: Int) -> Int? {
  claim every i, balloon in @balloons { (result == i) == (balloon.line.id == id) }
  claim if result is some(index) { 0 <= index < @balloons.size }

  @balloons.find_where(balloon => balloon.line.id == id)
}

pub fn Panel.get(self, id: Int) -> read Balloon? {
  @balloons.first_where(balloon => balloon.line.id == id)
}

pub fn Panel.unused_id(self) -> Int {
  claim every balloon in @balloons { balloon.line.id != result }

  (@balloons.map(balloon => balloon.line.id).max() else 0) + 1
}

// Where merged balloons both cover the point, it's the one whose middle is nearer.
pub fn Panel.balloon_near(self, point: Vector, reach: F64) -> Balloon? {
  @balloons
    .filter(balloon => balloon.distance_to(point) <= reach)
    .min_by(balloon => (balloon.distance_to(point), (balloon.center.vector() - point).length()))
}

// The script is that of `before`, with `line` in place of the one that had its id, or else at the
// end. Every other line is where it was in the script, and only its spot may have changed.
pub spec fn Panel.has_put(self, line: Line, before: Panel) -> Bool {
  place = before.index_of(line.id) else before.balloons.size
  @balloons.size == max(before.balloons.size, place + 1)
    and identical(@balloons[place].line, line)
    and every i, other in before.balloons {
      i == place or @balloons[i].line.is_same_but_for_spot(other.line)
    }
}

// Nothing is in the way of `balloon` where it is, apart from the one that it would replace.
pub spec fn Panel.has_room_for(self, balloon: Balloon) -> Bool {
  is_in_view(balloon.footprint()) and every other in @balloons {
    other.line.id == balloon.line.id or get_along(balloon, other)
  }
}

// Nothing is in the way of a balloon from another panel, where it is.
pub spec fn Panel.has_room_for_another(self, balloon: Balloon) -> Bool {
  is_in_view(balloon.footprint()) and every other in @balloons { get_along(balloon, other) }
}

pub spec fn Panel.times_said(self, line: Line) -> Int {
  @balloons.count(balloon => balloon.line.is_said_as(line))
}

// Adds a line to the end of the script, or replaces the one that has its id.
pub fn Panel.put(edit self, line: Line) {
  claim if fails { identical(self, old self) }
  claim if succeeds { @has_put(line, old self) }
  claim every i, other in old @balloons {
    other.line.id == line.id or identical(@balloons[i], other)
  }

  // A line that has room at its spot isn't refused, and its balloon goes just there.
  claim if line.text.char_count() <= most_characters
      and Balloon.of(line) is some(balloon)
      and (old self).has_room_for(balloon) {
    succeeds and identical(@get(line.id), some(balloon))
  }

  if line.text.char_count() > most_characters { fail Refusal.too_long }
  @settle(Balloon.of(line) else fail Refusal.no_room)
}

// It has the same lines in the same order, wherever their balloons are.
pub spec fn Panel.has_script_of(self, other: Panel) -> Bool {
  @balloons.size == other.balloons.size
    and every i, balloon in @balloons { balloon.line.is_same_but_for_spot(other.balloons[i].line) }
}

pub fn Panel.carry(edit self, id: Int, spot: Point) {
  claim if fails { identical(self, old self) }
  claim @has_script_of(old self)
  claim every i, other in old @balloons { other.line.id == id or identical(@balloons[i], other) }

  index = @index_of(id) else return
  @settle(@balloons[index].carried_to(spot))

  // She sees where it ends up, so that's its spot from now on.
  settled = @balloons[index].carried_to(@balloons[index].center)

  // That moves nothing, so it's still in view and still gets along.
  prove identical(settled.footprint(), @balloons[index].footprint())
  @balloons[index] = settled
}

// Gives a balloon the nearest place to its spot where it gets along with the rest, which stay put.
pub fn Panel.settle(edit self, balloon: Balloon) {
  proved require balloon.line.text.char_count() <= most_characters
  claim if fails { identical(self, old self) }
  claim if succeeds { @has_put(balloon.line, old self) }
  claim every i, other in old @balloons {
    other.line.id == balloon.line.id or identical(@balloons[i], other)
  }

  claim if (old self).has_room_for(balloon) {
    succeeds and identical(@get(balloon.line.id), some(balloon))
  }

  index = @index_of(balloon.line.id) else @balloons.size
  var others = @balloons
  if index < others.size { _ = others.remove(index) }
  center = clear_place(balloon, others) else fail Refusal.no_room
  others.insert(index, balloon.shifted_to(center))
  @balloons = others
}

pub fn Panel.remove(edit self, id: Int) {
  claim identical(@balloons, (old @balloons).filter(balloon => balloon.line.id != id))

  index = @index_of(id) else return
  _ = @balloons.remove(index)
}

// Changes when a line is spoken, and leaves its balloon where it is.
pub fn Panel.reorder(edit self, from: Int, to: Int) {
  require 0 <= from < @balloons.size and 0 <= to < @balloons.size
  claim is_permutation(@balloons, old @balloons) and identical(@balloons[to], old @balloons[from])
  claim identical(@balloons.without(to), (old @balloons).without(from))
  claim every i in 0..min(from, to) { identical(@balloons[i], old @balloons[i]) }

  moved = @balloons.remove(from)
  @balloons.insert(to, moved)
}

// The balloons before `index` and the rest, each where it was.
pub fn Panel.split_at(self, index: Int) -> (Panel, Panel) {
  require 0 <= index <= @balloons.size
  claim identical(result.0.balloons, @balloons[..index])
  claim identical(result.1.balloons, @balloons[index..])

  (Panel { balloons: @balloons[..index] }, Panel { balloons: @balloons[index..] })
}

data Neighbor { footprint: Footprint, may_merge: Bool }

fn clear_place(balloon: Balloon, others: [Balloon]) -> Point? {
  claim if result is some(center) {
    is_in_view(balloon.footprint_at(center))
      and every other in others { get_along(balloon.shifted_to(center), other) }
  }

  claim if is_in_view(balloon.footprint()) and every other in others { get_along(balloon, other) } {
    result == balloon.center
  }

  neighbors = others.map(other => Neighbor {
    footprint: other.footprint(),
    may_merge: balloon.line.may_merge_with(other.line),
  })

  if is_clear(balloon.footprint(), neighbors) { return balloon.center }

  reach = balloon.footprint_at(Point { x: 0, y: 0 }).rim.bounds()
  start = inside_frame(balloon.line.spot, reach)
  for detour in detours {
    center = inside_frame(start.plus(detour), reach)
    if is_clear(balloon.footprint_at(center), neighbors) { return center }
  }

  none
}

fn is_clear(footprint: Footprint, neighbors: [Neighbor]) -> Bool {
  is_in_view(footprint) and neighbors.all(neighbor => neighbor.allows(footprint))
}

fn Neighbor.allows(self, footprint: Footprint) -> Bool {
  footprint.rim.is_apart_from(@footprint.rim)
    or (@may_merge and footprint.core.is_apart_from(@footprint.core))
}

// `reach` is how far a balloon extends from its middle.
fn inside_frame(center: Point, reach: Rect) -> Point {
  Point {
    x: max(min(center.x, frame.right - reach.right), frame.left - reach.left),
    y: max(min(center.y, frame.bottom - reach.bottom), frame.top - reach.top),
  }
}

// Ever wider rings of places to try, out to the far corner of the panel.
const detours = rings()

fn rings() -> List<Point> {
  var points: List<Point> = [Point { x: 0, y: 0 }], radius = 30.0
  while radius < 14_000.0 {
    for i in 0..40 {
      points.push(Point.near(Vector.at_angle(tau * F64(i) / 40.0) * radius))
    }

    radius = radius * 1.06 + 30.0
  }

  points
}
