// Follows the pointer over the panel, as it draws a balloon, flicks a tail or carries a balloon.
import browser
import ./badges { badge_place, badge_radius }
import ./balloon { Balloon, Line }
import ./cast { panel_height, panel_width, speaker_aimed_at }
import ./editing
import ./geometry { Point }
import ./messages
import ./shape { Radii, Shape }
import ./stroke { Flick, Loop, Sample, handling_so_far, interpret, longest_tap }
import ./studio
import ./temper { Handling }
import ./vector { Oval, Vector }

// A flick may start this far outside its balloon, in dots.
const flick_reach = 600.0

// This share of a balloon is for carrying it by, and the rim round that is for flicking from.
pub const grip_share = 0.72

// A finger or a pen may slip this far in a tap, in pixels of the screen.
const longest_slip = 8.0

// A press on a balloon carries it once it has gone this far, in dots. It's less than a tap may
// wander elsewhere, since a small move of a balloon is worth making, and a stroke that short isn't.
const shortest_carry = longest_tap / 2.0

// `offset` is from the pointer to the balloon's middle.
data Grip { id: Int, offset: Vector, from: Vector, has_moved: Bool = false }

data Pointer { id: Int, is_finger: Bool }

// Only one pointer is followed, so a palm that lands mid-stroke does nothing.
var pointer: Pointer? = none
pub var samples = List<Sample>()
var grip: Grip? = none
var last_handling: Handling? = none

// How the stroke in hand is being read, or else how the last loop was.
pub live handling = if @samples.is_empty() { @last_handling } else { handling_so_far(@samples) }

fn sample_of(event: PointerEvent) -> Sample {
  pixel = F64(panel_width) / max(event.width, 1.0)
  at = Vector { x: event.x, y: event.y } * pixel

  // A stroke may stray from the panel, but not so far that its numbers get out of hand.
  x = at.x.clamp(-3000.0, F64(panel_width) + 3000.0)
  y = at.y.clamp(-3000.0, F64(panel_height) + 3000.0)
  Sample { at: Vector { x, y }, time_ms: event.time_stamp, pixel }
}

fn slip_of(event: PointerEvent) -> F64 {
  if event.touch or event.pen { longest_slip * sample_of(event).pixel } else { 0.0 }
}

pub fn press(event: PointerEvent) {
  if event.button != 0 or (@pointer is some(first) and not first.yields_to(event)) { return }

  cancel()
  @pointer = Pointer { id: event.id, is_finger: event.touch }
  sample = sample_of(event)
  if gripped_at(sample.at) is some(balloon) {
    @grip = Grip {
      id: balloon.line.id,
      offset: balloon.center.vector() - sample.at,
      from: sample.at,
    }
  } else {
    @samples = [sample]
  }
}

// A finger that was down before the pen is likely to be the hand that holds it.
fn Pointer.yields_to(self, press: PointerEvent) -> Bool {
  press.id == @id or (press.pen and @is_finger)
}

// A balloon that has no tail yet can be flicked from anywhere, so only its number carries it.
fn gripped_at(at: Vector) -> Balloon? {
  balloons = studio.panel.balloons
  for numbered in balloons {
    badge = badge_place(numbered, balloons, studio.tail_ends)
    if (badge - at).length() <= badge_radius * 1.2 { return numbered }
  }

  balloon = try studio.panel.balloon_near(at, 0.0)
  center = balloon.center.vector()
  is_on_grip = balloon.covers(Point.near(center + (at - center) / grip_share))
  if is_on_grip and balloon.line.speaker is not none { balloon } else { none }
}

pub fn move(event: PointerEvent) {
  if @pointer?.id != event.id { return }

  sample = sample_of(event)
  held = @grip else {
    @samples.push(sample)
    return
  }

  if held.has_moved or (sample.at - held.from).length() > max(shortest_carry, slip_of(event)) {
    @grip = Grip { ..held, has_moved: true }
    editing.carry(held.id, Point.near(sample.at + held.offset))
  }
}

pub fn lift(event: PointerEvent) {
  if @pointer?.id != event.id { return }

  if @grip is some(held) {
    if held.has_moved { studio.finish_held() } else { studio.resume_typing(held.id) }
  } else {
    finish_stroke(event)
  }

  cancel()
}

fn finish_stroke(event: PointerEvent) {
  match interpret(@samples, slip: slip_of(event)) {
    :tap(at) => choose(at)
    :flick(flick) => add_tail(flick)
    :ring(ring) => add_balloon(ring, event.touch)
    :scribble => messages.show("That wasn't quite a loop. Go all the way round to make a balloon.")
  }
}

pub fn lose(event: PointerEvent) {
  if @pointer?.id == event.id { cancel() }
}

pub fn cancel() {
  @pointer = none
  @samples = []
  @grip = none
  studio.put_balloon_back()
}

// A pointer that's lifted over another window is never reported.
task let_go_on_leaving {
  loop {
    await Window.wait_for(["blur"])
    cancel()
  }
}

// A stroke or a grip belongs to the panel where it began.
task let_go_on_turning {
  restart on studio.turns

  cancel()
}

fn choose(at: Vector) {
  if studio.panel.balloon_near(at, 0.0) is some(balloon) {
    studio.resume_typing(balloon.line.id)
  } else {
    studio.select(none)

    // A mouse's press has already moved the focus, but a touch doesn't.
    stage = document.get_element_by_id("stage")?.as<HTMLElement>() else panic("there's no stage")
    stage.focus(prevent_scroll: true)
  }
}

fn add_balloon(ring: Loop, is_by_finger: Bool) {
  oval = Oval.around(ring.path)
  @last_handling = ring.handling
  line = Line {
    id: studio.panel.unused_id(),
    speaker: if ring.flick is some(flick) { speaker_aimed_at(flick) } else { none },
    temper: ring.handling.temper(),
    shape: Shape.of_loop(ring.path),
    drawn: Radii.near(oval.reach_of(ring.path)),
    spot: Point.near(oval.center),
  }

  if not editing.put(line) { return }

  // A phone's keyboard would hide the panel while there's still a tail to flick.
  if line.speaker is not none or not is_by_finger { studio.start_typing(line.id) }
}

fn add_tail(flick: Flick) {
  id = studio.panel.balloon_near(flick.from, flick_reach)?.line.id else {
    messages.show("A tail starts at a balloon. Draw a loop first, and flick from its edge.")
    return
  }

  speaker = speaker_aimed_at(flick) else {
    messages.show("That tail points at nobody. Flick toward one of the neighbors.")
    return
  }

  editing.revise(id, line => line.speaker = speaker)
  if studio.panel.get(id)?.line.text == "" { studio.start_typing(id) }
}
