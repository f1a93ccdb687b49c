// The panel as a place to draw, with the editor's marks over the artwork.
import unicode
import ./artwork { Artwork }
import ./badges { Badge, badge_place }
import ./balloon { Balloon }
import ./cast { panel_height, panel_width }
import ./editing
import ./geometry { Point }
import ./inking { path_round, translation }
import ./pen
import ./studio

pub view Stage() {
  <div
    id="stage"
    class="stage"
    tabindex="0"
    role="group"
    aria-label="The panel"
    on.keydown={edit_by_key(event)}
  >
    // A browser follows a tap with a click, unless the touch is prevented. By then the page may
    // have scrolled to a line's words, and the click would press whatever had come under the
    // finger.
    <svg
      id="paper"
      viewBox="0 0 {panel_width} {panel_height}"
      on.pointerdown={pen.press(event)}
      on.pointermove={pen.move(event)}
      on.pointerup={pen.lift(event)}
      on.pointercancel={pen.lose(event)}
      on.touchstart={event.prevent_default()}
    >
      <Artwork
        which={:desk}
        panel={studio.panel}
        chains={studio.chains}
        featured={studio.selected}
      />
      <Marks/>
      <Numbers/>
      <WetInk/>
    </svg>
    if studio.panel.balloons.is_empty() and pen.samples.is_empty() {
      <p class="invitation">"Loop a balloon up here, and flick its tail toward a neighbor."</p>
    }
  </div>
}

fn edit_by_key(event: KeyEvent) {
  id = studio.selected else return
  if is_typing(event) { return studio.resume_typing(id) }
  if event.ctrl or event.meta or event.alt { return }

  has_words = studio.panel.get(id)?.lettering.words.is_empty() == false
  step = if event.shift { 500 } else { 100 }
  match event.key {
    "ArrowLeft" => editing.nudge(id, Point { x: -step, y: 0 })
    "ArrowRight" => editing.nudge(id, Point { x: step, y: 0 })
    "ArrowUp" => editing.nudge(id, Point { x: 0, y: -step })
    "ArrowDown" => editing.nudge(id, Point { x: 0, y: step })
    "Backspace" if has_words => return studio.resume_typing(id)
    "Delete" | "Backspace" => editing.remove(id)
    "Enter" => studio.start_typing(id)
    else => return
  }

  event.prevent_default()
}

// A key that types nothing has a name, such as "Home". Alt is for shortcuts, but as Option or AltGr
// it also types signs and accented letters.
fn is_typing(event: KeyEvent) -> Bool {
  if event.meta or (event.ctrl and not event.alt) { return false }
  if event.key == "Dead" { return true }

  unicode.grapheme_count(event.key) == 1
    and not (event.alt and event.key[0] is 'a'..='z' | 'A'..='Z' | '0'..='9')
}

view Marks() {
  for balloon in studio.panel.balloons key balloon.line.id {
    <g transform={translation(balloon.center)} aria-hidden="true">
      if balloon.line.speaker is not none {
        <path
          class="grip"
          d={path_round(balloon.lettering.outline)}
          transform="scale({pen.grip_share})"
        />
      }
      if studio.selected == balloon.line.id {
        <path class="crop-marks" d={crop_marks(balloon)}/>
      }
      if balloon.lettering.words.is_empty() {
        <path class="ellipsis" d="M-160 0 h1 M0 0 h1 M160 0 h1"/>
      }
    </g>
  }
}

view Numbers() {
  for i, balloon in studio.panel.balloons key balloon.line.id {
    place = badge_place(balloon, studio.panel.balloons, studio.tail_ends)
    <Badge
      number={studio.numbers[i]}
      is_too_soon={studio.mixups.any(mixup => mixup.retort == i)}
      transform={translation(Point.near(place))}
    />
  }
}

fn crop_marks(balloon: Balloon) -> Text {
  box = balloon.footprint_at(Point { x: 0, y: 0 }).rim.bounds()
  "M{box.left} {box.top + 250} v-250 h250 M{box.right} {box.top + 250} v-250 h-250"
    + " M{box.left} {box.bottom - 250} v250 h250 M{box.right} {box.bottom - 250} v250 h-250"
}

view WetInk() {
  last = pen.samples.last() else return
  points =
    pen.samples.map(sample => Point.near(sample.at)).map(point => "{point.x},{point.y}").join(" ")
  temper = pen.handling.map(handling => handling.temper())

  <g class="wet-ink" data-temper={temper?.name}>
    <polyline class="casing" points={points}/>
    <polyline points={points}/>
    if temper is some(reading) {
      <text x={last.at.x.clamp(800.0, F64(panel_width) - 800.0)} y={max(last.at.y - 350.0, 500.0)}>
        {reading.label}
      </text>
    }
  </g>
}
