// The commands that change which panels the strip has, or which panel a line is in.
import ./messages
import ./pacing
import ./panel { Panel }
import ./saved_strip { SavedStrip }
import ./strip { Strip }
import ./studio

pub fn add_panel() {
  studio.rearrange(studio.strip.with_added(studio.current + 1, Panel()), studio.current + 1)
}

pub fn move_panel(to: Int) {
  studio.rearrange(studio.strip.with_moved(studio.current, to), to)
}

pub fn delete_panel() {
  studio.rearrange(
    studio.strip.without(studio.current),
    min(studio.current, studio.strip.panels.size - 2),
  )
}

pub fn start_panel_at(id: Int) {
  first = studio.panel.index_of(id) else return
  if studio.rearrange(pacing.split(studio.strip, studio.current, first), studio.current + 1) {
    follow(id)
  }
}

pub fn send(id: Int, to: Int) {
  index = studio.panel.index_of(id) else return
  next = pacing.sent(studio.strip, studio.current, index, to) catch _ {
    messages.show(
      "There's no room for that line in panel {to + 1}. Delete or shorten a balloon there first.",
      kind: :warning,
    )
    return
  }

  place = if to > studio.current { 0 } else { next.panels[to].balloons.size - 1 }
  if studio.rearrange(next, to) { follow(studio.panel.balloons[place].line.id) }
}

// The menu that she used has gone with its panel, so the focus goes to the same line's in this one.
fn follow(id: Int) {
  studio.select(id)
  Window.focus("pacing-{id}")
}

pub fn clear() { replace_strip(Strip.of([Panel()])) }

pub fn open(saved: SavedStrip) {
  restored = saved.restored()
  if replace_strip(restored.strip) { messages.quote_left_out(restored.left_out) }
}

// It starts at the first panel. That, or the one that she was on, may be the same in both strips,
// and then Undo and Redo have to show another.
fn replace_strip(next: Strip) -> ignorable Bool {
  studio.rearrange(
    next,
    0,
    undo_shows: studio.strip.changed_from(next, studio.current),
    redo_shows: next.changed_from(studio.strip, 0),
  )
}
