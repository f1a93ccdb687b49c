// The copy of the strip that the browser keeps, which every tab shares.
import storage
import ./messages
import ./sample { sample_quarrel }
import ./saved_strip { SavedStrip, read_browser_copy }
import ./strip { Strip }
import ./studio

// It was named when the browser kept just one.
const slot_key = "panel"

live slot = storage.slot(
  slot_key,
  SavedStrip { panels: [sample_quarrel] },
  from_text: read_browser_copy,
  on.outside_change: studio.take_outside_change(),
)

// The saved strip, as it was when it was last opened.
pub var opened = @slot.value.restored()

pub fn open_again() { @opened = @slot.value.restored() }

// A tab that was asleep has missed the others' saves. It returns false, and doesn't erase them.
pub fn save(strip: Strip) -> Bool {
  (known, next) = (copy @slot.value, SavedStrip.of(strip))
  @slot.change(newest => {
    if newest != known { return false }
    newest = copy next
    true
  })
}

// Her next change saves over whatever didn't open, so each message stays until she closes it.
task report_left_out {
  restart on @opened.left_out

  messages.quote_left_out(@opened.left_out)
}

task report_unreadable {
  run while @slot.is_unreadable

  text = Storage.get(:local, slot_key) else ""
  messages.show(
    "Your saved strip couldn't be read, so here's the sample. This is what was saved:\n{text}",
    kind: :error,
    duration: 0s,
  )
}
