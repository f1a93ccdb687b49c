// The commands that change a line's words, as they're typed whole or composed in stages.
import ./balloon { Line }
import ./editing
import ./studio
import ./timeline { burst_for }

pub fn set_text(id: Int, text: Str) {
  before = studio.panel.get(id)?.line.text else return
  studio.start_edit(before, text)
  editing.revise(id, line => line.text = text, part_of: burst_for(id, before, text))
}

// Each stage starts again from the panel as it was, so any room that was made for an earlier one is
// given back.
pub fn compose(id: Int, text: Str) {
  if studio.held != :letters(id) and not studio.finish_held() { return }
  if studio.panel.get(id)?.line.text == text { return }

  before = studio.panel_before_held().value
  line = before.get(id)?.line else return
  next = editing.panel_with(Line { ..line, text }, before) else return
  studio.select(id)
  studio.hold(:letters(id), next)
}

// Some browsers only report the finished letters after this.
pub fn finish_composing(id: Int, text: Str) {
  if studio.held != :letters(id) { return }
  compose(id, text)
  studio.finish_held()
}
