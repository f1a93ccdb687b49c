// Saves the strip in a file that can be opened and corrected later.
import browser
import json
import ./arranging
import ./export { file_name }
import ./messages
import ./saved_strip { SavedStrip, read_strip_file }
import ./studio

pub fn save() {
  text = json.encode(SavedStrip.of(studio.strip))
  Files.download(File([text], "{file_name}.json", type: "application/json"))
}

pub action open(file: File) {
  queue if running

  if await Files.read_text(file) is some(text) and read_strip_file(text) is some(saved) {
    arranging.open(saved)
  } else {
    messages.show("That file isn't a strip, so nothing has changed.", kind: :warning)
  }
}
