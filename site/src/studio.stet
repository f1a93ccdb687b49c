// The panel that's being worked on, and each change that can be made to it.
import widgets/toasts
import ./balloon { Line }
import ./cast { Speaker }
import ./chains { chains_of }
import ./geometry { Point }
import ./panel { Panel, Refusal, most_characters }
import ./proverbs { next_proverb }
import ./reading { Mixup, reading_numbers }
import ./sample { sample_lines }
import ./shape { Radii }
import ./temper { Temper }
import ./untangle { untangled }

pub var panel = sample_panel()

// The id of the line that's being worked on.
pub var selected: Int? = none

pub live chains = chains_of(@panel.balloons)
pub live numbers = reading_numbers(@panel.balloons)
pub live mixups = reading.mixups(@panel.lines(), @numbers)

fn sample_panel() -> Panel {
  var sample = Panel()
  for line in sample_lines {
    sample.put(line) catch _ { panic("the sample doesn't fit") }
  }

  sample
}

pub fn select(id: Int?) { @selected = id }

// Adds or replaces a line. If it's refused, this says why and returns false.
pub fn put(line: Line) -> ignorable Bool {
  var next = @panel
  next.put(line) catch refusal {
    toasts.show(explain(refusal), kind: :warning)
    return false
  }

  @panel = next
  @selected = line.id
  true
}

pub fn revise(id: Int, change: fn(edit Line)) {
  var line = copy @panel.get(id)?.line else return
  change(edit line)
  put(line)
}

pub fn set_text(id: Int, text: Str) { revise(id, line => line.text = text) }

pub fn lend_proverb(id: Int) {
  in_use = @panel.lines().map(line => line.text)
  revise(id, line => line.text = next_proverb(line.temper, line.text, in_use))
}

// It answers the last line, from a little further down the page.
pub fn add_ready_made(temper: Temper) {
  last = @panel.balloons.last()
  speaker = last?.line.speaker?.other() else Speaker.quince
  spot = Point {
    x: if speaker == :quince { 2900 } else { 9100 },
    y: (last?.center.y else 0) + if speaker == :quince { 1400 } else { 200 },
  }

  id = @panel.unused_id()
  drawn = Radii { across: 1400, down: 700 }
  if put(Line { id, speaker, temper, drawn, spot }) { start_typing(id) }
}

pub fn start_typing(id: Int) {
  select(id)
  Window.focus("words-{id}")
}

pub fn remove(id: Int) {
  @panel.remove(id)
  if @selected == id { @selected = none }
}

pub fn reorder(from: Int, to: Int) { @panel.reorder(from, to) }

pub fn fix_order(mixup: Mixup) {
  if untangled(@panel, mixup) is some(mended) {
    @panel = mended
  } else {
    toasts.show("No single move would mend that. Try dragging the balloons, or reorder the script.")
  }
}

pub fn clear() {
  @panel = Panel()
  @selected = none
}

fn explain(refusal: Refusal) -> Text {
  match refusal {
    :too_long => "A balloon holds {most_characters} characters at most. Draw another for the rest."
    :no_room => "There's no room for that. Move or delete another balloon first."
  }
}
