// The strip that's being worked on, and each change that can be made to it.
import storage
import ./balloon { Balloon, Line }
import ./cast { Speaker }
import ./chains { chains_of }
import ./crowding { with_line_put }
import ./geometry { Point }
import ./messages
import ./pacing
import ./panel { Panel, Refusal, most_characters }
import ./proverbs { next_proverb }
import ./reading { Mixup }
import ./sample { sample_lines }
import ./saved { SavedPanel }
import ./saved_strip { SavedStrip, read_kept }
import ./shape { Radii }
import ./strip { Strip }
import ./temper { Temper }
import ./timeline { Burst, Held, Timeline, burst_for }
import ./untangle { untangled }

const sample_quarrel = SavedPanel { lines: sample_lines }

// It was named when the browser kept just one.
const slot_key = "panel"

live slot = storage.slot(
  slot_key,
  SavedStrip { panels: [sample_quarrel] },
  from_text: read_kept,
  on.outside_change: take_outside_change(),
)

// The saved strip, as it was when it was last opened.
var opened = @slot.value.restored()

var timeline = Timeline(@opened.strip)
pub live strip = @timeline.strip()
pub live can_undo = @timeline.can_undo()
pub live can_redo = @timeline.can_redo()

// The panel on the desk, and its place in the strip.
pub var current = 0
pub live panel = @strip.panels[@current].value

// How many times a panel has been put on the desk. Lines in different panels may have the same id,
// so whatever holds an id has to let go when this changes.
pub var turns = 0

// The id of the line that's being worked on.
pub var selected: Int? = none

pub live chains = chains_of(@panel)
pub live tail_ends = @chains.flat_map(chain => chain.tail?.end() else [])
pub live numbers = @strip.numbers_in(@current)
pub live mixups = reading.mixups(@panel.lines(), @numbers)

// Her next change saves over whatever didn't open, so each message stays until she closes it.
task report_left_out {
  restart on @opened.left_out

  quote_left_out(@opened.left_out)
}

fn quote_left_out(left_out: [List<Text>]) {
  var quotes = List<Text>()
  for at, lines in left_out {
    for words in lines { quotes.push("Panel {at + 1}: “{words}”") }
  }

  if quotes.is_empty() { return }
  count = quotes.size.with_noun("line", "lines")
  messages.show(
    "Your saved strip opened without {count}:\n{quotes.join("\n")}",
    kind: :error,
    duration: 0s,
  )
}

task report_unreadable {
  run while @slot.is_unreadable

  text = Storage.get(:local, slot_key) else ""
  messages.show(
    "Your saved strip couldn't be read, so here's the sample. This is what was saved:\n{text}",
    kind: :error,
    duration: 0s,
  )
}

// Another tab has changed the strip, and an Undo here would erase its work.
fn take_outside_change() {
  @opened = @slot.value.restored()
  @timeline = Timeline(@opened.strip)
  if not @strip.has(@current) { turn_to(@strip.panels.size - 1) }
  @selected = none
}

// A change to the panel on the desk. It returns false if that was dropped for another tab's.
fn commit(next: Panel, part_of: Burst? = none) -> ignorable Bool {
  if not finish_held() { return false }
  if next == @panel { return true }
  @timeline.change(@strip.with_panel(@current, next), @current, @current, part_of: part_of)
  settle()
}

// A change to the strip's panels, which leaves the one at `shown` on the desk. Undo shows the panel
// that was there before and Redo shows that one, unless they're given others.
fn rearrange(
  next: Strip,
  shown: Int,
  undo_shows: Int? = none,
  redo_shows: Int? = none,
) -> ignorable Bool {
  if not finish_held() { return false }
  @timeline.change(next, undo_shows else @current, redo_shows else shown)
  turn_to(shown)
  settle()
}

// A stage of a change that's still in hand. Letters are saved as they're made, and a balloon only
// once it's put down.
fn hold(held: Held, next: Panel) {
  @timeline.hold(held, @strip.with_panel(@current, next), @current)
  if held != :balloon { settle() }
}

// Finishes any change that's in hand. It returns false if that was dropped for another tab's.
pub fn finish_held() -> ignorable Bool {
  held = @timeline.held() else return true
  @timeline.finish()
  held != :balloon or settle()
}

pub fn put_balloon_back() { @timeline.put_balloon_back() }

fn turn_to(at: Int) {
  @current = at
  @turns += 1
  @timeline.end_burst()
  @selected = none
}

// Saves the strip after a change. It returns false if the change was dropped for another tab's.
fn settle() -> ignorable Bool {
  if @selected is some(id) and @panel.get(id) is none { @selected = none }
  if save() { return true }

  take_outside_change()
  messages.show("The strip had changed in another tab. Here's how it is now.", kind: :warning)
  false
}

// A tab that was asleep has missed the others' saves. It returns false, and doesn't erase them.
fn save() -> Bool {
  (known, next) = (copy @slot.value, SavedStrip.of(@strip))
  @slot.change(newest => {
    if newest != known { return false }
    newest = copy next
    true
  })
}

pub fn undo() {
  finish_held()
  before = @strip
  if @timeline.undo() is some(at) { return_to(at, before) }
}

pub fn redo() {
  finish_held()
  before = @strip
  if @timeline.redo() is some(at) { return_to(at, before) }
}

// If only the panel on the desk has changed, she stays at the line that she's working on.
fn return_to(at: Int, before: Strip) {
  if at != @current or before.with_panel(at, @panel) != @strip { turn_to(at) }
  settle()
}

pub fn choose_panel(at: Int) {
  if at != @current and finish_held() { turn_to(at) }
}

pub fn add_panel() {
  rearrange(@strip.with_added(@current + 1, Panel()), @current + 1)
}

pub fn move_panel(to: Int) { rearrange(@strip.with_moved(@current, to), to) }

pub fn delete_panel() {
  rearrange(@strip.without(@current), min(@current, @strip.panels.size - 2))
}

pub fn start_panel_at(id: Int) {
  first = @panel.index_of(id) else return
  if rearrange(pacing.split(@strip, @current, first), @current + 1) { follow(id) }
}

pub fn send(id: Int, to: Int) {
  index = @panel.index_of(id) else return
  next = pacing.sent(@strip, @current, index, to) catch _ {
    messages.show(
      "There's no room for that line in panel {to + 1}. Delete or shorten a balloon there first.",
      kind: :warning,
    )
    return
  }

  place = if to > @current { 0 } else { next.panels[to].balloons.size - 1 }
  if rearrange(next, to) { follow(@panel.balloons[place].line.id) }
}

// The menu that she used has gone with its panel, so the focus goes to the same line's in this one.
fn follow(id: Int) {
  select(id)
  Window.focus("pacing-{id}")
}

pub fn select(id: Int?) {
  if id == @selected { return }
  @timeline.end_burst()
  @selected = id
}

// Where there's no room at all, the balloon stays where it last had some.
pub fn carry(id: Int, spot: Point) {
  select(id)
  var next = copy @panel
  next.carry(id, spot) catch _ {}
  hold(:balloon, next)
}

pub fn nudge(id: Int, by: Point) {
  center = @panel.get(id)?.center else return
  var next = copy @panel
  next.carry(id, center.plus(by)) catch _ { return }
  commit(next, part_of: :nudging(id))
}

// Adds or replaces a line. If it's refused, this says why and returns false.
pub fn put(line: Line, part_of: Burst? = none) -> ignorable Bool {
  next = panel_with(line, @panel) else return false
  select(line.id)
  commit(next, part_of: part_of)
}

// If it's none, this has said why.
fn panel_with(line: Line, panel: Panel) -> Panel? {
  with_line_put(line, panel) catch refusal {
    messages.show(explain(refusal), kind: :warning)
    return none
  }
}

pub fn revise(id: Int, change: fn(edit Line), part_of: Burst? = none) {
  var line = copy @panel.get(id)?.line else return
  change(edit line)
  put(line, part_of: part_of)
}

pub fn set_text(id: Int, text: Str) {
  before = @panel.get(id)?.line.text else return
  @timeline.start_edit(before, text)
  revise(id, line => line.text = text, part_of: burst_for(id, before, text))
}

// Each stage starts again from the panel as it was, so any room that was made for an earlier one is
// given back.
pub fn compose(id: Int, text: Str) {
  if @timeline.held() != :letters(id) and not finish_held() { return }
  if @panel.get(id)?.line.text == text { return }

  before = @timeline.strip_before_held().panels[@current].value
  line = before.get(id)?.line else return
  next = panel_with(Line { ..line, text }, before) else return
  select(id)
  hold(:letters(id), next)
}

// Some browsers only report the finished letters after this.
pub fn finish_composing(id: Int, text: Str) {
  if @timeline.held() != :letters(id) { return }
  compose(id, text)
  finish_held()
}

pub fn lend_proverb(id: Int) {
  in_use = @strip.panels.flat_map(panel => panel.lines()).map(line => line.text)
  revise(id, line => line.text = next_proverb(line.temper, line.text, in_use))
}

// It answers the last line, from a little further down the page.
pub fn add_ready_made(temper: Temper) {
  last: read Balloon? = @panel.balloons.last()
  speaker = last?.line.speaker?.other() else Speaker.quince
  spot = Point {
    x: if speaker == :quince { 2900 } else { 9100 },
    y: (last?.center.y else 0) + if speaker == :quince { 1400 } else { 200 },
  }

  id = @panel.unused_id()
  drawn = Radii { across: 1400, down: 700 }
  if put(Line { id, speaker, temper, drawn, spot }) { start_typing(id) }
}

pub fn start_typing(id: Int) {
  select(id)
  Window.focus("words-{id}")
}

// It puts the cursor at the end of the line's words, where any key that's being pressed goes too.
pub fn resume_typing(id: Int) {
  text = @panel.get(id)?.line.text else return
  start_typing(id)
  Window.place_caret("words-{id}", text)
}

pub fn remove(id: Int) {
  var next = copy @panel
  next.remove(id)
  commit(next)
}

pub fn reorder(from: Int, to: Int) {
  var next = copy @panel
  next.reorder(from, to)
  commit(next)
}

pub fn fix_order(mixup: Mixup) {
  if untangled(@panel, mixup) is some(mended) {
    commit(mended)
  } else {
    messages.show(
      "There's too little room to mend that. Try dragging the balloons, or reorder the script."
    )
  }
}

pub fn clear() { replace_strip(Strip.of([Panel()])) }

pub fn open(saved: SavedStrip) {
  restored = saved.restored()
  if replace_strip(restored.strip) { quote_left_out(restored.left_out) }
}

// It starts at the first panel. That, or the one that she was on, may be the same in both strips,
// and then Undo and Redo have to show another.
fn replace_strip(next: Strip) -> ignorable Bool {
  rearrange(
    next,
    0,
    undo_shows: @strip.changed_from(next, @current),
    redo_shows: next.changed_from(@strip, 0),
  )
}

pub fn show_sample() { commit(sample_quarrel.restored().panel) }

fn explain(refusal: Refusal) -> Text {
  match refusal {
    :too_long => "A balloon holds {most_characters} characters at most. Draw another for the rest."
    :no_room => "There's no room for that. Delete or shorten another balloon first."
  }
}
