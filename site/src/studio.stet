// The strip that's being worked on, and where she is in it. The commands in editing, typing and
// arranging change it only through `commit`, `hold` and `rearrange`, which see to Undo and saving.
import ./browser_copy
import ./chains { chains_of }
import ./messages
import ./panel { Panel }
import ./reading { mixups_in }
import ./strip { Strip }
import ./timeline { Burst, Held, Timeline }

var timeline = Timeline(browser_copy.opened.strip)
pub live strip = @timeline.strip()
pub live held = @timeline.held()
pub live can_undo = @timeline.can_undo()
pub live can_redo = @timeline.can_redo()

// The panel on the desk, and its place in the strip.
pub var current = 0
pub live panel = @strip.panels[@current].value

// How many times a panel has been put on the desk. Lines in different panels may have the same id,
// so whatever holds an id has to let go when this changes.
pub var turns = 0

// The id of the line that's being worked on.
pub var selected: Int? = none

pub live chains = chains_of(@panel)
pub live tail_ends = @chains.flat_map(chain => chain.tail?.ink.end() else [])
pub live numbers = @strip.numbers_in(@current)
pub live mixups = mixups_in(@panel)

// A change to the panel on the desk. It returns false if that was dropped for another tab's.
pub fn commit(next: Panel, part_of: Burst? = none) -> ignorable Bool {
  if not finish_held() { return false }
  if next == @panel { return true }
  @timeline.change(@strip.with_panel(@current, next), @current, @current, part_of: part_of)
  settle()
}

// A change to the strip's panels, which leaves the one at `shown` on the desk. Undo shows the panel
// that was there before and Redo shows that one, unless they're given others.
pub fn rearrange(
  next: Strip,
  shown: Int,
  undo_shows: Int? = none,
  redo_shows: Int? = none,
) -> ignorable Bool {
  if not finish_held() { return false }
  @timeline.change(next, undo_shows else @current, redo_shows else shown)
  turn_to(shown)
  settle()
}

// A stage of a change that's still in hand. Letters are saved as they're made, and a balloon only
// once it's put down.
pub fn hold(what: Held, next: Panel) {
  @timeline.hold(what, @strip.with_panel(@current, next), @current)
  if what is :letters(_) { settle() }
}

pub fn panel_before_held() -> Frozen<Panel> { @timeline.strip_before_held().panels[@current] }

// Finishes any change that's in hand. It returns false if that was dropped for another tab's.
pub fn finish_held() -> ignorable Bool {
  what = @held else return true
  @timeline.finish()
  what is :letters(_) or settle()
}

pub fn put_balloon_back() { @timeline.put_balloon_back() }

pub fn start_edit(before: Str, after: Str) { @timeline.start_edit(before, after) }

// Saves the strip after a change. It returns false if the change was dropped for another tab's.
fn settle() -> ignorable Bool {
  if @selected is some(id) and @panel.get(id) is none { @selected = none }
  if browser_copy.save(@strip) { return true }

  take_outside_change()
  messages.show("The strip had changed in another tab. Here's how it is now.", kind: :warning)
  false
}

// Another tab has changed the strip, and an Undo here would erase its work.
pub fn take_outside_change() {
  browser_copy.open_again()
  @timeline = Timeline(browser_copy.opened.strip)
  if not @strip.has(@current) { turn_to(@strip.panels.size - 1) }
  @selected = none
}

pub fn undo() {
  finish_held()
  before = @strip
  if @timeline.undo() is some(at) { return_to(at, before) }
}

pub fn redo() {
  finish_held()
  before = @strip
  if @timeline.redo() is some(at) { return_to(at, before) }
}

// If only the panel on the desk has changed, she stays at the line that she's working on.
fn return_to(at: Int, before: Strip) {
  if at != @current or before.with_panel(at, @panel) != @strip { turn_to(at) }
  settle()
}

pub fn choose_panel(at: Int) {
  if at != @current and finish_held() { turn_to(at) }
}

fn turn_to(at: Int) {
  @current = at
  @turns += 1
  @timeline.end_burst()
  @selected = none
}

pub fn select(id: Int?) {
  if id == @selected { return }
  @timeline.end_burst()
  @selected = id
}

pub fn start_typing(id: Int) {
  select(id)
  Window.focus("words-{id}")
}

// It puts the cursor at the end of the line's words, where any key that's being pressed goes too.
pub fn resume_typing(id: Int) {
  text = @panel.get(id)?.line.text else return
  start_typing(id)
  Window.place_caret("words-{id}", text)
}
