// The strip that's being worked on, and each change that can be made to it.
import storage
import unicode
import extra/undo { History }
import ./balloon { Balloon, Line }
import ./cast { Speaker }
import ./chains { chains_of }
import ./crowding { with_line_put }
import ./geometry { Point }
import ./messages
import ./pacing
import ./panel { Panel, Refusal, most_characters }
import ./proverbs { next_proverb }
import ./reading { Mixup }
import ./sample { sample_lines }
import ./saved { SavedPanel }
import ./saved_strip { SavedStrip, read_kept }
import ./shape { Radii }
import ./strip { Strip }
import ./temper { Temper }
import ./untangle { untangled }

const sample_quarrel = SavedPanel { lines: sample_lines }

// It was named when the browser kept just one.
const slot_key = "panel"

live slot = storage.slot(
  slot_key,
  SavedStrip { panels: [sample_quarrel] },
  from_text: read_kept,
  on.outside_change: take_outside_change(),
)

// The saved strip, as it was when it was last opened.
var opened = @slot.value.restored()

// A step of Undo. Redo returns to it at the panel `made_at`, where the change that made it ended.
// Undo returns to it at `left_at`, where the next change began.
data Version { strip: Strip, made_at: Int = 0, left_at: Int = 0 }

var version = Version { strip: @opened.strip }
pub live strip = @version.strip

// The panel on the desk, and its place in the strip.
pub var current = 0
pub live panel = @strip.panels[@current].value

// How many times a panel has been put on the desk. Lines in different panels may have the same id,
// so whatever holds an id has to let go when this changes.
pub var turns = 0

// The id of the line that's being worked on.
pub var selected: Int? = none

var history = History<Version>.new(max_steps: 500)
pub live can_undo = @history.can_undo() or @draft is not none
pub live can_redo = @history.can_redo() and @draft is none

// A run of small changes of one kind, to one line, is undone as a whole. Typing and erasing are two
// kinds, since Undo couldn't bring back a word that came and went within one run.
pub type Burst = typing(Int) | erasing(Int) | nudging(Int)
var burst: Burst? = none

// While a balloon is being carried, this is the strip as it was.
var before_carrying: Version? = none

// While letters are being composed in a line, by a dead key or an input method, this is how things
// were.
data Draft { line: Line, before: Version }
var draft: Draft? = none

pub live chains = chains_of(@panel)
pub live tail_ends = @chains.flat_map(chain => chain.tail?.end() else [])
pub live numbers = @strip.numbers_in(@current)
pub live mixups = reading.mixups(@panel.lines(), @numbers)

// Her next change saves over whatever didn't open, so each message stays until she closes it.
task report_left_out {
  restart on @opened.left_out

  quote_left_out(@opened.left_out)
}

fn quote_left_out(left_out: [List<Text>]) {
  var quotes = List<Text>()
  for at, lines in left_out {
    for words in lines { quotes.push("Panel {at + 1}: “{words}”") }
  }

  if quotes.is_empty() { return }
  count = quotes.size.with_noun("line", "lines")
  messages.show(
    "Your saved strip opened without {count}:\n{quotes.join("\n")}",
    kind: :error,
    duration: 0s,
  )
}

task report_unreadable {
  run while @slot.is_unreadable

  text = Storage.get(:local, slot_key) else ""
  messages.show(
    "Your saved strip couldn't be read, so here's the sample. This is what was saved:\n{text}",
    kind: :error,
    duration: 0s,
  )
}

// Another tab has changed the strip, and an Undo here would erase its work.
fn take_outside_change() {
  @opened = @slot.value.restored()
  @version = Version { strip: @opened.strip }
  @history.clear()
  @before_carrying = none
  @draft = none
  if not @strip.has(@current) { turn_to(@strip.panels.size - 1) }
  @burst = none
  @selected = none
}

// It returns false if the change was dropped for another tab's.
fn commit(next: Panel, part_of: Burst? = none) -> ignorable Bool {
  if not put_down() { return false }
  if next == @panel { return true }
  if part_of is none or part_of != @burst { record(@version) }
  show_edited(next)
  settle(part_of)
}

// A change to the strip's panels, which leaves the one at `shown` on the desk.
fn rearrange(next: Strip, shown: Int) -> ignorable Bool {
  if not put_down() { return false }
  record(@version)
  @version = Version { strip: next, made_at: shown }
  turn_to(shown)
  settle(none)
}

fn record(before: Version) { @history.record(Version { ..before, left_at: @current }) }

fn show_edited(panel: Panel) {
  @version = Version { strip: @strip.with_panel(@current, panel), made_at: @current }
}

fn turn_to(at: Int) {
  @current = at
  @turns += 1
  @burst = none
  @selected = none
}

// This follows every finished change.
fn settle(part_of: Burst?) -> ignorable Bool {
  @burst = part_of
  if @selected is some(id) and @panel.get(id) is none { @selected = none }
  if save() { return true }

  take_outside_change()
  messages.show("The strip had changed in another tab. Here's how it is now.", kind: :warning)
  false
}

// A tab that was asleep has missed the others' saves. It returns false, and doesn't erase them.
fn save() -> Bool {
  (known, next) = (copy @slot.value, SavedStrip.of(@strip))
  @slot.change(newest => {
    if newest != known { return false }
    newest = copy next
    true
  })
}

pub fn undo() {
  put_down()
  before = @strip
  if @history.undo(edit @version) { return_to(@version.left_at, before) }
}

pub fn redo() {
  put_down()
  before = @strip
  if @history.redo(edit @version) { return_to(@version.made_at, before) }
}

// If only the panel on the desk has changed, she stays at the line that she's working on.
fn return_to(at: Int, before: Strip) {
  if at != @current or before.with_panel(at, @panel) != @strip { turn_to(at) }
  settle(none)
}

pub fn choose_panel(at: Int) {
  if at != @current and put_down() { turn_to(at) }
}

pub fn add_panel() {
  rearrange(@strip.with_added(@current + 1, Panel()), @current + 1)
}

pub fn move_panel(to: Int) { rearrange(@strip.with_moved(@current, to), to) }

pub fn delete_panel() {
  rearrange(@strip.without(@current), min(@current, @strip.panels.size - 2))
}

pub fn start_panel_at(id: Int) {
  first = @panel.index_of(id) else return
  if rearrange(pacing.split(@strip, @current, first), @current + 1) { follow(id) }
}

pub fn send(id: Int, to: Int) {
  index = @panel.index_of(id) else return
  next = pacing.sent(@strip, @current, index, to) catch _ {
    messages.show(
      "There's no room for that line in panel {to + 1}. Delete or shorten a balloon there first.",
      kind: :warning,
    )
    return
  }

  place = if to > @current { 0 } else { next.panels[to].balloons.size - 1 }
  if rearrange(next, to) { follow(@panel.balloons[place].line.id) }
}

// The menu that she used has gone with its panel, so the focus goes to the same line's in this one.
fn follow(id: Int) {
  select(id)
  Window.focus("pacing-{id}")
}

pub fn select(id: Int?) {
  if id == @selected { return }
  keep_draft()
  @burst = none
  @selected = id
}

// Where there's no room at all, the balloon stays where it last had some.
pub fn carry(id: Int, spot: Point) {
  keep_draft()
  if @before_carrying is none { @before_carrying = @version }
  select(id)
  var next = copy @panel
  next.carry(id, spot) catch _ { return }
  show_edited(next)
}

// Ends whatever is in hand, which is a draft or a balloon. It returns false if a move was dropped
// for another tab's change.
pub fn put_down() -> ignorable Bool {
  keep_draft()
  before = @before_carrying.take() else return true
  if before.strip == @strip { @version = before } else { record(before) }
  settle(none)
}

pub fn put_back() {
  if @before_carrying.take() is some(before) { @version = before }
}

pub fn nudge(id: Int, by: Point) {
  center = @panel.get(id)?.center else return
  var next = copy @panel
  next.carry(id, center.plus(by)) catch _ { return }
  commit(next, part_of: :nudging(id))
}

// Adds or replaces a line. If it's refused, this says why and returns false.
pub fn put(line: Line, part_of: Burst? = none) -> ignorable Bool {
  next = panel_with(line, @panel) else return false
  select(line.id)
  commit(next, part_of: part_of)
}

// If it's none, this has said why.
fn panel_with(line: Line, panel: Panel) -> Panel? {
  with_line_put(line, panel) catch refusal {
    messages.show(explain(refusal), kind: :warning)
    return none
  }
}

pub fn revise(id: Int, change: fn(edit Line), part_of: Burst? = none) {
  var line = copy @panel.get(id)?.line else return
  change(edit line)
  put(line, part_of: part_of)
}

pub fn set_text(id: Int, text: Str) {
  keep_draft()
  before = @panel.get(id)?.line.text else return
  revise(id, line => line.text = text, part_of: burst_for(id, before, text))
}

// Typing over something ends the run that's going on, so that Undo stops at what was there.
fn burst_for(id: Int, before: Str, text: Str) -> Burst {
  if is_insertion(text, before) { return :erasing(id) }

  // A letter that only gains an accent hasn't been typed over.
  if not is_insertion(unicode.nfd(before), unicode.nfd(text)) { @burst = none }
  :typing(id)
}

// Half-made letters are shown and saved, but Undo isn't told of them. Each stage starts again from
// the panel as it was, so any room that was made for an earlier one is given back.
pub fn compose(id: Int, text: Str) {
  if @draft?.line.id != id and not put_down() { return }
  line = copy @panel.get(id)?.line else return
  if text == line.text { return }

  started = @draft else Draft { line, before: @version }
  next = panel_with(Line { ..started.line, text }, started.before.strip.panels[@current].value)
    else return
  select(id)
  @draft = started
  show_edited(next)
  settle(@burst)
}

// Some browsers only report the finished letters after this.
pub fn finish_composing(id: Int, text: Str) {
  if @draft?.line.id != id { return }
  compose(id, text)
  keep_draft()
}

// All that was composed counts as one edit, from the words as they were to the words as they are.
fn keep_draft() {
  Draft { line, before } = @draft.take() else return
  if before.strip == @strip {
    @version = before
    return
  }

  text = @panel.get(line.id)?.line.text else panic("the line went while it was being composed")
  kind = burst_for(line.id, line.text, text)
  if kind != @burst { record(before) }
  @burst = kind
}

// `longer` is `shorter` with something put in at one place.
fn is_insertion(shorter: Str, longer: Str) -> Bool {
  (kept, all) = (shorter.chars.list(), longer.chars.list())
  added = all.size - kept.size
  if added < 0 { return false }

  var at = 0
  while at < kept.size and kept[at] == all[at] { at += 1 }
  kept[at..] == all[at + added..]
}

pub fn lend_proverb(id: Int) {
  in_use = @strip.panels.flat_map(panel => panel.lines()).map(line => line.text)
  revise(id, line => line.text = next_proverb(line.temper, line.text, in_use))
}

// It answers the last line, from a little further down the page.
pub fn add_ready_made(temper: Temper) {
  last: read Balloon? = @panel.balloons.last()
  speaker = last?.line.speaker?.other() else Speaker.quince
  spot = Point {
    x: if speaker == :quince { 2900 } else { 9100 },
    y: (last?.center.y else 0) + if speaker == :quince { 1400 } else { 200 },
  }

  id = @panel.unused_id()
  drawn = Radii { across: 1400, down: 700 }
  if put(Line { id, speaker, temper, drawn, spot }) { start_typing(id) }
}

pub fn start_typing(id: Int) {
  select(id)
  Window.focus("words-{id}")
}

// It puts the cursor at the end of the line's words, where any key that's being pressed goes too.
pub fn resume_typing(id: Int) {
  text = @panel.get(id)?.line.text else return
  start_typing(id)
  Window.place_caret("words-{id}", text)
}

pub fn remove(id: Int) {
  var next = copy @panel
  next.remove(id)
  commit(next)
}

pub fn reorder(from: Int, to: Int) {
  var next = copy @panel
  next.reorder(from, to)
  commit(next)
}

pub fn fix_order(mixup: Mixup) {
  if untangled(@panel, mixup) is some(mended) {
    commit(mended)
  } else {
    messages.show(
      "There's too little room to mend that. Try dragging the balloons, or reorder the script."
    )
  }
}

pub fn clear() { replace_strip(Strip.of([Panel()])) }

pub fn open(saved: SavedStrip) {
  restored = saved.restored()
  if replace_strip(restored.strip) { quote_left_out(restored.left_out) }
}

// It starts at the first panel. That, or the one that she was on, may be the same in both strips,
// and then Undo and Redo have to show another.
fn replace_strip(next: Strip) -> ignorable Bool {
  if not put_down() { return false }
  @current = @strip.changed_from(next, @current)
  record(@version)
  @version = Version { strip: next, made_at: next.changed_from(@strip, 0) }
  turn_to(0)
  settle(none)
}

pub fn show_sample() { commit(sample_quarrel.restored().panel) }

fn explain(refusal: Refusal) -> Text {
  match refusal {
    :too_long => "A balloon holds {most_characters} characters at most. Draw another for the rest."
    :no_room => "There's no room for that. Delete or shorten another balloon first."
  }
}
