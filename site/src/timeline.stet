// The versions of the strip that Undo and Redo go through, and where each step of Undo begins.
import unicode
import extra/undo { History }
import ./strip { Strip }

const most_steps = 500

// Redo returns to it at the panel `made_at`, where the change that made it ended. Undo returns to
// it at `left_at`, where the next change began.
data Version { strip: Strip, made_at: Int = 0, left_at: Int = 0 }

// A run of small changes of one kind, to one line, is undone as a whole. Typing and erasing are two
// kinds, since Undo couldn't bring back a word that came and went within one run.
pub type Burst = typing(id: Int) | erasing(id: Int) | nudging(id: Int)

// A balloon that's being carried, or letters that a dead key or an input method is composing.
pub type Held = balloon | letters(id: Int)

// A change to the panel `at` that's still being made. It's shown, but it counts for Undo only once
// it's finished, and then as one change from `before`.
data InHand { held: Held, at: Int, before: Version }

pub type Timeline {
  version: Version,
  history: History<Version>,
  burst: Burst? = none,
  in_hand: InHand? = none,
}

pub fn Timeline.new(take strip: Strip) -> Timeline {
  Timeline { version: Version { strip }, history: History<Version>.new(max_steps: most_steps) }
}

pub fn Timeline.strip(self) -> read Strip { @version.strip }

pub fn Timeline.held(self) -> Held? { @in_hand?.held }

pub fn Timeline.strip_before_held(self) -> read Strip {
  if @in_hand is some(change) { change.before.strip } else { @version.strip }
}

// Undo finishes what's in hand first, so half-made letters are already a step to take back.
pub fn Timeline.can_undo(self) -> Bool { @history.can_undo() or @is_composing() }
pub fn Timeline.can_redo(self) -> Bool { @history.can_redo() and not @is_composing() }

fn Timeline.is_composing(self) -> Bool { @held() is some(:letters(_)) }

// A change that's made at one go. `left_at` and `made_at` are the panels for Undo and Redo to show.
pub fn Timeline.change(
  edit self,
  take strip: Strip,
  left_at: Int,
  made_at: Int,
  part_of: Burst? = none,
) {
  require @held() is none

  before = replace(edit @version, Version { strip, made_at })
  @count(before, left_at, part_of)
}

// Every finished change comes here. It begins a step unless it carries on the burst before it.
fn Timeline.count(edit self, take before: Version, left_at: Int, part_of: Burst?) {
  if part_of is none or part_of != @burst { @history.record(Version { ..before, left_at }) }
  @burst = part_of
}

// Shows the next stage of the change in hand, or the first stage of a new one.
pub fn Timeline.hold(edit self, held: Held, take strip: Strip, at: Int) {
  if @held() != held {
    @finish()
    @in_hand = InHand { held, at, before: @version }
  }

  @version = Version { strip, made_at: at }
}

// A change that has come to nothing leaves no step, and leaves Redo as it was.
pub fn Timeline.finish(edit self) {
  InHand { held, at, before } = @in_hand.take() else return
  if held == :balloon { @burst = none }
  if before.strip == @version.strip {
    @version = before
    return
  }

  match held {
    :balloon => @count(before, at, none)
    :letters(id) => {
      (was, now) = (before.words_of(id, at), @version.words_of(id, at))
      @start_edit(was, now)
      @count(before, at, burst_for(id, was, now))
    }
  }
}

fn Version.words_of(self, id: Int, at: Int) -> Text {
  @strip.panels[at].get(id)?.line.text else panic("the line went while it was being composed")
}

// Only a balloon goes back. Half-made letters are the input method's to give up.
pub fn Timeline.put_balloon_back(edit self) {
  if @held() == :balloon and @in_hand.take() is some(change) { @version = change.before }
}

// Any half-made letters are the last of the burst. A balloon that's being carried stays in hand.
pub fn Timeline.end_burst(edit self) {
  if @is_composing() { @finish() }
  @burst = none
}

// A line's words are about to change. Typing over something ends the burst, so that Undo stops at
// what was there.
pub fn Timeline.start_edit(edit self, before: Str, after: Str) {
  if @is_composing() { @finish() }
  if is_typed_over(before, after) { @burst = none }
}

// It gives the panel to show, or none if there's no step to undo.
pub fn Timeline.undo(edit self) -> Int? {
  require @held() is none

  if not @history.undo(edit @version) { return none }
  @burst = none
  @version.left_at
}

// It gives the panel to show, or none if there's no step to redo.
pub fn Timeline.redo(edit self) -> Int? {
  require @held() is none

  if not @history.redo(edit @version) { return none }
  @burst = none
  @version.made_at
}

pub fn burst_for(id: Int, before: Str, after: Str) -> Burst {
  if is_insertion(after, before) { :erasing(id) } else { :typing(id) }
}

// A letter that only gains an accent hasn't been typed over.
fn is_typed_over(before: Str, after: Str) -> Bool {
  not is_insertion(after, before) and not is_insertion(unicode.nfd(before), unicode.nfd(after))
}

// `longer` is `shorter` with something put in at one place.
fn is_insertion(shorter: Str, longer: Str) -> Bool {
  (kept, all) = (shorter.chars.list(), longer.chars.list())
  added = all.size - kept.size
  if added < 0 { return false }

  var at = 0
  while at < kept.size and kept[at] == all[at] { at += 1 }
  kept[at..] == all[at + added..]
}
