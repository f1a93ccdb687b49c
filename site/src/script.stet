// The script: each balloon's words, speaker and temper, in the order that they're spoken.
import browser
import icons { Icon }
import extra/sortable { Sortable }
import widgets/menus { Menu, MenuItem }
import ./arranging
import ./balloon { Line }
import ./cast { Speaker }
import ./editing
import ./icon_button { IconButton }
import ./studio
import ./temper { Temper }
import ./typing

pub view Script() {
  live lines = studio.panel.lines()

  <section class="script" aria-labelledby="script-title">
    <h2 id="script-title">"The script"</h2>
    if @lines.is_empty() {
      <p class="muted">
        "Nobody has said a word yet. Each balloon that you draw gets a line here."
      </p>
      <button class="small" on.click={editing.show_sample()}>
        "Bring back the sample quarrel"
      </button>
    } else {
      <p class="muted">"In speaking order. Drag a line to change that."</p>
      <Sortable
        items={@lines}
        id={line => line.id}
        name={line => name_of(line)}
        label="Lines"
        by_handle_only
        on.move={editing.reorder(value.from.index, value.to.index)}
      >
        view row(line) { <LineEditor line={line}/> }
      </Sortable>
      <p class="muted tips">
        "Drag a balloon by its words or its number. Push one neighbor’s balloons together to merge them. "
        "To start a new row at the cursor, press Shift+Enter or the line’s ↵ button. "
        "A line’s ⋯ takes it to another panel. "
        <span class="wide-only">
          "Press Esc in a line to move its balloon with the arrow keys."
        </span>
      </p>
    }
  </section>
}

fn name_of(line: Line) -> Text {
  if line.text.is_blank() { "Empty balloon" } else { line.text }
}

view LineEditor(line: Line) {
  live index = studio.panel.index_of(line.id) else 0
  live place = @index + 1

  <div
    class="line"
    class.selected={studio.selected == line.id}
    data-temper={line.temper.name}
    on.focusin={studio.select(line.id)}
  >
    <div class="cue">
      <div class="voice">
        if studio.numbers.get(@index) is some(number) {
          <span
            class="read-at"
            class.too-soon={studio.mixups.any(mixup => mixup.retort == @index)}
            data-tip="Where it comes for a reader"
          >
            "{number}"
          </span>
        }
        <SpeakerChoice line={line} label="Speaker of line {@place}"/>
        <select
          class="temper"
          aria-label="Temper of line {@place}"
          value={line.temper}
          on.change={editing.revise(line.id, it => it.temper = value)}
        >
          for temper in Temper.all { <option value={temper.name}>{temper.verb}</option> }
        </select>
      </div>
      <IconButton
        icon={icons.dices}
        label="Suggest a proverb for line {@place}"
        tip="Suggest a proverb"
        on.click={editing.lend_proverb(line.id)}
      />
      <IconButton
        icon={icons.trash_2}
        label="Delete line {@place}"
        on.click={editing.remove(line.id)}
      />
    </div>
    <textarea
      id="words-{line.id}"
      rows="1"
      dir="auto"
      aria-label="Words of line {@place}"
      placeholder="Type the words…"
      value={line.text}
      on.input={
        if event.is_composing {
          typing.compose(line.id, value)
        } else {
          typing.set_text(line.id, value)
        }
      }
      on.compositionend={typing.finish_composing(line.id, value)}
      on.keydown.enter.prevent={Window.focus("stage")}
      on.keydown.escape={Window.focus("stage")}
    ></textarea>
    // Pressing it leaves the focus in the words, so that a phone's keyboard stays up.
    <IconButton
      icon={icons.corner_down_left}
      label="Start a new row in line {@place}"
      tip="Start a new row at the cursor"
      on.mousedown={event.prevent_default()}
      on.click={break_at_cursor(line.id)}
    />
    <PacingMenu id={line.id} place={@place}/>
  </div>
}

// It does what Shift+Enter would.
fn break_at_cursor(id: Int) {
  field = document.get_element_by_id("words-{id}")?.as<HTMLTextAreaElement>()
    else panic("the line has no field")
  before = String.slice(field.value, 0, field.selection_start) + "\n"
  text = before + String.slice(field.value, field.selection_end, field.text_length)
  field.focus()
  typing.set_text(id, text)
  if studio.panel.get(id)?.line.text == text { Window.place_caret("words-{id}", before) }
}

view PacingMenu(id: Int, place: Int) {
  <Menu
    id="pacing-{id}"
    class="ghost icon small"
    aria-label="Move line {place} to another panel"
    data-tip="Move to another panel"
  >
    view label() { <Icon name={icons.ellipsis}/> }
    if place > 1 {
      <MenuItem disabled={studio.strip.is_full()} on.click={arranging.start_panel_at(id)}>
        <Icon name={icons.scissors}/>"Start a new panel here"
      </MenuItem>
    }
    <SendItem id={id} to={studio.current - 1}>
      <Icon name={icons.arrow_left}/>"Send to the previous panel"
    </SendItem>
    <SendItem id={id} to={studio.current + 1}>
      <Icon name={icons.arrow_right}/>"Send to the next panel"
    </SendItem>
  </Menu>
}

view SendItem(id: Int, to: Int, children: view()) {
  <MenuItem disabled={not studio.strip.has(to)} on.click={arranging.send(id, to)}>
    children()
  </MenuItem>
}

view SpeakerChoice(line: Line, label: Str) {
  live name: Text = line.speaker?.name else ""

  <select
    aria-label={label}
    value={@name}
    on.change={editing.revise(line.id, it => it.speaker = Speaker.from_name(value))}
  >
    <option value="">"Nobody"</option>
    for speaker in Speaker.all { <option value={speaker.name}>{speaker.label}</option> }
  </select>
}
