import icons { Icon }
import uploads { FileButton }
import widgets/shortcuts { Command }
import widgets/tabs as tab_list
import widgets/toasts
import widgets/tooltips
import ./arranging
import ./export { Extent }
import ./guide { Guide }
import ./icon_button { IconButton }
import ./inking { Title }
import ./notes { Notes }
import ./overview { Overview }
import ./pen
import ./script { Script }
import ./stage { Stage }
import ./strip_file
import ./studio

type Shortcut = undo | redo

const commands: List<Command<Shortcut>> = [
  Command { id: :undo, label: "Undo", keys: "mod+z" },
  Command { id: :redo, label: "Redo", keys: "mod+shift+z" },
  Command { id: :redo, label: "Redo", keys: "mod+y" },
]

var listener = shortcuts.Listener()

fn press_key(event: KeyEvent) {
  if event.key == "Escape" { pen.cancel() }

  // The focus is in a field after every loop, so the strip's Undo has to work there too.
  shortcut = @listener.press(KeyEvent { ..event, in_text_field: false }, commands) else return
  match shortcut {
    :undo => studio.undo()
    :redo => studio.redo()
  }
}

view Page() {
  <div class="studio light" on.keydown={press_key(event)}>
    <header>
      <h1><Title text="Balloons With a Temper"/></h1>
      <Toolbar/>
    </header>
    <main>
      <Overview/>
      <tab_list.Panel id="panels" class="desk">
        <Stage/>
        <Guide/>
      </tab_list.Panel>
      <aside><Script key={studio.turns}/><Notes/></aside>
    </main>
    <toasts.ToastList/>
    <tooltips.Tooltips/>
  </div>
}

view Toolbar() {
  <div class="toolbar">
    <div class="tools"><StripTools/></div>
    <div class="tools"><UndoTools/><PictureTools/></div>
  </div>
}

view StripTools() {
  <button
    class="ghost"
    disabled={studio.strip.panels.size == 1 and studio.panel.balloons.is_empty()}
    on.click={arranging.clear()}
  >
    <Icon name={icons.file}/>"New strip"
  </button>
  <FileButton
    class="ghost"
    accept=".json,application/json"
    multiple={false}
    on.files={for file in value { strip_file.open(file) }}
  >
    "Open strip"
  </FileButton>
  <button class="ghost" on.click={strip_file.save()}>"Save strip"</button>
}

view UndoTools() {
  <IconButton
    icon={icons.undo_2}
    tip="Undo"
    is_small={false}
    disabled={not studio.can_undo}
    on.click={studio.undo()}
  />
  <IconButton
    icon={icons.redo_2}
    tip="Redo"
    is_small={false}
    disabled={not studio.can_redo}
    on.click={studio.redo()}
  />
}

view PictureTools() {
  var extent = Extent.strip

  <select aria-label="What a picture shows" value={edit @extent}>
    for choice in Extent.all { <option value={choice.name}>{choice.label}</option> }
  </select>
  <button class="ghost" on.click={export.save_svg(@extent)}>"Save SVG"</button>
  <button class="primary" disabled={export.save_png.running} on.click={export.save_png(@extent)}>
    <Icon name={icons.download}/>"Save PNG"
  </button>
}
