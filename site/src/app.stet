import icons { Icon }
import widgets/toasts
import widgets/tooltips
import ./guide { Guide }
import ./inking { Title }
import ./notes { Notes }
import ./pen
import ./script { Script }
import ./stage { Stage }
import ./studio

view Page() {
  <div class="studio light" on.keydown.escape={pen.cancel()}>
    <header>
      <h1><Title text="Balloons With a Temper"/></h1>
      <Toolbar/>
    </header>
    <main>
      <div class="desk">
        <Stage/>
        <Guide/>
      </div>
      <aside><Script/><Notes/></aside>
    </main>
    <toasts.ToastList/>
    <tooltips.Tooltips/>
  </div>
}

view Toolbar() {
  <div class="toolbar">
    <button disabled={studio.panel.balloons.is_empty()} on.click={studio.clear()}>
      <Icon name={icons.file}/>"New panel"
    </button>
  </div>
}
