// The whole strip in small pictures, to choose a panel from, and the buttons that arrange them.
import icons { Icon }
import widgets/tabs as tab_list
import ./arranging
import ./artwork { Artwork }
import ./cast { panel_height, panel_width }
import ./chains { chains_of }
import ./icon_button { IconButton }
import ./notes { remarks_on }
import ./panel { Panel }
import ./reading { mixups_in }
import ./studio

pub view Overview() {
  live count = studio.strip.panels.size

  <section class="overview" aria-labelledby="overview-title">
    <h2 id="overview-title">"Panel {studio.current + 1} of {@count}"</h2>
    <div class="arrange">
      <button
        class="ghost small"
        disabled={studio.strip.is_full()}
        on.click={arranging.add_panel()}
      >
        <Icon name={icons.plus}/>"Add a panel"
      </button>
      <IconButton
        icon={icons.arrow_left}
        tip="Move this panel earlier"
        disabled={studio.current == 0}
        on.click={arranging.move_panel(studio.current - 1)}
      />
      <IconButton
        icon={icons.arrow_right}
        tip="Move this panel later"
        disabled={studio.current == @count - 1}
        on.click={arranging.move_panel(studio.current + 1)}
      />
      <IconButton
        icon={icons.trash_2}
        tip="Delete this panel"
        disabled={@count == 1}
        on.click={arranging.delete_panel()}
      />
    </div>
    <tab_list.Tabs
      id="panels"
      class="pictures"
      aria-label="Panels"
      items={List.filled_by(@count, at => at)}
      selected={studio.current}
      on.select={studio.choose_panel(value)}
    >
      view label(at) {
        if studio.strip.panels.get(at) is some(panel) { <Picture at={at} panel={panel.value}/> }
      }
    </tab_list.Tabs>
  </section>
}

view Picture(at: Int, panel: Panel) {
  live is_current = at == studio.current
  live chains = if @is_current { studio.chains } else { chains_of(panel) }
  live featured = if @is_current { studio.selected } else { none }
  live has_warning = not mixups_in(panel).is_empty()
  live has_note = not remarks_on(panel, @chains).is_empty()

  // A pattern is painted once and kept. Drawn directly, six panels' letters would double the
  // browser's work for every frame of a drag.
  <svg class="picture" viewBox="0 0 {panel_width} {panel_height}" aria-hidden="true">
    <pattern id="picture-{at}" width="1" height="1">
      <Artwork which={:small_picture(at)} panel={panel} chains={@chains} featured={@featured}/>
    </pattern>
    <rect width={panel_width} height={panel_height} fill="url(#picture-{at})"/>
  </svg>
  <span class="number"><span class="sr-only">"Panel "</span>"{at + 1}"</span>
  if @has_warning {
    <span class="mark has-warning">
      <Icon name={icons.triangle_alert}/><span class="sr-only">"has a warning"</span>
    </span>
  } else if @has_note {
    <span class="mark has-note">
      <Icon name={icons.pencil}/><span class="sr-only">"has a note"</span>
    </span>
  }
}
