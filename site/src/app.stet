import ./artwork { Artwork }
import ./cast { panel_height, panel_width }
import ./panel { Panel }
import ./sample { sample_lines }

var panel = sample_panel()

fn sample_panel() -> Panel {
  var sample = Panel()
  for line in sample_lines {
    sample.put(line) catch _ { panic("the sample doesn't fit") }
  }

  sample
}

view Page() {
  <main>
    <svg viewBox="0 0 {panel_width} {panel_height}" width="1200"><Artwork panel={@panel}/></svg>
  </main>
}
