// A strip as it's kept, in the browser or in a file.
import json { Json }
import ./panel { Panel }
import ./saved_panel { SavedPanel, accounts_for, read_panel, starts_like }
import ./strip { Strip, most_panels }

pub data SavedStrip { panels: List<SavedPanel> where it.size >= 1 }
pub SavedStrip is Json

pub fn SavedStrip.of(strip: Strip) -> SavedStrip {
  claim result.panels.size == strip.panels.size
  claim every at, saved in result.panels { saved.is_of(strip.panels[at].value) }

  SavedStrip { panels: strip.panels.map(panel => SavedPanel.of(panel.value)) }
}

// For each panel that was saved, `left_out` has the words of the lines that didn't open.
pub data RestoredStrip { strip: Strip, left_out: List<List<Text>> }

pub fn SavedStrip.restored(self) -> RestoredStrip {
  claim result.strip.panels.size == min(@panels.size, most_panels)
  claim result.left_out.size == @panels.size
  claim every at, saved in @panels {
    opened = if at < most_panels { result.strip.panels[at].value } else { Panel() }
    accounts_for(opened, result.left_out[at], saved.lines, saved.damaged)
  }

  // What was saved from a panel always fits again.
  claim every at, panel in result.strip.panels {
    every before: Panel {
      if @panels[at].is_of(before) {
        result.left_out[at].is_empty()
          and panel.balloons.size == before.balloons.size
          and starts_like(panel.value, before)
      }
    }
  }

  count = min(@panels.size, most_panels)
  kept = @panels[..count].map(saved => saved.restored())
  RestoredStrip {
    strip: Strip.of(kept.map(restored => restored.panel)),
    left_out: kept.map(restored => restored.left_out) + @panels[count..].map(all_words),
  }
}

fn all_words(saved: SavedPanel) -> List<Text> { saved.damaged + saved.lines.map(line => line.text) }

// A strip that was saved comes back whole, and each balloon in its own panel, just as it looked.
pub proof fn a_saved_strip_comes_back(strip: Strip) {
  claim if SavedStrip.of(strip).restored() returns restored {
    restored.left_out.all(words => words.is_empty())
      and restored.strip.panels.size == strip.panels.size
      and every at, panel in restored.strip.panels {
        before = strip.panels[at].balloons
        panel.balloons.size == before.size and every i, balloon in panel.balloons {
          balloon.looks_like(before[i]) and balloon.line.stands_for(before[i])
        }
      }
  }
}

data UnreadPanels is Json { panels: List<json.RawJson> }

// A damaged panel costs only itself, and opens empty. It's none if no panel can be found.
pub fn read_strip_file(text: Str) -> SavedStrip? {
  if json.try_decode<SavedStrip>(text) is some(saved) { return saved }

  items = try json.try_decode<UnreadPanels>(text)?.panels
  if items.all(item => read_panel(item.text()) is none) { return none }
  SavedStrip {
    panels: items.map(item => read_panel(item.text())
      else SavedPanel { lines: [], damaged: [item.text()] }),
  }
}

// The browser keeps what a file has. Before there were strips, it kept one panel in the same place.
pub fn read_browser_copy(text: Str) -> SavedStrip? {
  read_strip_file(text) else SavedStrip { panels: [try read_panel(text)] }
}
