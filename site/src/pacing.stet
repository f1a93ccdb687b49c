// Moves lines from one panel of a strip to another.
import ./strip { Strip }

// The panel's balloons from `first` on go into a new panel, next in the strip.
pub fn split(strip: Strip, at: Int, first: Int) -> Strip {
  require strip.has(at) and not strip.is_full()
  require 0 < first < strip.panels[at].balloons.size

  spec balloons = strip.panels[at].balloons
  claim result.panels.size == strip.panels.size + 1
  claim identical(result.panels[at].balloons, balloons[..first])
  claim identical(result.panels[at + 1].balloons, balloons[first..])
  claim every i, panel in strip.panels {
    i == at or identical(result.panels[if i < at { i } else { i + 1 }], panel)
  }

  (earlier, later) = strip.panels[at].split_at(first)
  strip.with_panel(at, earlier).with_added(at + 1, later)
}
