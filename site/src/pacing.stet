// Moves lines from one panel of a strip to another.
import ./balloon { Line }
import ./crowding { with_line_put }
import ./panel { Panel, Refusal }
import ./strip { Strip }
import ./untangle { untangled_since }

// The panel's balloons from `first` on go into a new panel, next in the strip.
pub fn split(strip: Strip, at: Int, first: Int) -> Strip {
  require strip.has(at) and not strip.is_full()
  require 0 < first < strip.panels[at].balloons.size

  spec balloons = strip.panels[at].balloons
  claim result.panels.size == strip.panels.size + 1
  claim identical(result.panels[at].balloons, balloons[..first])
  claim identical(result.panels[at + 1].balloons, balloons[first..])
  claim every i, panel in strip.panels {
    i == at or identical(result.panels[if i < at { i } else { i + 1 }], panel)
  }

  (earlier, later) = strip.panels[at].split_at(first)
  strip.with_panel(at, earlier).with_added(at + 1, later)
}

// A line is spoken first in the next panel, or last in the previous one.
pub fn sent(strip: Strip, from: Int, index: Int, to: Int) -> Strip fails Refusal {
  require strip.has(from) and strip.has(to) and (to == from + 1 or to == from - 1)
  require 0 <= index < strip.panels[from].balloons.size

  balloon = strip.panels[from].balloons[index]
  var left = copy strip.panels[from].value
  left.remove(balloon.line.id)

  host = strip.panels[to].value
  line = Line { ..balloon.line, id: host.unused_id(), spot: balloon.center }
  var joined = with_line_put(line, host)
  if to > from { joined.reorder(host.balloons.size, 0) }
  strip.with_panel(from, left).with_panel(to, untangled_since(joined, host))
}
