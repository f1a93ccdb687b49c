// Moves lines from one panel of a strip to another.
import ./balloon { Balloon, Line }
import ./crowding { with_line_put }
import ./panel { Panel, Refusal, most_characters }
import ./strip { Strip }
import ./untangle { untangled_since }

// The panel's balloons from `first` on go into a new panel, next in the strip.
pub fn split(strip: Strip, at: Int, first: Int) -> Strip {
  require strip.has(at) and not strip.is_full()
  require 0 < first < strip.panels[at].balloons.size

  spec balloons = strip.panels[at].balloons
  claim result.panels.size == strip.panels.size + 1
  claim identical(result.panels[at].balloons, balloons[..first])
  claim identical(result.panels[at + 1].balloons, balloons[first..])
  claim every i, panel in strip.panels {
    i == at or identical(result.panels[if i < at { i } else { i + 1 }], panel)
  }

  // No line is lost, doubled or altered.
  claim every line: Line { result.times_said(line) == strip.times_said(line) }

  (earlier, later) = strip.panels[at].split_at(first)
  strip.with_panel(at, earlier).with_added(at + 1, later)
}

// A line is spoken first in the next panel, or last in the previous one.
pub fn sent(strip: Strip, from: Int, index: Int, to: Int) -> Strip fails Refusal {
  require strip.has(from) and strip.has(to) and (to == from + 1 or to == from - 1)
  require 0 <= index < strip.panels[from].balloons.size

  spec balloons = strip.panels[from].balloons
  claim if succeeds {
    result.panels.size == strip.panels.size
      and identical(result.panels[from].balloons, balloons.without(index))
      and has_joined(result.panels[to].value, strip.panels[to].value, balloons[index], to > from)
      and every i, panel in strip.panels {
        i == from or i == to or identical(result.panels[i], panel)
      }
  }

  // No line is lost, doubled or altered.
  claim if succeeds {
    every line: Line { result.times_said(line) == strip.times_said(line) }
  }

  balloon = strip.panels[from].balloons[index]
  var left = copy strip.panels[from].value
  left.remove(balloon.line.id)

  host = strip.panels[to].value
  mended = untangled_since(joined(host, balloon, to > from), host)
  prove every line: Line {
    left.times_said(line)
      == strip.panels[from].value.times_said(line)
        - if balloon.line.is_said_as(line) { 1 } else { 0 }
  }

  prove every line: Line {
    mended.times_said(line)
      == host.times_said(line) + if balloon.line.is_said_as(line) { 1 } else { 0 }
  } by {
    joining_adds_one(mended, host, balloon, to > from, line)
  }

  strip.with_panel(from, left).with_panel(to, mended)
}

fn joined(host: Panel, guest: Balloon, is_first: Bool) -> Panel fails Refusal {
  proved require guest.line.text.char_count() <= most_characters
  claim if succeeds { has_joined(result, host, guest, is_first) }

  // If there's room where it sat, it isn't refused, and it goes just there and moves no other.
  claim if host.has_room_for_another(guest) {
    succeeds
      and result.balloons[if is_first { 0 } else { host.balloons.size }].looks_like(guest)
      and every i, other in host.balloons {
        identical(result.balloons[if is_first { i + 1 } else { i }], other)
      }
  }

  var panel = with_line_put(Line { ..guest.line, id: host.unused_id(), spot: guest.center }, host)
  if is_first { panel.reorder(host.balloons.size, 0) }
  panel
}

// The script is the host's, with the guest's line before it or after it.
spec fn has_joined(panel: Panel, host: Panel, guest: Balloon, is_first: Bool) -> Bool {
  panel.balloons.size == host.balloons.size + 1
    and panel.balloons[if is_first { 0 } else { host.balloons.size }].line.is_said_as(guest.line)
    and every i, other in host.balloons {
      panel.balloons[if is_first { i + 1 } else { i }].line.is_same_but_for_spot(other.line)
    }
}

proof fn joining_adds_one(panel: Panel, host: Panel, guest: Balloon, is_first: Bool, line: Line) {
  require has_joined(panel, host, guest, is_first)
  claim panel.times_said(line)
    == host.times_said(line) + if guest.line.is_said_as(line) { 1 } else { 0 }

  spec rest = if is_first { panel.balloons[1..] } else { panel.balloons[..host.balloons.size] }
  prove rest.count(it => it.line.is_said_as(line)) == host.times_said(line)
}
