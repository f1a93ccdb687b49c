// The panels of a strip, in the order that they're read. A panel is known by its place, from 0.
import ./balloon { Line }
import ./panel { Panel }
import ./reading { reading_numbers }

pub const most_panels = 6

// The panels are frozen so that a change to one copies none of the others, and Undo's steps share
// them.
pub type Strip { pub readonly panels: List<Frozen<Panel>> }
  claim 1 <= @panels.size <= most_panels

pub fn Strip.of(panels: [Panel]) -> Strip {
  require 1 <= panels.size <= most_panels

  Strip { panels: panels.map(panel => Frozen.of(panel)) }
}

pub fn Strip.is_full(self) -> Bool { @panels.size == most_panels }

pub fn Strip.has(self, at: Int) -> Bool { 0 <= at < @panels.size }

pub spec fn Strip.times_said(self, line: Line) -> Int {
  @panels.sum(panel => panel.value.times_said(line))
}

// Every edit within a panel comes through here.
pub fn Strip.with_panel(self, at: Int, take panel: Panel) -> Strip {
  require @has(at)
  claim result.panels.size == @panels.size and identical(result.panels[at].value, old panel)
  claim every i, other in @panels { i == at or identical(result.panels[i], other) }
  claim every line: Line {
    result.times_said(line)
      == @times_said(line) - @panels[at].value.times_said(line) + (old panel).times_said(line)
  }

  var panels = @panels
  panels[at] = Frozen.of(panel)
  Strip { panels }
}

pub fn Strip.with_added(self, at: Int, take panel: Panel) -> Strip {
  require 0 <= at <= @panels.size and not @is_full()
  claim identical(result.panels[at].value, old panel)
  claim identical(result.panels.without(at), @panels)
  claim every line: Line {
    result.times_said(line) == @times_said(line) + (old panel).times_said(line)
  }

  var panels = @panels
  panels.insert(at, Frozen.of(panel))
  Strip { panels }
}

pub fn Strip.without(self, at: Int) -> Strip {
  require @has(at) and @panels.size > 1
  claim identical(result.panels, @panels.without(at))

  var panels = @panels
  _ = panels.remove(at)
  Strip { panels }
}

pub fn Strip.with_moved(self, from: Int, to: Int) -> Strip {
  require @has(from) and @has(to)
  claim is_permutation(result.panels, @panels) and identical(result.panels[to], @panels[from])
  claim identical(result.panels.without(to), @panels.without(from))
  claim every line: Line { result.times_said(line) == @times_said(line) }

  var panels = @panels
  moved = panels.remove(from)
  panels.insert(to, moved)
  Strip { panels }
}

// The place of a panel that isn't as it is in `other`. It's `preferred` if that will do, or if
// none will.
pub fn Strip.changed_from(self, other: Strip, preferred: Int) -> Int {
  require @has(preferred)
  claim @has(result)

  changed = List.filled_by(@panels.size, at => at).filter(at => other.panels.get(at) != @panels[at])
  if changed.has(preferred) { preferred } else { changed.first() else preferred }
}

// The number that each of a panel's balloons is read at, carrying on from the panels before it.
pub fn Strip.numbers_in(self, at: Int) -> List<Int> {
  require @has(at)

  spec before = @panels[..at].sum(panel => panel.balloons.size)
  spec count = @panels[at].balloons.size
  claim result.size == count and every number in result { before < number <= before + count }
  claim every i in 0..count {
    every j in 0..i { result[i] != result[j] }
  }

  // They're in the order that the panel's mix-ups are found by.
  claim every i, number in reading_numbers(@panels[at].balloons) { result[i] == before + number }

  earlier = @panels[..at].sum(panel => panel.balloons.size)
  reading_numbers(@panels[at].balloons).map(number => earlier + number)
}
