import ./panel_helpers { panel_of }

// Each panel has as many balloons as its place in `sizes` says.
fn strip_of(sizes: [Int]) -> Strip {
  Strip.of(sizes.map(size => panel_of(List.filled_by(size, i => (1500 + 2500 * i, 1000, none)))))
}

fn sizes_in(strip: Strip) -> List<Int> { strip.panels.map(panel => panel.balloons.size) }

test "panels are added, moved, replaced and deleted by their places" {
  strip = strip_of([1, 2, 3])
  expect sizes_in(strip.with_added(1, Panel())) == [1, 0, 2, 3]
  expect sizes_in(strip.with_moved(1, 0)) == [2, 1, 3]
  expect sizes_in(strip.with_moved(1, 2)) == [1, 3, 2]
  expect sizes_in(strip.with_panel(2, Panel())) == [1, 2, 0]
  expect sizes_in(strip.without(0)) == [2, 3]
}

test "a strip is full at six panels" {
  expect not strip_of([0, 0, 0, 0, 0]).is_full() and strip_of([0, 0, 0, 0, 0, 0]).is_full()
}

test "numbers carry on past an empty panel, and keep each panel's own reading order" {
  backward = panel_of([(9000, 1000, :bramble), (3000, 1000, :quince)])
  strip = strip_of([3, 0, 1]).with_added(2, backward)
  expect List.filled_by(4, at => strip.numbers_in(at)) == [[1, 2, 3], [], [5, 4], [6]]
}
