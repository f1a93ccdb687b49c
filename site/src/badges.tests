import test_tabs { BoundingBox, css, open_tab }
import ./balloon { Line }
import ./cast { Speaker }
import ./page_helpers { tab_with_lines }
import ./panel_helpers { line_at }
import ./shape { Radii }

with test_tabs

test "each number is pinned to its own balloon, and clear of all words" {
  tab = open_tab("/")
  for i, badge in tab.bounding_boxes(css(".badge-pin circle")) {
    expect badge.overlaps(tab.bounding_box(css("#paper .chain[data-line='{i + 1}'] .body")))
    expect not tab.bounding_boxes(css("#paper .word")).any(word => word.overlaps(badge))
  }
}

test "wherever a small balloon is beside its speaker's face, its number doesn't cover its tail" {
  set_time_limit(3m)
  (speaker, x) = each((Speaker.quince, 3200), (Speaker.bramble, 8800))
  line = line_at(1, x, each(4900, 5800, 6400, 7000), speaker)
  small = Line { ..line, text: "", drawn: Radii { across: 500, down: 400 } }
  tab = tab_with_lines([small])
  tab.resize(390, 844)

  // These tails run sideways, so the last 10 pixels are at the speaker's end of the tail's box.
  tail = tab.bounding_box(css("#paper .tail"))
  width = tab.bounding_box(css("#paper")).width / 120.0
  end = BoundingBox {
    ..tail,
    x: if speaker == :quince { tail.x } else { tail.x + tail.width - width },
    width,
  }

  expect not tab.bounding_box(css(".badge-pin circle")).overlaps(end)
}
