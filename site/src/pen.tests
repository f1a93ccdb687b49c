import test_tabs { BrowserTab, css, open_tab, role, wait }
import ./page_helpers {
  balloon_count, blank_panel, draw, inked_words, place_of, straight, swipe, touch_screen,
  trace_stroke,
}
import ./stroke_helpers { Edge, Hand, flicked, rested }

with test_tabs

test "the way that a loop is drawn decides how its neighbor says it" {
  set_time_limit(3m)
  (edge, seconds, pose) = each(
    (Edge.smooth, 3.0, "whispering"),
    (Edge.smooth, 1.0, "speaking"),
    (Edge.bumpy, 4.0, "thinking"),
    (Edge.spiky, 1.6, "shouting"),
  )
  tab = blank_panel()
  draw(tab, Hand { edge, seconds })
  expect balloon_count(tab) == 1 and tab.count(css("#paper .tail")) == 0
  swipe(tab, (5000.0, 2500.0), (4200.0, 3300.0))
  expect tab.count(css("#paper .tail")) == 1
  expect tab.is_visible(role(:img, "Mrs. Quince, {pose}"))
    and tab.is_visible(role(:img, "Mr. Bramble, listening"))
}

test "a pen that rests for a second and then loops quickly speaks" {
  set_time_limit(2m)
  tab = blank_panel()
  stroke = Hand { across: 1700.0, down: 800.0, samples: 30 }.stroke()
  trace_stroke(tab, rested(stroke, 1.0, per_second: 15.0))
  expect tab.texts(css(".wet-ink text")) == ["Speak"]
  tab.pointer_up()
  expect tab.value("Temper of line 1") == "speech"
}

test "a balloon is as big as its loop, and in the same place" {
  tab = blank_panel()
  draw(tab, Hand { x: 4000.0, y: 2000.0, across: 2000.0, down: 800.0 })
  (paper, body) = (tab.bounding_box(css("#paper")), tab.bounding_box(css("#paper .body")))
  scale = 12_000.0 / paper.width
  expect ((body.x - paper.x) * scale).is_near(2000.0, 120.0)
    and (body.width * scale).is_near(4000.0, 240.0)
  expect ((body.y - paper.y) * scale).is_near(1200.0, 80.0)
    and (body.height * scale).is_near(1600.0, 160.0)
}

test "a loop and its tail can be one stroke, which is named while it's drawn" {
  tab = blank_panel()
  trace_stroke(tab, flicked(Hand { samples: 30 }.stroke(), Vector { x: 8500.0, y: 3600.0 }))
  expect tab.texts(css(".wet-ink text")) == ["Speak"]
  tab.pointer_up()
  expect tab.is_visible(role(:img, "Mr. Bramble, speaking")) and tab.count(css(".wet-ink")) == 0
}

test "Escape drops a stroke" {
  tab = blank_panel()
  trace_stroke(tab, Hand { samples: 20 }.stroke())
  tab.press("escape")
  tab.pointer_up()
  expect balloon_count(tab) == 0 and tab.count(css(".wet-ink")) == 0
}

test "a second finger doesn't join a stroke, and an interrupted touch leaves nothing" {
  tab = blank_panel()
  tab.finger_down(css("#paper"), 3000.0, 1000.0)
  tab.finger_down(css("#paper"), 9000.0, 7000.0, finger: 2)
  tab.finger_move(css("#paper"), 9500.0, 7000.0, finger: 2)
  tab.finger_up(finger: 2)
  for (x, y) in [(5000.0, 1000.0), (5000.0, 2500.0), (3000.0, 2500.0), (3000.0, 1100.0)] {
    tab.finger_move(css("#paper"), x, y)
  }

  expect tab.bounding_box(css(".casing")).width < tab.bounding_box(css("#paper")).width / 5.0
  tab.cancel_touch()
  expect balloon_count(tab) == 0 and tab.count(css(".wet-ink")) == 0
}

test "a stroke that does nothing says why" {
  tab = blank_panel()
  swipe(tab, (5000.0, 2500.0), (4200.0, 3300.0))
  expect tab.has_text(css(".toast"), "A tail starts at a balloon.")
  draw(tab, Hand {})
  swipe(tab, (6000.0, 1200.0), (6000.0, 300.0))
  expect tab.has_text(css(".toast"), "That tail points at nobody.")
    and tab.count(css("#paper .tail")) == 0
}

test "a finger's tap on a balloon goes to its words" {
  tab = open_tab("/")
  tab.finger_down(css("#paper"), 8900.0, 1600.0)
  tab.finger_up()
  wait(500ms)
  expect tab.is_focused("Words of line 2")
}

test "on a phone or a tablet, a tap on a balloon presses nothing that's scrolled under the finger" {
  set_time_limit(3m)
  (width, height, line, x, y) = each(
    (390, 664, 2, 10_700.0, 1700.0),
    (390, 664, 2, 10_400.0, 1700.0),
    (390, 664, 1, 2300.0, 1300.0),
    (390, 844, 4, 6800.0, 4900.0),
    (768, 1024, 3, 3900.0, 3300.0),
  )
  tab = touch_screen(width, height)
  var script = List.filled_by(4, i => tab.value("Words of line {i + 1}"))
  tab.finger_down(css("#paper"), x, y)
  tab.finger_up()
  wait(500ms)
  expect balloon_count(tab) == 4 and tab.is_disabled("Undo")
  tab.press("x")
  script[line - 1].add("x")
  expect List.filled_by(4, i => tab.value("Words of line {i + 1}")) == script
}

table Spot | x: F64 | y: F64 | focus: Str {
  words    | 8900.0 | 1600.0 | "#words-2"
  rim      | 3900.0 | 1400.0 | "#words-1"
  number   | 6280.0 | 4040.0 | "#words-4"
  sky      | 5500.0 | 800.0  | "#stage"
}

test "wherever the panel is tapped, a finger leaves the focus where a mouse does" {
  set_time_limit(2m)
  is_by_finger = each(false, true)
  tab = open_tab("/")
  for spot in Spot.all {
    if is_by_finger {
      tab.finger_down(css("#paper"), spot.x, spot.y)
      tab.finger_up()
    } else {
      swipe(tab, (spot.x, spot.y), (spot.x, spot.y))
    }

    wait(500ms)
    expect tab.is_focused(css(spot.focus))
  }

  expect tab.is_disabled("Undo") and tab.count(css(".crop-marks")) == 0
}

test "on a small screen, a smooth loop isn't made rough by its pixels" {
  set_time_limit(2m)
  tab = blank_panel()
  tab.resize(320, 740)
  pixel = 12_000.0 / tab.bounding_box(css("#paper")).width
  trace_stroke(tab, Hand { across: 900.0, down: 600.0, seconds: 3.0, samples: 180, pixel }.stroke())
  tab.pointer_up()
  expect tab.value("Temper of line 1") == "whisper"
}

test "on a phone, a finger that goes further than a slip still carries a balloon, or flicks" {
  tab = touch_screen(390, 844)
  for (x, y) in [(2300.0, 1300.0), (4700.0, 3980.0)] {
    tab.finger_down(css("#paper"), x, y)
    tab.finger_move(css("#paper"), x + 300.0, y + 150.0)
    tab.finger_up()
  }

  expect place_of(tab, 1) != "translate(2300 1300)" and tab.value("Speaker of line 3") == "bramble"
}

test "a scribble gets a message, and changes nothing" {
  tab = open_tab("/")
  for i, x in [5000.0, 5900.0, 5000.0, 5900.0, 5000.0] {
    tab.point_at(css("#paper"), x, 7000.0)
    if i == 0 { tab.pointer_down() }
  }

  tab.pointer_up()
  expect tab.texts(css(".toast > span"))
    == ["That wasn't quite a loop. Go all the way round to make a balloon."]
  expect balloon_count(tab) == 4 and tab.is_disabled("Undo")
}

test "a balloon with no tail is carried by its number, and flicked from its middle" {
  tab = blank_panel()
  draw(tab, Hand { down: 800.0 })
  (paper, number) = (tab.bounding_box(css("#paper")), tab.bounding_box(css(".badge-pin circle")))
  x = (number.x + number.width / 2.0 - paper.x) * 12_000.0 / paper.width
  y = (number.y + number.height / 2.0 - paper.y) * 12_000.0 / paper.width
  swipe(tab, (x, y), (x + 1000.0, y + 1000.0))
  expect place_of(tab, 1) == "translate(7000 3000)" and tab.count(css("#paper .tail")) == 0
  swipe(tab, (7000.0, 3000.0), (8000.0, 4000.0))
  expect place_of(tab, 1) == "translate(7000 3000)" and tab.count(css("#paper .tail")) == 1
  expect tab.value("Speaker of line 1") == "bramble"
}

fn draw_by_finger(tab: BrowserTab, stroke: [Sample]) {
  tab.finger_down(css("#paper"), stroke[0].at.x, stroke[0].at.y)
  for sample in stroke[1..] { tab.finger_move(css("#paper"), sample.at.x, sample.at.y) }
  tab.finger_up()
  wait(500ms)
}

test "a finger's loop doesn't put the cursor in its words until it has a tail" {
  tab = touch_screen(390, 844)
  tab.tap("New strip")
  draw_by_finger(tab, Hand { across: 1700.0, samples: 40 }.stroke())
  expect balloon_count(tab) == 1 and not tab.is_focused("Words of line 1")
  draw_by_finger(tab, straight((5000.0, 2600.0), (4200.0, 3400.0)))
  expect tab.value("Speaker of line 1") == "quince" and tab.is_focused("Words of line 1")
}

test "after a loop and after its flick, what's typed goes into that balloon" {
  tab = blank_panel()
  draw(tab, Hand {})
  expect tab.is_focused("Words of line 1") and tab.value("Speaker of line 1") == ""
  swipe(tab, (7000.0, 2500.0), (7800.0, 3300.0))
  expect tab.is_focused("Words of line 1") and tab.value("Speaker of line 1") == "bramble"
  tab.press("h")
  tab.press("a")
  tab.press("enter")
  expect inked_words(tab, 1) == ["ha"] and tab.is_focused(css("#stage"))
}

test "clicking a balloon goes to its words, and clicking the sky leaves it" {
  tab = open_tab("/")
  swipe(tab, (8900.0, 1600.0), (8900.0, 1600.0))
  expect tab.is_focused("Words of line 2") and tab.count(css(".crop-marks")) == 1
  expect tab.is_visible(role(:img, "Mr. Bramble, shouting"))
  swipe(tab, (5500.0, 800.0), (5500.0, 800.0))
  expect tab.count(css(".crop-marks")) == 0
}

test "a flick from the rim turns the tail, and doesn't move the balloon" {
  tab = open_tab("/")
  swipe(tab, (3900.0, 1400.0), (4700.0, 1900.0))
  expect place_of(tab, 1) == "translate(2300 1300)" and tab.value("Speaker of line 1") == "bramble"
}
