import random
import test_tabs { css, open_tab }
import ./cast { Speaker }
import ./geometry { Point }
import ./page_helpers {
  blank_panel, choose_panel, cues, draw, numbers, on_desk, pictured, place_of, send, split_at,
  tab_with_panels,
}
import ./panel_helpers { line_at, panel_of, scattered }
import ./reading { mixups_in }
import ./saved_panel { SavedPanel }
import ./saved_strip { SavedStrip }
import ./shape { Radii, largest }
import ./stroke_helpers { Hand }

test "a new panel starts at a line, with each balloon where it was, until one Undo" with test_tabs {
  tab = open_tab("/")
  split_at(tab, 3)
  expect pictured(tab) == [["Good", "Empty"], ["So", "Least"]] and on_desk(tab) == "Panel 2 of 2"
  expect cues(tab) == ["So", "Least"] and numbers(tab) == ["3", "4"]
  expect [place_of(tab, 3), place_of(tab, 4)] == ["translate(4700 3300)", "translate(6800 4900)"]
  choose_panel(tab, 1)
  expect cues(tab) == ["Good", "Empty"] and numbers(tab) == ["1", "2"]
  tab.click("Undo")
  expect pictured(tab) == [["Good", "Empty", "So", "Least"]] and tab.is_disabled("Undo")
}

test "a panel's first line doesn't offer to start a new panel" with test_tabs {
  tab = open_tab("/")
  line = each(1, 2)
  tab.click("Move line {line} to another panel")
  expect tab.is_visible("Start a new panel here") == (line == 2)
}

test "the keyboard starts a new panel, and stays with the line" with test_tabs {
  tab = open_tab("/")
  tab.press_in("Move line 3 to another panel", "enter")
  tab.press("enter")
  expect cues(tab) == ["So", "Least"] and tab.is_focused("Move line 1 to another panel")
}

test "a line that's sent on is spoken first, from the same spot" with test_tabs {
  tab = open_tab("/")
  split_at(tab, 3)
  choose_panel(tab, 1)
  send(tab, 2, "next")
  expect pictured(tab) == [["Good"], ["Empty", "So", "Least"]] and numbers(tab) == ["2", "3", "4"]
  expect tab.value("Temper of line 1") == "shout" and place_of(tab, 5) == "translate(8900 1700)"
  expect tab.is_focused("Move line 1 to another panel")
  tab.click("Move this panel earlier")
  expect numbers(tab) == ["1", "2", "3"] and tab.count(css(".mixup, .mark")) == 0
  choose_panel(tab, 2)
  expect cues(tab) == ["Good"] and numbers(tab) == ["4"]
}

test "a line that's sent back is spoken last, and none goes past either end" with test_tabs {
  tab = open_tab("/")
  split_at(tab, 3)
  tab.click("Move line 2 to another panel")
  expect tab.is_disabled("Send to the next panel")
  tab.click("Send to the previous panel")
  expect pictured(tab) == [["Good", "Empty", "Least"], ["So"]] and on_desk(tab) == "Panel 1 of 2"
  expect tab.is_focused("Move line 3 to another panel")
  tab.click("Move line 3 to another panel")
  expect tab.is_disabled("Send to the previous panel")
}

test "a mix-up that a line brings is mended in the same step" with test_tabs {
  set_time_limit(2m)
  tab = blank_panel()
  draw(tab, Hand { x: 3000.0, y: 3300.0, across: 1500.0, down: 750.0 })
  tab.type("Speaker of line 1", "Mrs. Quince")
  tab.paste("Words of line 1", "Good fences.")
  hers = place_of(tab, 1)
  tab.click("Add a panel")
  draw(tab, Hand { x: 9000.0, y: 1100.0, across: 1500.0, down: 750.0 })
  tab.type("Speaker of line 1", "Mr. Bramble")
  tab.paste("Words of line 1", "Empty vessels.")
  his = place_of(tab, 1)
  choose_panel(tab, 1)
  send(tab, 1, "next")
  expect pictured(tab) == [[], ["Good", "Empty"]] and numbers(tab) == ["1", "2"]
  expect tab.count(css(".mixup, .mark")) == 0
  tab.click("Undo")
  expect pictured(tab) == [["Good"], ["Empty"]] and cues(tab) == ["Good"]
  expect place_of(tab, 1) == hers
  choose_panel(tab, 2)
  expect place_of(tab, 1) == his
}

test "a line that has no room is refused, with one message and no step of Undo" with test_tabs {
  panels = Speaker.all.map(speaker => SavedPanel {
    lines: [Line { ..line_at(1, 6000, 2100, speaker), text: speaker.name, drawn: largest }],
  })

  tab = tab_with_panels(panels)
  saved = tab.stored(:local, "panel")
  for _ in 0..3 { send(tab, 1, "next") }
  expect tab.count(css(".toast")) == 1 and tab.has_text(css(".toast"), "no room")
  expect pictured(tab) == [["quince"], ["bramble"]] and on_desk(tab) == "Panel 1 of 2"
  expect tab.is_disabled("Undo") and tab.stored(:local, "panel") == saved
}

fn centers(panel: Panel) -> List<Point> { panel.balloons.map(balloon => balloon.center) }

test "a balloon that had stood aside goes to where it sat, and stands aside if that's taken" {
  crowded = panel_of([(3000, 1500, :quince), (3000, 1500, :bramble)])
  sat = centers(crowded)[1]
  expect sat != crowded.balloons[1].line.spot
  expect centers(sent(Strip.of([crowded, Panel()]), 0, 1, 1).panels[1].value) == [sat]

  taken = panel_of([(sat.x, sat.y, none)])
  arrived = centers(sent(Strip.of([crowded, taken]), 0, 1, 1).panels[1].value)
  expect arrived[0] != sat and arrived[1] == sat
}

test "a mix-up that was there already is left, unless that retort jumps the new line too" {
  tangled = panel_of([(3000, 3000, :quince), (9000, 900, :bramble)])
  harmless = sent(Strip.of([panel_of([(2000, 800, :quince)]), tangled]), 0, 0, 1).panels[1].value
  expect centers(harmless)[1..] == centers(tangled) and mixups_in(harmless).size == 1

  jumped = sent(Strip.of([panel_of([(6000, 2600, :quince)]), tangled]), 0, 0, 1).panels[1].value
  expect mixups_in(jumped).is_empty()
}

// No two lines have the same words, so one can't pass for another.
fn scattered_strip(counts: [Int], edit rng: random.Rng) -> Strip {
  Strip.of(List.filled_by(counts.size, at => scattered(counts[at], edit rng, (line, draws) => {
    line.text = "No {3 * at + line.id}"
    line.drawn = Radii { across: 800 + draws.below(500), down: 400 + draws.below(200) }
  })))
}

test "a panel of up to three balloons that read in order still does when it's sent one more" (
  seed: u16,
) {
  set_time_limit(2m)
  var rng = random.new(seed)
  (from, to) = if rng.below(2) == 0 { (0, 1) } else { (1, 0) }
  counts = [1 + rng.below(3), 1 + rng.below(3)]
  strip = scattered_strip(counts, edit rng)
  if mixups_in(strip.panels[to].value).is_empty() {
    expect mixups_in(sent(strip, from, 0, to).panels[to].value).is_empty()
  }
}

// Each line's words, speaker, temper and loop, by panel.
fn scripts_of(strip: Strip) -> List<List<Line>> {
  strip.panels.map(panel => panel.lines()
    .map(line => Line { ..line, id: 0, spot: Point { x: 0, y: 0 } }))
}

test "however a strip is paced, its scripts agree with plain lists, and it saves and opens" {
  set_time_limit(2m)
  var rng = random.new(each(0..12))
  var strip = scattered_strip([3, 3], edit rng)
  var model = scripts_of(strip)
  for _ in 0..25 {
    at = rng.below(model.size)
    (to, index) = (at - 1 + 2 * rng.below(2), rng.below(max(model[at].size, 1)))
    match rng.below(6) {
      0 if model.size < 6 => {
        strip = strip.with_added(at + 1, Panel())
        model.insert(at + 1, [])
      }
      1 if strip.has(to) => {
        strip = strip.with_moved(at, to)
        model.swap(at, to)
      }
      2 if model.size < 6 and index > 0 => {
        strip = split(strip, at, index)
        model.insert(at + 1, copy model[at][index..])
        model[at].truncate(index)
      }
      _ if strip.has(to) and not model[at].is_empty() => {
        strip = sent(strip, at, index, to)
        line = model[at].remove(index)
        if to > at { model[to].insert(0, line) } else { model[to].push(line) }
      }
      else => continue
    }

    expect scripts_of(strip) == model
  }

  again = SavedStrip.of(strip).restored().strip
  expect scripts_of(again) == model
  expect again.panels.map(it => centers(it.value)) == strip.panels.map(it => centers(it.value))
}
