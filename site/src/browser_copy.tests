import json
import test_tabs { BrowserTab, css, open_tab, wait }
import unicode
import ./balloon { Line }
import ./page_helpers {
  balloon_count, choose_panel, cues, inked_words, on_desk, pictured, place_of, strip_saying, swipe,
  tab_with_lines, tab_with_saved,
}
import ./panel_helpers { line_at }
import ./saved_panel { SavedPanel }
import ./saved_strip { read_strip_file }
import ./shape { largest }

with test_tabs

test "each change outlasts a reload, and so does an empty panel" {
  tab = open_tab("/")
  tab.type("Words of line 1", "Mind your hedge")
  tab.press("escape")
  tab.press("right")
  tab.click("Delete line 4")
  tab.click("Delete line 3")
  tab.click("Undo")
  tab.reload()
  expect inked_words(tab, 1) == ["Mind", "your", "hedge"]
    and place_of(tab, 1) == "translate(2400 1300)"
  expect balloon_count(tab) == 3
  tab.click("New strip")
  tab.reload()
  expect balloon_count(tab) == 0
}

test "a saved panel that can't be read gives way to the sample, and says so" {
  tab = tab_with_saved(each("\{oops", "[]"))
  expect balloon_count(tab) == 4 and tab.has_text(css(".toast"), "couldn't be read")
}

const three_lines = [
  Line { ..line_at(1, 2000, 1000, :quince), text: "Good fences" },
  Line { ..line_at(2, 9000, 1500, :bramble), text: "Empty vessels" },
  Line { ..line_at(3, 5000, 3500, :quince), text: "Least said" },
]

test "a saved line that doesn't fit is quoted until she closes that, and the others open" {
  too_long = "Empty vessels, ".repeat(20) + "!"
  tab = tab_with_saved(
    json.encode(SavedPanel { lines: three_lines }).replace("Empty vessels", too_long)
  )
  expect too_long.size == 301 and balloon_count(tab) == 2
  expect [tab.value("Words of line 1"), tab.value("Words of line 2")]
    == ["Good fences", "Least said"]
  expect [place_of(tab, 1), place_of(tab, 3)] == ["translate(2000 1000)", "translate(5000 3500)"]
  tab.click("Delete line 1")
  wait(10m)
  expect tab.count(css(".toast")) == 1 and tab.has_text(css(".toast"), "“{too_long}”")
  tab.click("Dismiss")
  wait(1s)
  expect tab.count(css(".toast")) == 0
}

// The page saved this full panel before lines broke at dashes, and while balloons grew both ways.
const older_lines = [
  ("You good-for-nothing—lily-livered—turnip-headed…neighbor!", "quince", 5000, 1633),
  ("Nooooooooooooooooooooooooooooo!", "bramble", 5299, 4388),
  ("Half ½HEH and a €5 £5 «bill», sir, no more", "quince", 5457, 6384),
  ("«WOW»", "bramble", 7593, 5343),
  ("Least said", "quince", 3859, 6329),
]

test "a panel that was saved with the older lettering opens whole" {
  lines = older_lines.map(
    ((text, speaker, x, y)) => json.fill(
      `{"id":1,"text":?,"speaker":?,"temper":"speech","shape":{"ripples":[]},"drawn":{"across":1000,"down":600},"spot":{"x":?,"y":?}}`,
      text,
      speaker,
      x,
      y,
    )
  )
  tab = tab_with_saved("\{\"lines\":[{lines.join(",")}]}")
  expect balloon_count(tab) == 5 and tab.count(css(".toast")) == 0
  for i, (text, _, _, _) in older_lines { expect tab.value("Words of line {i + 1}") == text }
}

// Each is made by swapping one piece of a saved line's text for another.
table Damage | from: Str       | to: Str                | is_fatal: Bool {
  nothing    | "says"          | "says"                 | false
  too_long   | "says"          | "{"says ".repeat(70)}" | true
  bad_temper | "speech"        | "sulk"                 | true
  bad_size   | `"across":1000` | `"across":9999`        | true
  no_spot    | "spot"          | "blot"                 | true
}

type Damages = List<Damage> where it.size <= 4

test "whatever is wrong with its lines, each of a saved panel's either opens or is quoted" (
  damages: Damages,
  is_from_another_tab: Bool,
) {
  set_time_limit(2m)
  var saved = List<Text>(), whole = List<Text>(), quoted = List<Text>()
  for i, damage in damages {
    line = Line { ..line_at(1, 1500 + 2500 * i, 1000, :quince), text: "\"No {i}\", she says" }
    saved.push(json.encode(line).replace(damage.from, damage.to))
    text = line.text.replace(damage.from, damage.to)
    if damage.is_fatal { quoted.push(unicode.trim(text)) } else { whole.push(text) }
  }

  text = "\{\"lines\":[{saved.join(",")}]}"
  tab = if is_from_another_tab { open_tab("/") } else { tab_with_saved(text) }
  if is_from_another_tab { tab.store(:local, "panel", text) }
  expect List.filled_by(balloon_count(tab), i => tab.value("Words of line {i + 1}")) == whole
  expect tab.count(css(".toast")) == min(quoted.size, 1)
  for words in quoted { expect tab.has_text(css(".toast"), words) }
}

test "a saved line that has no room is quoted" {
  lines = ["Mine", "No, mine"].map(text => Line { ..three_lines[0], text, drawn: largest })
  tab = tab_with_lines(lines)
  expect balloon_count(tab) == 1 and tab.has_text(css(".toast"), "“No, mine”")
}

test "wherever the saved text is cut off, she's shown the words that are left in it" {
  whole = json.encode(SavedPanel { lines: three_lines })
  text = whole[..whole.size * each(1, 2, 3) / 4]
  tab = tab_with_saved(text)
  for line in three_lines {
    expect tab.has_text(css(".toast"), line.text) == text.contains(line.text)
  }
}

test "on a phone, a message that quotes many long lines can be read and closed" {
  lines = List.filled(8, Line { ..three_lines[0], text: "W".repeat(301) })
  tab = tab_with_lines(lines)
  tab.resize(360, 740)
  wait(1s)
  expect tab.texts(css(".toast"))[0].bytes.count(c => c == 'W') == 8 * 301
  box = tab.bounding_box(css(".toast"))
  expect box.x >= 0.0
    and box.x + box.width <= 360.0
    and box.y >= 0.0
    and box.y + box.height <= 740.0
  expect not tab.overflows_horizontally(css(".toast, .toast *"))
  tab.click("Dismiss")
}

test "the panel that the page used to keep opens where it was, and is then kept as a strip" {
  tab = tab_with_saved(
    `{"lines":[{"id":3,"text":"Good fences","speaker":"quince","temper":"speech","shape":{"ripples":[]},"drawn":{"across":1000,"down":600},"spot":{"x":4321,"y":1234}}]}`
  )
  expect place_of(tab, 1) == "translate(4321 1234)" and tab.count(css(".toast")) == 0
  tab.type("Words of line 1", "Bad fences")
  tab.reload()
  expect inked_words(tab, 1) == ["Bad", "fences"] and place_of(tab, 1) == "translate(4321 1234)"
  expect read_strip_file(tab.stored(:local, "panel") else "")?.panels.size == 1
}

test "the browser's lines that don't open are quoted with their panels' numbers" {
  too_long = "No! ".repeat(75) + "!"
  tab = strip_saying(List.filled_by(7, i => if i == 1 { too_long } else { "Line {i + 1}" }))
  wait(10m)
  expect inked_words(tab, 1) == ["Line", "1"]
  expect tab.texts(css(".toast > span"))
    == ["Your saved strip opened without 2 lines: Panel 2: “{too_long}” Panel 7: “Line 7”"]
}

test "two tabs share the panel, and one's Undo can't erase the other's work" {
  (first, second) = (open_tab("/"), open_tab("/"))
  first.type("Words of line 1", "Mine")
  second.type("Words of line 2", "Yours")
  expect inked_words(first, 2) == ["Yours"] and inked_words(second, 1) == ["Mine"]
  expect first.is_disabled("Undo") and second.is_enabled("Undo")
}

test "two tabs share the strip, and each keeps its own panel while there is one" {
  (first, second) = (strip_saying(["A", "B", "C"]), open_tab("/"))
  choose_panel(second, 3)
  first.paste("Words of line 1", "h")
  expect pictured(second) == [["Ah"], ["B"], ["C"]] and cues(second) == ["C"]
  second.paste("Words of line 1", "at")
  expect pictured(first) == [["Ah"], ["B"], ["Cat"]] and cues(first) == ["Ah"]
  for _ in 0..2 { first.click("Delete this panel") }
  expect on_desk(second) == "Panel 1 of 1" and cues(second) == ["Cat"]
  expect second.is_disabled("Undo")
}

// A tab that's frozen, or kept for the Back button, isn't told of what the others save.
fn save_unheard(tab: BrowserTab) {
  lines = [Line { ..line_at(1, 3000, 1000, :quince), text: "Newer work" }]
  tab.store(:local, "panel", json.encode(SavedPanel { lines }), is_heard: false)
}

test "a tab that slept through another's work doesn't save over it" {
  tab = open_tab("/")
  save_unheard(tab)
  tab.click("Delete line 4")
  tab.reload()
  expect inked_words(tab, 1) == ["Newer", "work"]
}

type Change = click(Text) | write | nudge | drag

test "any change in a tab that slept is dropped, and the tab catches up and says why" {
  set_time_limit(2m)
  tab = open_tab("/")
  for line in [4, 3] { tab.click("Delete line {line}") }
  tab.click("Undo")
  save_unheard(tab)
  newer = tab.stored(:local, "panel")
  match each(
    Change.click("Undo"),
    Change.click("Redo"),
    Change.click("New strip"),
    Change.click("Add a panel"),
    Change.click("Add a ready-made shout balloon"),
    Change.click("Suggest a proverb for line 1"),
    Change.write,
    Change.nudge,
    Change.drag,
  ) {
    :click(control) => tab.click(control)
    :write => tab.paste("Words of line 2", "!")
    :nudge => {
      tab.press_in("Words of line 2", "escape")
      tab.press("left")
    }
    :drag => swipe(tab, (2300.0, 1300.0), (3300.0, 1300.0))
  }

  expect tab.stored(:local, "panel") == newer
  expect balloon_count(tab) == 1 and inked_words(tab, 1) == ["Newer", "work"]
  expect tab.has_text(css(".toast"), "another tab") and tab.is_disabled("Undo")
}

test "changes that storage has no room for stay on the page, and are saved once it has" {
  tab = open_tab("/")
  tab.click("Delete line 4")
  tab.set_storage_full(true)
  tab.type("Words of line 1", "A longer line than there was room to save, by a good way")
  tab.type("Words of line 2", "And so is this one, which is no shorter than the other")
  expect inked_words(tab, 1).size == 13 and tab.has_text(css("body"), "couldn't be saved")
  tab.set_storage_full(false)
  tab.click("Delete line 3")
  tab.reload()
  expect balloon_count(tab) == 2 and inked_words(tab, 1).size == 13
}
