import test_tabs { BoundingBox, BrowserTab, becomes_true, css, open_tab, role }
import ./page_helpers { balloon_count, blank_panel, draw, numbers, script_of, swipe, touch_screen }
import ./stroke_helpers { Hand }
import ./temper { Temper }

with test_tabs

test "a first visit shows a quarrel, which the neighbors act out" {
  tab = open_tab("/")
  expect tab.count(css("#paper .chain")) == 4 and tab.count(css("#paper .word")) == 7 + 6 + 9 + 4
  expect tab.is_visible(role(:img, "Mrs. Quince, whispering"))
    and tab.is_visible(role(:img, "Mr. Bramble, thinking"))
}

test "an empty panel says what to do, and offers the sample again" {
  tab = open_tab("/")
  tab.click("New strip")
  expect tab.has_text(css(".invitation"), "Loop a balloon") and tab.is_disabled("New strip")
  tab.click("Bring back the sample quarrel")
  expect tab.count(css("#paper .chain")) == 4 and tab.count(css(".invitation")) == 0
}

test "the page fits a phone and a laptop" {
  tab = open_tab("/")
  expect tab.bounding_box(css(".guide")).y + tab.bounding_box(css(".guide")).height <= 800.0
  tab.resize(360, 740)
  expect not tab.overflows_horizontally(css("html"))
  expect tab.bounding_box("Save PNG").y < tab.bounding_box("Undo").y + 10.0
}

const laptops = [(1280, 720), (1280, 800), (1366, 768), (1440, 900), (1536, 864), (1920, 1080)]

fn bottom_of(box: BoundingBox) -> F64 { box.y + box.height }

fn expect_nothing_sideways(tab: BrowserTab) {
  for part in ["html", ".script", ".script li", ".cue", ".notes", ".guide", ".temper-card"] {
    expect not tab.overflows_horizontally(css(part))
  }
}

test "on any laptop, the first screen has the whole guide, and nothing scrolls sideways" {
  set_time_limit(2m)
  tab = open_tab("/")
  for (width, height) in laptops {
    tab.resize(width, height)
    expect_nothing_sideways(tab)
    expect bottom_of(tab.bounding_box(css(".guide"))) <= F64(height)
  }
}

test "the longest cue fits its card on a phone, where the script is narrowest" {
  tab = open_tab("/")
  tab.type("Speaker of line 3", "Mr. Bramble")
  tab.resize(each(320, 360), 740)
  expect_nothing_sideways(tab)
}

// Each line's two buttons are side by side at its top right, at the size that a finger needs.
fn expect_buttons_in_place(tab: BrowserTab) {
  expect_nothing_sideways(tab)
  cards = tab.bounding_boxes(css(".script li"))
  proverbs = tab.bounding_boxes(css("[aria-label^='Suggest a proverb']"))
  deletes = tab.bounding_boxes(css("[aria-label^='Delete line']"))
  for i, card in cards {
    (proverb, delete) = (proverbs[i], deletes[i])
    expect [proverb, delete].all(button => button.width >= 36.0 and button.height >= 36.0)
    expect proverb.y == delete.y and 0.0 <= delete.x - (proverb.x + proverb.width) < 4.0
    expect card.x + card.width - (delete.x + delete.width) < 10.0 and delete.y - card.y < 10.0
    expect delete.x == deletes[0].x and (delete.y - card.y).is_near(deletes[0].y - cards[0].y, 0.1)
  }
}

test "on a touch phone, the proverb and Delete buttons are in the same place in every line" {
  set_time_limit(2m)
  expect_buttons_in_place(touch_screen(each(360, 375, 390), 740))
}

test "the proverb and Delete buttons keep their corner for any speaker, temper and width of phone" {
  set_time_limit(3m)
  tab = touch_screen(320, 740)
  for i, temper in Temper.all { tab.type("Temper of line {i + 1}", temper.verb) }
  for speaker in ["Nobody", "Mrs. Quince", "Mr. Bramble"] {
    for line in 1..=4 { tab.type("Speaker of line {line}", speaker) }
    for width in 320..=440 by 20 {
      tab.resize(width, 740)
      expect_buttons_in_place(tab)
    }
  }
}

test "a long script scrolls, and no card lies over the next, the tips or the notes" {
  set_time_limit(2m)
  tab = blank_panel()
  for line in 1..=6 {
    tab.click("Add a ready-made whisper balloon")
    tab.type("Words of line {line}", "Hm")
  }

  for (width, height) in laptops {
    tab.resize(width, height)
    expect_nothing_sideways(tab)
    stack = tab.bounding_boxes(css(".script li, .tips"))
    expect stack.size == balloon_count(tab) + 1
    for i in 1..stack.size { expect bottom_of(stack[i - 1]) <= stack[i].y }
    notes = tab.bounding_box(css(".notes"))
    expect bottom_of(tab.bounding_box(css(".script"))) <= notes.y
    expect bottom_of(notes) <= F64(height)
  }
}

test "no run of clicks and keys breaks the page" {
  set_time_limit(3m)
  open_tab("/").run_random_steps(60)
}

fn type_on(tab: BrowserTab, text: Str) {
  for c in text.chars {
    tab.press(if c == ' ' { "space" } else { "{c}" })
  }
}

test "README.md's example goes from an empty strip to a saved picture" {
  set_time_limit(2m)
  tab = blank_panel()
  draw(tab, Hand { x: 3000.0 })
  swipe(tab, (2800.0, 2850.0), (2500.0, 3900.0))
  type_on(tab, "Good fences make good neighbors.")
  draw(tab, Hand { x: 9000.0, edge: :spiky })
  swipe(tab, (9200.0, 2850.0), (9500.0, 3900.0))
  type_on(tab, "Then build a higher one!")
  expect script_of(tab) == [
    ("Good fences make good neighbors.", "quince", "speech"),
    ("Then build a higher one!", "bramble", "shout"),
  ]
  expect numbers(tab) == ["1", "2"] and tab.texts(css(".note")) == ["No retort is read too soon."]
  tab.click("Save PNG")
  expect becomes_true(10s, () => tab.downloads().size == 1)
  file = tab.downloads()[0]
  expect file.name == "balloons-with-a-temper.png"
  expect file.body.be32(16) == 2400 and file.body.be32(20) == 1600
}
