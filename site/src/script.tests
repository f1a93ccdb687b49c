import random
import test_tabs { css, open_tab, role }
import ./cast { Speaker }
import ./page_helpers { balloon_count, id_of, inked_words, script_of }

with test_tabs

test "words that are refused don't stay in the field" {
  tab = open_tab("/")
  tab.type("Words of line 4", "")
  tab.paste("Words of line 4", "nag ".repeat(76))
  expect tab.has_text(css(".toast"), "300 characters at most")
  expect tab.value("Words of line 4") == "" and inked_words(tab, 4).is_empty()
}

test "a line's temper and speaker can be chosen, and it can be deleted" {
  tab = open_tab("/")
  tab.type("Temper of line 3", "shouts")
  expect tab.is_visible(role(:img, "Mrs. Quince, shouting"))
  tab.type("Speaker of line 4", "Nobody")
  expect tab.count(css("#paper .tail")) == 3
  tab.click("Delete line 2")
  expect balloon_count(tab) == 3 and inked_words(tab, 2).is_empty()
  expect tab.value("Words of line 2") == "So I hear, dear. So does the whole lane."
}

type Edit = say | point | feel | lower | delete | reload

// Each seed makes every kind of edit twice, in its own order and on its own lines.
test "whatever is edited, the script and the inked words agree with a plain list" {
  set_time_limit(2m)
  var rng = random.new(each(0..4)), edits = Edit.all[..] + Edit.all
  rng.shuffle(edit edits)
  tab = open_tab("/")
  var model = script_of(tab)
  for step, kind in edits {
    at = rng.below(model.size - if kind == :lower { 1 } else { 0 })
    match kind {
      :say => {
        model[at].0 = "Tut {step}" + " and tut again".repeat(rng.below(8))
        tab.type("Words of line {at + 1}", "")
        tab.paste("Words of line {at + 1}", model[at].0)
      }
      :point => {
        speaker = Speaker.all[rng.below(2)]
        model[at].1 = speaker.name
        tab.type("Speaker of line {at + 1}", speaker.label)
      }
      :feel => {
        temper = Temper.all[rng.below(4)]
        model[at].2 = temper.name
        tab.type("Temper of line {at + 1}", temper.verb)
      }
      :lower => {
        tab.press_in("Move {model[at].0}", "space")
        for key in ["down", "space"] { tab.press(key) }
        model.swap(at, at + 1)
      }
      :delete => {
        _ = model.remove(at)
        tab.click("Delete line {at + 1}")
      }
      :reload => tab.reload()
    }

    expect script_of(tab) == model
    for i, (text, _, _) in model { expect inked_words(tab, id_of(tab, i + 1)).join(" ") == text }
  }
}
