#!/usr/bin/env python3
"""Undo treats letters that are composed, by dead keys or an input method, as it does typed ones."""
import random, sys

sys.dont_write_bytecode = True
from lib.chromium import open_tab, served_site
from lib.desk import Desk


class Words:
    """The words of a new balloon, with the cursor in them."""

    def __init__(self, tab, address):
        self.tab, self.desk = tab, Desk(tab, address)
        self.desk.clear()
        self.click("Add a ready-made speech balloon")

    def click(self, label):
        self.tab.ask(f"""document.querySelector('[aria-label="{label}"]').click(); new Promise(done => setTimeout(done))""")

    def text(self):
        return self.tab.ask("document.querySelector('#words-1')?.value")

    def draft(self, text):
        self.tab.send("Input.imeSetComposition", text=text, selectionStart=len(text), selectionEnd=len(text))

    def type(self, *stages):
        """All but the last stage are half made."""
        for stage in stages[:-1]:
            self.draft(stage)
        self.tab.send("Input.insertText", text=stages[-1])

    def select(self, start, end):
        self.tab.ask(f"document.querySelector('#words-1').setSelectionRange({start}, {end})")

    def erase(self):
        for kind in ["keyDown", "keyUp"]:
            self.tab.send("Input.dispatchKeyEvent", type=kind, key="Backspace", windowsVirtualKeyCode=8)

    def steps(self):
        """Each text that Undo goes back through, oldest first. Redo has to give the same."""
        texts = []
        while (text := self.text()) is not None:
            texts.insert(0, text)
            self.click("Undo")
        for text in texts:
            self.click("Redo")
            assert self.text() == text, (self.text(), texts)
        assert self.tab.ask("document.querySelector('[aria-label=Redo]').disabled"), texts
        return texts


def a_run_of_composed_letters_is_one_step(tab, address):
    accented = ["D", "´é", "j", "`à", *" vu, caf", "´é"]
    for letters, text in [(accented, "Déjà vu, café"), (["ㅇ아안안", "ㄴ녀녕녕"], "안녕")]:
        words = Words(tab, address)
        for stages in letters:
            words.type(*stages)
        steps = words.steps()
        assert steps == ["", text], steps


def steps_after_session(seed, is_composed, tab, address):
    """A seed makes the same edits whether or not they're composed. Only the half-made stages differ."""
    draw, words = random.Random(seed), Words(tab, address)
    for _ in range(10):
        size = len(words.text())
        start = draw.choice([size, size, draw.randint(0, size)])
        stages = ["".join(draw.choices("´`ㅇ아にk", k=draw.randint(1, 3))) for _ in range(draw.randint(1, 4))]
        stages = stages if is_composed else []
        made = draw.choice(["é", "à", "안", "日本", "word "])
        kind = draw.choice(["type", "type", "type", "type plainly", "type over", "erase", "give up"])
        words.select(draw.randint(0, start) if kind == "type over" else start, start)
        if kind == "erase":
            words.erase()
        elif kind == "give up":
            for stage in stages and [*stages, ""]:
                words.draft(stage)
        else:
            words.type(*(stages if kind != "type plainly" else []), made)
    return words.steps()


def any_session_has_the_steps_that_it_would_with_whole_letters(tab, address):
    for seed in range(12):
        plain, composed = (steps_after_session(seed, it, tab, address) for it in [False, True])
        assert composed == plain, (seed, composed, plain)


def a_syllable_that_is_still_open_is_part_of_its_run(tab, address):
    for typed in ["", "안"]:
        for leave in ["", "document.activeElement.blur()", "document.querySelector('[role=tab]').click()"]:
            words = Words(tab, address)
            words.type(typed)
            for stage in "ㄴ녀녕":
                words.draft(stage)
            assert "녕" in tab.ask("document.querySelector('#paper').textContent")
            assert "녕" in tab.ask("localStorage.getItem('panel')")
            tab.ask(leave)
            steps = words.steps()
            assert steps == ["", typed + "녕"], (leave, steps)


def giving_up_a_letter_keeps_redo(tab, address):
    words = Words(tab, address)
    words.type("oh")
    words.click("Undo")
    for stage in ["´", ""]:
        words.draft(stage)
    words.click("Redo")
    assert words.text() == "oh"


def a_draft_that_is_given_up_leaves_the_balloons_where_they_were(tab, address):
    desk = Desk(tab, address)
    tab.ask("""document.querySelector('[aria-label="Add a ready-made speech balloon"]').click()""")
    before, stages = desk.outcome(), []
    for text in ["a" * 200, ""]:
        tab.send("Input.imeSetComposition", text=text, selectionStart=len(text), selectionEnd=len(text))
        stages.append(desk.outcome())
    assert stages[0]["places"][:4] != before["places"][:4] and stages[1] == before, stages


def an_accent_that_replaces_its_letter_is_part_of_the_run(tab, address):
    """That's how a key that's held down on a Mac gives one."""
    words = Words(tab, address)
    words.type("cafe")
    words.select(3, 4)
    words.type("é")
    words.type("s")
    steps = words.steps()
    assert steps == ["", "cafés"], steps


def a_break_after_letters_that_are_still_open_is_part_of_their_run(tab, address):
    words = Words(tab, address)
    words.type("Oh ")
    words.draft("no")
    words.desk.click("Start a new row in line 1")
    words.type("x")
    steps = words.steps()
    assert steps == ["", "Oh no\nx"], steps


def deleting_a_line_whose_letters_are_still_open_is_a_step_of_its_own(tab, address):
    desk = Desk(tab, address)
    before = desk.script()
    for kind in ["Pressed", "Released"]:
        desk.mouse(kind, (230, 130))
    tab.send("Input.imeSetComposition", text="no", selectionStart=2, selectionEnd=2)
    desk.click("Delete line 1")
    assert desk.script() == before[1:]
    desk.click("Undo")
    assert desk.script() == [before[0] + "no", *before[1:]] and before[0].endswith("Bramble.")
    desk.click("Undo")
    assert desk.script() == before and not desk.can_undo()


with served_site() as address, open_tab() as tab:
    any_session_has_the_steps_that_it_would_with_whole_letters(tab, address)
    a_run_of_composed_letters_is_one_step(tab, address)
    a_syllable_that_is_still_open_is_part_of_its_run(tab, address)
    giving_up_a_letter_keeps_redo(tab, address)
    a_draft_that_is_given_up_leaves_the_balloons_where_they_were(tab, address)
    an_accent_that_replaces_its_letter_is_part_of_the_run(tab, address)
    a_break_after_letters_that_are_still_open_is_part_of_their_run(tab, address)
    deleting_a_line_whose_letters_are_still_open_is_a_step_of_its_own(tab, address)
