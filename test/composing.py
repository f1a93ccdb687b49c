#!/usr/bin/env python3
"""Undo treats letters that are composed, by dead keys or an input method, as it does typed ones."""
import sys

sys.dont_write_bytecode = True
from lib.chromium import open_tab, served_site
from lib.desk import Desk


class Words:
    """The words of a new balloon, with the cursor in them."""

    def __init__(self, tab, address):
        self.tab = tab
        Desk(tab, address).clear()
        self.click("Add a ready-made speech balloon")

    def click(self, label):
        self.tab.ask(f"""document.querySelector('[aria-label="{label}"]').click(); new Promise(done => setTimeout(done))""")

    def text(self):
        return self.tab.ask("document.querySelector('#words-1')?.value")

    def draft(self, text):
        self.tab.send("Input.imeSetComposition", text=text, selectionStart=len(text), selectionEnd=len(text))

    def type(self, *stages):
        """All but the last stage are half made."""
        for stage in stages[:-1]:
            self.draft(stage)
        self.tab.send("Input.insertText", text=stages[-1])

    def steps(self):
        """Each text that Undo goes back through, oldest first. Redo has to give the same."""
        texts = []
        while (text := self.text()) is not None:
            texts.insert(0, text)
            self.click("Undo")
        for text in texts:
            self.click("Redo")
            assert self.text() == text, (self.text(), texts)
        assert self.tab.ask("document.querySelector('[aria-label=Redo]').disabled"), texts
        return texts


def a_run_of_composed_letters_is_one_step(tab, address):
    accented = ["D", "´é", "j", "`à", *" vu, caf", "´é"]
    for letters, text in [(accented, "Déjà vu, café"), (["ㅇ아안안", "ㄴ녀녕녕"], "안녕")]:
        words = Words(tab, address)
        for stages in letters:
            words.type(*stages)
        steps = words.steps()
        assert steps == ["", text], steps


with served_site() as address, open_tab() as tab:
    a_run_of_composed_letters_is_one_step(tab, address)
