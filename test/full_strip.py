#!/usr/bin/env python3
"""Typing and dragging cost about as much with six full panels as with one."""
import sys

sys.dont_write_bytecode = True
from lib.chromium import open_tab, served_site
from lib.desk import next_frame, saved_line, visit_with_strip

full_panel = [
    saved_line("Fine words butter no parsnips " * 2, ["quince", "bramble"][i % 2],
               1500 + 3000 * (i % 4), 1100 + 2300 * (i // 4), across=1100)
    for i in range(8)]


def type_some(tab):
    tab.ask("document.querySelector('#words-2').focus()")
    for letter in "and so say all ":
        tab.send("Input.insertText", text=letter)
        tab.ask(next_frame)


def drag_one(tab):
    paper = tab.ask("document.querySelector('#paper').getBoundingClientRect().toJSON()")
    scale = paper["width"] / 1200
    for i in range(22):
        kind = {0: "Pressed", 21: "Released"}.get(i, "Moved")
        tab.send("Input.dispatchMouseEvent", type=f"mouse{kind}", button="left", buttons=int(i < 21),
                 clickCount=1, x=paper["x"] + (450 + 6 * i) * scale, y=paper["y"] + (340 + 12 * i) * scale)
        tab.ask(next_frame)


def cost_of(work, tab, address, panel_count):
    """It's the page's own time on the processor, so a busy machine matters little."""
    visit_with_strip(tab, address, [full_panel] * panel_count)
    assert tab.ask("document.querySelectorAll('.picture .body').length") == 8 * panel_count
    saved = tab.ask(f"{next_frame}.then(() => localStorage.getItem('panel'))")
    tab.send("Performance.enable", timeDomain="threadTicks")
    spent = lambda: next(it["value"] for it in tab.send("Performance.getMetrics")["metrics"]
                         if it["name"] == "TaskDuration")
    start = spent()
    work(tab)
    cost = spent() - start
    tab.send("Performance.disable")
    assert tab.ask("localStorage.getItem('panel')") != saved, "nothing was changed"
    return cost


with served_site() as address, open_tab() as tab:
    tab.visit(address)
    for work in [type_some, drag_one]:
        rounds = [[cost_of(work, tab, address, count) for count in [1, 6]] for _ in range(4)]
        assert min(six / one for one, six in rounds) < 1.4, (work.__name__, rounds)
