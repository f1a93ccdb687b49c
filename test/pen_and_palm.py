#!/usr/bin/env python3
"""A pen takes over from a finger. Places are in pixels of the 1200 by 800 panel."""
import math, sys, time

sys.dont_write_bytecode = True
from lib.chromium import open_tab, served_site


class Desk:
    """The page at a first visit, with a pen and a finger to put on it."""

    def __init__(self, tab, address):
        self.tab = tab
        tab.send("Page.navigate", url="about:blank")
        tab.send("Storage.clearDataForOrigin", origin=address.rstrip("/"), storageTypes="local_storage")
        tab.visit(address)

    def on_screen(self, x, y):
        paper = self.tab.ask("document.querySelector('#paper').getBoundingClientRect().toJSON()")
        return {"x": paper["x"] + x * paper["width"] / 1200, "y": paper["y"] + y * paper["height"] / 800}

    def finger(self, kind, *at):
        points = [self.on_screen(*at)] if at else []
        self.tab.send("Input.dispatchTouchEvent", type=f"touch{kind}", touchPoints=points)

    def pen(self, kind, at, clock):
        self.tab.send("Input.dispatchMouseEvent", type=f"mouse{kind}", **self.on_screen(*at),
                      pointerType="pen", button="left", buttons=int(kind != "Released"),
                      clickCount=1, timestamp=clock)

    def loop_with_pen(self, x, y, midway=lambda: None):
        # Each move is given its time, so that the loop is as quick on any machine.
        start = time.time()
        for i in range(22):
            angle = math.tau * min(i, 20) / 20
            kind = {0: "Pressed", 21: "Released"}.get(i, "Moved")
            self.pen(kind, (x + 80 * math.cos(angle), y + 50 * math.sin(angle)), start + i / 40)
            if i == 10:
                midway()

    def clear(self):
        self.tab.ask("[...document.querySelectorAll('button')].find(b => b.innerText == 'New strip').click()")

    def outcome(self):
        # A tap's echo comes a moment after the finger lifts.
        return self.tab.ask("""new Promise(done => setTimeout(() => {
          const all = selector => [...document.querySelectorAll(selector)]
          done({
            places: all('#paper .words').map(it => it.transform.baseVal[0].matrix).map(at => [at.e / 10, at.f / 10]),
            messages: all('.toast').map(it => it.innerText),
            strokes: all('.wet-ink').length,
            focus: document.activeElement.id,
            saved: localStorage.getItem('panel'),
          })
        }, 400))""")


def a_resting_palm_does_not_block_the_pen(tab, address):
    desk = Desk(tab, address)
    desk.clear()
    desk.finger("Start", 900, 650)
    desk.loop_with_pen(400, 200)
    desk.finger("End")
    outcome = desk.outcome()
    assert len(outcome["places"]) == 1 and math.dist(outcome["places"][0], (400, 200)) < 5, outcome
    assert outcome["messages"] == [], outcome


# Where a finger has been on the sample, by the time that the pen comes down.
finger_paths = {
    "resting on the lane": [(900, 750)],
    "resting on a balloon": [(890, 160)],
    "carrying a balloon": [(230, 130), (230, 200), (200, 330)],
    "flicking a tail": [(390, 140), (430, 165), (470, 190)],
    "drawing a loop": [(400, 600), (550, 600), (550, 720), (400, 720), (400, 610)],
}


def the_pen_does_what_it_would_with_no_finger_there(tab, address):
    desk = Desk(tab, address)
    desk.loop_with_pen(530, 90)
    expected = desk.outcome()
    assert len(expected["places"]) == 5 and expected["focus"] == "words-5", expected

    for name, path in finger_paths.items():
        for is_lifted_midway in [False, True]:
            desk = Desk(tab, address)
            desk.finger("Start", *path[0])
            for at in path[1:]:
                desk.finger("Move", *at)
            if is_lifted_midway:
                desk.loop_with_pen(530, 90, midway=lambda: desk.finger("End"))
            else:
                desk.loop_with_pen(530, 90)
                desk.finger("End")
            outcome = desk.outcome()
            assert outcome == expected, (name, is_lifted_midway, outcome, expected)

    # It's only the pen that takes over.
    desk = Desk(tab, address)
    desk.loop_with_pen(530, 90, midway=lambda: desk.finger("Start", 900, 750))
    desk.finger("End")
    assert desk.outcome() == expected


with served_site() as address, open_tab() as tab:
    the_pen_does_what_it_would_with_no_finger_there(tab, address)
    a_resting_palm_does_not_block_the_pen(tab, address)
