#!/usr/bin/env python3
"""Choosing a balloon puts the cursor at the end of its words, and does nothing else. The window, the
pointer and the place are drawn at random, and so is where the cursor was before."""
import json, math, random, sys, time

sys.dont_write_bytecode = True
from lib.chromium import open_tab, served_site
from lib.desk import Desk

windows = [(360, 640), (390, 664), (390, 844), (844, 390), (768, 1024), (1440, 900)]

# How far each may slip between coming down and lifting, in pixels of the screen.
slips = {"mouse": 1, "pen": 7, "finger": 7}

# It's the line whose balloon is inked at this point of the screen, or else null.
line_at = """((x, y) => {
  if (!document.elementFromPoint(x, y)?.closest('#paper')) return null
  const is_on = body => body.isPointInFill(new DOMPoint(x, y).matrixTransform(body.getScreenCTM().inverse()))
  return [...document.querySelectorAll('#paper .body')].find(is_on)?.closest('.chain').dataset.line ?? null
})"""

# Any button that's pressed is noted, since some leave no other trace.
watch_buttons = "pressed = []; addEventListener('click', it => it.target.closest('button') && pressed.push(it.target.closest('button').ariaLabel), true)"

state = """({
  pressed,
  can_undo: !document.querySelector('[aria-label=Undo]').disabled,
  words: [...document.querySelectorAll('textarea')].map(it => it.value),
  after_cursor: document.activeElement.value?.slice(document.activeElement.selectionStart),
})"""


def tap(tab, pointer, start, end):
    if pointer == "finger":
        for kind, points in [("Start", [start]), ("Move", [end]), ("End", [])]:
            tab.send("Input.dispatchTouchEvent", type=f"touch{kind}", touchPoints=points)
    else:
        for kind, at in [("Pressed", start), ("Moved", end), ("Released", end)]:
            tab.send("Input.dispatchMouseEvent", type=f"mouse{kind}", **at, pointerType=pointer,
                     button="left", buttons=int(kind != "Released"), clickCount=1)


def somewhere_on_a_balloon(desk, draw):
    for _ in range(500):
        at = desk.on_screen(draw.uniform(0, 1200), draw.uniform(0, 600))
        around = [[at["x"] + x, at["y"] + y] for x in [-1, 1] for y in [-1, 1]]
        lines = set(desk.tab.ask(f"{json.dumps(around)}.map(at => {line_at}(...at))"))
        if len(lines) == 1 and None not in lines:
            return at, lines.pop()
    assert False, "no balloon is in sight"


with served_site() as address, open_tab() as tab:
    draw = random.Random(1)
    tab.send("Emulation.setTouchEmulationEnabled", enabled=True)
    for width, height in windows:
        tab.send("Emulation.setDeviceMetricsOverride", width=width, height=height, deviceScaleFactor=1, mobile=True)
        desk = Desk(tab, address)
        tab.ask(watch_buttons)
        before = {**desk.outcome(), **tab.ask(state)}
        for pointer in ["finger", "pen", "mouse", "finger", "pen", "finger"]:
            tab.ask(f"""for (const field of document.querySelectorAll('textarea')) field.setSelectionRange(0, {draw.randrange(5)})
                        document.querySelector('#words-{draw.randint(1, 4)}').focus()
                        scrollTo(0, {draw.choice([0, 0, 100])})""")
            time.sleep(0.1)
            start, line = somewhere_on_a_balloon(desk, draw)
            slip, angle = draw.choice([0, slips[pointer]]), draw.uniform(0, math.tau)
            tap(tab, pointer, start, {"x": start["x"] + slip * math.cos(angle), "y": start["y"] + slip * math.sin(angle)})
            after = {**desk.outcome(), **tab.ask(state)}
            expected = {**before, "focus": f"words-{line}", "after_cursor": ""}
            wrong = {key: after.get(key) for key in expected if after.get(key) != expected[key]}
            assert not wrong, (width, height, pointer, start, slip, line, wrong)
