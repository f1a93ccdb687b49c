"""Places are in pixels of the 1200 by 800 panel."""
import json, math, time

next_frame = "new Promise(done => requestAnimationFrame(() => setTimeout(done)))"


def saved_line(text, speaker, x, y, across=1000, down=600, temper="speech"):
    """Its place and size are in dots, as they're saved."""
    return {"id": 1, "text": text, "speaker": speaker, "temper": temper,
            "drawn": {"across": across, "down": down}, "spot": {"x": x, "y": y}}


def visit_with_strip(tab, address, panels):
    """Each panel is a list of saved lines. The tab has to be at the page already, to store them."""
    strip = {"panels": [{"lines": lines} for lines in panels]}
    tab.ask(f"localStorage.setItem('panel', {json.dumps(json.dumps(strip))})")
    tab.send("Page.navigate", url="about:blank")
    tab.visit(address)


class Desk:
    """The page at a first visit, with a mouse, a pen and a finger to put on it."""

    def __init__(self, tab, address):
        self.tab = tab
        tab.send("Page.navigate", url="about:blank")
        tab.send("Storage.clearDataForOrigin", origin=address.rstrip("/"), storageTypes="local_storage")
        tab.visit(address)

    def on_screen(self, x, y):
        paper = self.tab.ask("document.querySelector('#paper').getBoundingClientRect().toJSON()")
        return {"x": paper["x"] + x * paper["width"] / 1200, "y": paper["y"] + y * paper["height"] / 800}

    def mouse(self, kind, at, button="left"):
        held = 0 if kind == "Released" else {"left": 1, "right": 2}[button]
        self.tab.send("Input.dispatchMouseEvent", type=f"mouse{kind}", **self.on_screen(*at),
                      button=button, buttons=held, clickCount=1)
        self.tab.ask(next_frame)

    def click(self, label):
        """It's the mouse's click, so the focus moves as it would for a person."""
        box = self.tab.ask(f"""document.querySelector('[aria-label="{label}"]').getBoundingClientRect().toJSON()""")
        for kind in ["Pressed", "Released"]:
            self.tab.send("Input.dispatchMouseEvent", type=f"mouse{kind}", button="left", clickCount=1,
                          x=box["x"] + box["width"] / 2, y=box["y"] + box["height"] / 2)
        self.tab.ask(next_frame)

    def finger(self, kind, *at):
        points = [self.on_screen(*at)] if at else []
        self.tab.send("Input.dispatchTouchEvent", type=f"touch{kind}", touchPoints=points)

    def pen(self, kind, at, clock):
        self.tab.send("Input.dispatchMouseEvent", type=f"mouse{kind}", **self.on_screen(*at),
                      pointerType="pen", button="left", buttons=int(kind != "Released"),
                      clickCount=1, timestamp=clock)

    def loop_with_pen(self, x, y, midway=lambda: None):
        # Each move is given its time, so that the loop is as quick on any machine.
        start = time.time()
        for i in range(22):
            angle = math.tau * min(i, 20) / 20
            kind = {0: "Pressed", 21: "Released"}.get(i, "Moved")
            self.pen(kind, (x + 80 * math.cos(angle), y + 50 * math.sin(angle)), start + i / 40)
            if i == 10:
                midway()

    def clear(self):
        self.tab.ask("[...document.querySelectorAll('button')].find(b => b.innerText == 'New strip').click()")

    def script(self):
        return self.tab.ask("[...document.querySelectorAll('textarea')].map(it => it.value)")

    def can_undo(self):
        return self.tab.ask("!document.querySelector('[aria-label=Undo]').disabled")

    def outcome(self):
        # A tap's echo comes a moment after the finger lifts.
        return self.tab.ask("""new Promise(done => setTimeout(() => {
          const all = selector => [...document.querySelectorAll(selector)]
          done({
            places: all('#paper .words').map(it => it.transform.baseVal[0].matrix).map(at => [at.e / 10, at.f / 10]),
            messages: all('.toast').map(it => it.innerText),
            strokes: all('.wet-ink').length,
            focus: document.activeElement.id,
            saved: localStorage.getItem('panel'),
          })
        }, 400))""")
