#!/usr/bin/env python3
"""Looks at the pixels of a strip's PNG, which a page test can't decode."""
import sys

sys.dont_write_bytecode = True
from lib.chromium import open_tab, served_site
from lib.desk import saved_line, visit_with_strip

compare_pictures = """(async () => {
  const find = (selector, text) => [...document.querySelectorAll(selector)].find(it => it.innerText == text)
  const drawn = () => new Promise(done => requestAnimationFrame(() => setTimeout(done)))
  const saved = async extent => {
    const choice = document.querySelector('.toolbar select')
    choice.value = extent
    for (const kind of ['input', 'change']) choice.dispatchEvent(new Event(kind, {bubbles: true}))
    await drawn()
    const png = await new Promise(done => {
      URL.createObjectURL = (file => (file.type != 'image/svg+xml' && done(file), address(file)))
      find('button', 'Save PNG').click()
    })
    const image = await createImageBitmap(png)
    const canvas = new OffscreenCanvas(image.width, image.height).getContext('2d')
    canvas.drawImage(image, 0, 0)
    return canvas
  }
  const address = URL.createObjectURL
  const strip = await saved('strip')
  const pixels = (canvas, ...area) => canvas.getImageData(...area.map(it => 2 * it)).data
  const differing = []
  for (const [at, picture] of document.querySelectorAll('[role=tab]').entries()) {
    picture.click()
    const alone = pixels(await saved('panel'), 0, 0, 1200, 800)
    const inStrip = pixels(strip, at % 3 * 1240, Math.floor(at / 3) * 840, 1200, 800)

    // The smoothing of an edge varies a little with where it is on the canvas.
    differing.push(alone.reduce((count, it, i) => count + (Math.abs(it - inStrip[i]) > 64), 0))
  }
  const blanks = [[1200, 0, 40, 1640], [2440, 0, 40, 1640], [0, 800, 3680, 40], [2480, 840, 1200, 800]]
  return {
    size: [strip.canvas.width, strip.canvas.height],
    differing,
    are_white: blanks.map(area => pixels(strip, ...area).every(it => it == 255)),
    masks: document.querySelectorAll('.picture mask').length,
  }
})()"""


def hemmed_in(number):
    """The same lines have masked tails in every panel, but each panel's masks have other holes."""
    wall = [saved_line("", None, x, 4300 - 150 * number, across=2820, down=300) for x in [3000, 9000]]
    return wall + [saved_line(f"No {number}", "bramble", 2000 + 900 * number, 2200),
                   saved_line("нет", "quince", 9000 - 900 * number, 800)]


with served_site() as address, open_tab() as tab:
    tab.send("Page.setDownloadBehavior", behavior="deny")
    tab.visit(address)
    visit_with_strip(tab, address, [hemmed_in(number) for number in range(5)])
    outcome = tab.ask(compare_pictures)
    expected = {"size": [7360, 3280], "differing": [0] * 5, "are_white": [True] * 4, "masks": 10}
    assert outcome == expected, outcome
