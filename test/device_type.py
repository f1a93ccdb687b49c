#!/usr/bin/env python3
"""Measures the ink of the device's type, which a page test can't see, in pixels of the panel."""
import sys

sys.dont_write_bytecode = True
from lib.chromium import open_tab, served_site
from lib.desk import saved_line, visit_with_strip

# Paints each word of the device's type by itself, as a saved picture would, at 20 times its size.
measure_words = """Promise.all([...document.querySelectorAll('#paper .word:has(text)')].map(async word => {
  const size = word.transform.baseVal[1].matrix.a, scale = 2 * size
  const width = word.firstElementChild.getAttribute('width') * scale, height = 30 * scale
  const inkHeight = async (left, style = '') => {
    const image = new Image()
    image.src = URL.createObjectURL(new Blob([
      `<svg xmlns="http://www.w3.org/2000/svg" width="${width}" height="${height}"><style>${style}</style>
         <g transform="scale(${scale}) translate(0 6)">${word.innerHTML}</g></svg>`,
    ], {type: 'image/svg+xml'}))
    await image.decode()
    const canvas = new OffscreenCanvas(width, height).getContext('2d')
    canvas.drawImage(image, 0, 0)
    const isInked = y => canvas.getImageData(left, y, width - left, 1).data.some((it, i) => i % 4 == 3 && it > 127)
    return [...Array(height).keys()].filter(isInked).length / 20
  }
  return {
    text: word.getAttribute('aria-label'),
    size,
    last_letter: await inkHeight(width - 7 * scale),
    cut_off: await inkHeight(0, 'svg { overflow: visible }') - await inkHeight(0),
  }
}))"""


def typeset_words(tab, address, text, temper):
    visit_with_strip(tab, address, [[saved_line(text, "quince", 4000, 2000, across=700, down=450, temper=temper)]])
    return tab.ask(measure_words)


def only_one_word_is_typeset_and_its_capitals_are_readable(tab, address):
    words = typeset_words(tab, address, "Half ½HEH and a €5 £5 «bill», sir, no more", "whisper")
    assert words[0]["last_letter"] >= 15, words
    assert [word["text"] for word in words] == ["½HEH"], words


def capitals_are_as_tall_as_the_lettering_and_nothing_is_cut_off(tab, address):
    for temper in ["whisper", "speech", "thought", "shout"]:
        for filler in ["", "tut " * 9]:
            capitals = typeset_words(tab, address, filler + "@h нн ηη", temper)
            assert len(capitals) == 3 and all(it["last_letter"] >= it["size"] for it in capitals), capitals

        tall_and_deep = typeset_words(tab, address, "cấm cầm cẫm cậm ёйд ųą ύψος ףק جمع", temper)
        assert len(tall_and_deep) == 9 and not any(it["cut_off"] for it in tall_and_deep), tall_and_deep


with served_site() as address, open_tab() as tab:
    tab.visit(address)
    capitals_are_as_tall_as_the_lettering_and_nothing_is_cut_off(tab, address)
    only_one_word_is_typeset_and_its_capitals_are_readable(tab, address)
