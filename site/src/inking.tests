// The proofs stop at a panel's values, so these check that the page draws just those.
import random
import test_tabs { BoundingBox, BrowserTab, css, open_tab }
import ./alphabet { glyph_for }
import ./balloon { Balloon, Line }
import ./cast { Speaker, panel_width }
import ./chains { Chain, chains_of }
import ./crowding { with_line_put }
import ./geometry { Rect }
import ./lettering { readable_size }
import ./page_helpers { balloon_count, inked_words, place_of, tab_with_panels }
import ./panel { Panel }
import ./panel_helpers { Crowd, Member, line_at, panel_of_crowd }
import ./saved_panel { SavedPanel }
import ./shape { Radii }

with test_tabs

fn numbers_in(attribute: Text?) -> List<Int> {
  parts = unicode.split_where(attribute else "", c => not (c.is_digit() or c == '-'))
  parts.filter_map(part => part.to_int())
}

fn coordinates(points: [Point]) -> List<Int> { points.flat_map(point => [point.x, point.y]) }

fn expect_drawn(panel: Panel) {
  tab = tab_with_panels([SavedPanel.of(panel)])
  expect balloon_count(tab) == panel.balloons.size
  for balloon in panel.balloons {
    (id, lettering) = (balloon.line.id, balloon.lettering)
    expect numbers_in(place_of(tab, id)) == coordinates([balloon.center])
    expect inked_words(tab, id) == lettering.words.map(word => word.text)
    for i, box in lettering.boxes {
      word = css("#paper .words[data-line='{id}'] > .word:nth-of-type({i + 1})")
      expect numbers_in(tab.attribute(word, "transform")) == [box.left, box.top, lettering.size]
    }
  }

  chains = chains_of(panel)
  expect tab.count(css("#paper .tail")) == chains.count(chain => chain.tail is not none)
  for chain in chains {
    group = "#paper .chain[data-line='{chain.id}']"
    for balloon in chain.balloons {
      body = css("{group} .body[transform='translate({balloon.center.x} {balloon.center.y})']")
      expect numbers_in(tab.attribute(body, "d")) == coordinates(balloon.lettering.outline)
    }

    tail = chain.tail else continue
    expect numbers_in(tab.attribute(css("{group} .tail"), "d"))
      == tail.ink.polygons().flat_map(polygon => coordinates(polygon))
    expect numbers_in(tab.attribute(css("{group} .tail"), "transform")) == [0, 0]

    // A fill has to come after all of its chain's ink, or ink would show where two have merged.
    expect tab.count(css("{group} > g")) == chain.balloons.size + 1
    expect tab.count(css("{group} > path ~ g")) == 0
  }
}

test "outlines, words and tails are drawn just where the panel has them" (crowd: Crowd) {
  set_time_limit(2m)
  expect_drawn(panel_of_crowd(crowd, area: Rect {
    left: 2000,
    top: 1000,
    right: 5000,
    bottom: 2500,
  }))
}

test "a merged pair, and a balloon that stood aside from them, are drawn where the panel has them" {
  panel = panel_of_crowd([
    Member { across: 50, down: 15, speaker: :quince, temper: :speech, saying: :english },
    Member { across: 38, down: 22, speaker: :quince, temper: :whisper, saying: :mixed },
    Member { across: 50, down: 15, speaker: :bramble, temper: :shout, saying: :japanese },
  ])
  expect chains_of(panel).size == 2 and panel.balloons[2].center != panel.balloons[2].line.spot
  expect_drawn(panel)
}

// Where the browser has put each match, in the panel's dots.
fn in_dots(tab: BrowserTab, selector: Str) -> List<BoundingBox> {
  paper_box = tab.bounding_box(css("#paper"))
  scale = F64(panel_width) / paper_box.width
  tab.bounding_boxes(css(selector)).map(box => BoundingBox {
    x: (box.x - paper_box.x) * scale,
    y: (box.y - paper_box.y) * scale,
    width: box.width * scale,
    height: box.height * scale,
  })
}

const every_glyph =
  `A B C D E F G H I J K L M N O P Q R S T U V W X Y Z 0 1 2 3 4 5 6 7 8 9 . , … : ; ! ?`
    + ` ¡ ¿ ' ‘ ’ " “ ” - – — ( ) / * + = # $ £ € « » % & à é ê ñ ü č ç í î ĩ ï Wednesday`

test "each letter's strokes are within its word's box" {
  line = Line {
    ..line_at(1, 6000, 2200, none),
    text: every_glyph,
    temper: each(Temper.speech, :thought, :shout),
    drawn: Radii { across: 4500, down: 1700 },
  }

  panel = with_line_put(line, Panel())
  (center, lettering) = (panel.balloons[0].center, panel.balloons[0].lettering)
  inked = in_dots(tab_with_panels([SavedPanel.of(panel)]), "#paper .word path")
  var seen = 0
  for i, box in lettering.boxes {
    word = lettering.words[i].text
    (letters, _) = hand_lettered(word) else panic("{word} has no strokes")

    // An I is narrower than its accent, which a slant carries a little way into the gap after it.
    right = box.right + if ["î", "ĩ", "ï"].has(word) { lettering.size } else { 0 }
    for letter in inked[seen..seen + letters.size] {
      (left, top) = (letter.x - F64(center.x), letter.y - F64(center.y))
      expect F64(box.left) <= left and left + letter.width <= F64(right)
      expect F64(box.top) <= top and top + letter.height <= F64(box.bottom)
    }

    seen += letters.size
  }

  expect seen == inked.size
}

// The claims take the readable size from the code, so this measures it.
test "in a balloon that has had to grow, a capital is 15 pixels of the panel's 1200" {
  line = Line { ..line_at(1, 6000, 2200, none), text: "I ".repeat(80), temper: :whisper }
  panel = with_line_put(line, Panel())
  expect panel.balloons[0].lettering.radii != line.drawn and readable_size == 15
  capitals = in_dots(tab_with_panels([SavedPanel.of(panel)]), "#paper .word")
  expect capitals.size == 80 and capitals.all(capital => capital.height.is_near(150.0, 1.0))
}

// A tail is behind a balloon if it's painted first, or if its ink and its fill are both masked
// there.
fn is_behind(tab: BrowserTab, chain: Chain, other: Chain, balloon: Balloon) -> Bool {
  group = "#paper .chain[data-line='{chain.id}']"
  if tab.count(css("{group} ~ .chain[data-line='{other.id}']")) == 1 { return true }

  mask = tab.attribute(css("{group} .tail"), "mask") else return false
  id = mask.strip_prefix("url(")?.strip_suffix(")") else return false
  hole = css("mask{id} [fill='black'][transform='{translation(balloon.center)}']")
  tab.count(css("{group} > g[mask='{mask}']")) == 1
    and tab.count(hole) == 1
    and numbers_in(tab.attribute(hole, "d")) == coordinates(balloon.lettering.outline)
}

// It gives the number of times that a tail crosses another chain's balloon.
fn expect_tails_behind(panel: Panel) -> ignorable Int {
  (tab, chains) = (tab_with_panels([SavedPanel.of(panel)]), chains_of(panel))
  var crossings = 0
  for chain in chains {
    tail = chain.tail else continue
    for other in chains.filter(it => it.id != chain.id) {
      for balloon in other.balloons {
        if not tail.ink.polygons().any(polygon => polygon.any(point => balloon.covers(point))) {
          continue
        }

        expect is_behind(tab, chain, other, balloon)
        crossings += 1
      }
    }
  }

  crossings
}

// Two balloons reach right across it, so that no tail from above them has a way round.
fn walled_panel() -> Panel {
  var panel = Panel()
  for (id, x) in [(1, 3000), (2, 9000)] {
    panel.put(Line { ..line_at(id, x, 4300, none), drawn: Radii { across: 2820, down: 300 } })
  }

  panel
}

test "a tail that's hemmed in goes behind a balloon whose own tail is hemmed in too" {
  var panel = walled_panel()
  panel.put(line_at(3, 4600, 2600, :bramble))
  panel.put(line_at(4, 5700, 800, :quince))
  expect expect_tails_behind(panel) == 3
}

test "no tail is painted over another chain's balloon" (seed: u16) {
  set_time_limit(2m)
  var rng = random.new(seed), panel = walled_panel()
  for id in 3..=6 {
    line = line_at(id, 3000 + rng.below(6000), rng.below(2500), Speaker.all[rng.below(2)])
    panel.put(Line { ..line, text: "", temper: Temper.all[rng.below(4)] })
  }

  expect_tails_behind(panel)
}

test "every word is inked once and in order, whatever it's written in" {
  tab = open_tab("/")
  tab.type("Words of line 1", "  No, no,  NO <b>& нет 😠 café ")
  expect inked_words(tab, 1) == ["No,", "no,", "NO", "<b>&", "нет", "😠", "café"]
  expect tab.texts(css("#paper .words text")) == ["<B>&", "НЕТ", "😠"]
  expect inked_words(tab, 4) == ["Least", "said,", "soonest", "mended."]
}

test "a word is inked with its own letters, each in its place" {
  tab = open_tab("/")
  tab.type("Words of line 1", "Lit")
  letter = "#paper .words[data-line='1'] path"
  expect List.filled_by(3, i => tab.attribute(css("{letter}:nth-child({i + 1})"), "d"))
    == ['L', 'I', 'T'].map(c => glyph_for(c)?.strokes)
  boxes = tab.bounding_boxes(css(letter))
  expect boxes.size == 3 and boxes[0].x + boxes[0].width < boxes[1].x < boxes[2].x
}

fn is_within(inner: BoundingBox, outer: BoundingBox) -> Bool {
  outer.x < inner.x
    and inner.x + inner.width < outer.x + outer.width
    and outer.y < inner.y
    and inner.y + inner.height < outer.y + outer.height
}

test "as the browser lays them out, words are inside a balloon that has grown, and in reading order" {
  tab = open_tab("/")
  body = css("#paper .chain[data-line='3'] .body")
  before = tab.bounding_box(body)
  tab.type(
    "Words of line 3",
    "A rolling stone gathers no moss, which is more than I can say for your doorstep",
  )
  expect tab.bounding_box(body).width > before.width + 10.0
  words = tab.bounding_boxes(css("#paper .words[data-line='3'] > .word"))
  expect words.size == 16 and words.all(word => is_within(word, tab.bounding_box(body)))
  for i in 1..words.size {
    (previous, word) = (words[i - 1], words[i])
    is_level = (word.y - previous.y).abs() < 3.0
    expect if is_level {
      word.x > previous.x + previous.width
    } else {
      word.y > previous.y + previous.height
    }
  }
}

test "only a whisper's outline is dashed" {
  tab = open_tab("/")
  dashed = List.filled_by(
    4,
    i => tab.count(css("#paper .chain[data-line='{i + 1}'] [stroke-dasharray^='130']")),
  )
  expect dashed == [0, 0, 2, 0]
}
