// Splits what was typed into words, and measures them. Lengths here are in tenths of a capital's
// height, so multiplying one by a letter size in pixels gives dots.
import unicode
import ./alphabet
import ./geometry { far }

pub const word_gap = 4
pub const line_height = 17

// How far below the top of a line its capitals start, which leaves room for accents.
pub const headroom = 4

// Each word's width includes this much on both sides, for the pen's thickness and its slant.
const side_bearing = 2
const letter_gap = 3

pub type Width = Int where 0 <= it <= far
pub data Word { text: Text, width: Width }

// A glyph or an accent, and how far it is from the left of its word.
pub data Letter { x: F64, strokes: Text }

pub fn words_in(text: Str) -> List<Word> {
  runs = unicode.split_where(text, is_separator).filter(run => not run.is_empty())
  runs.flat_map(run => pieces_of(run)).map(piece => Word { text: piece, width: width_of(piece) })
}

// Control characters, and the two that XML forbids, would spoil a saved file.
fn is_separator(c: Char) -> Bool {
  c is '\u{fffe}' | '\u{ffff}'
    or unicode.category(c) is :space_separator | :line_separator | :paragraph_separator | :control
}

// Chinese and Japanese have no spaces, and a line may break before any of their characters.
fn pieces_of(run: Str) -> List<Text> {
  var pieces = List<Text>(), piece = ""
  for c in run.chars {
    if not piece.is_empty() and unicode.script(c) is :han | :hiragana | :katakana {
      pieces.push(replace(edit piece, ""))
    }

    piece.push_char(c)
  }

  pieces.push(piece)
  pieces
}

fn width_of(word: Str) -> Width {
  if hand_lettered(word) is some((_, width)) { return width }
  min(unicode.display_width(word) * 6 + unicode.grapheme_count(word) * 3 + side_bearing, far)
}

// The strokes for a word, and its width. It's none if the alphabet lacks one of its characters, and
// such a word is set in the device's own type instead.
pub fn hand_lettered(word: Str) -> (List<Letter>, Width)? {
  var letters = List<Letter>(), x = side_bearing, middle = 0.0
  for c in unicode.nfd(unicode.upper(word)).chars {
    if not letters.is_empty() and alphabet.accent_for(c) is some(strokes) {
      letters.push(Letter { x: middle, strokes })
      continue
    }

    glyph = try alphabet.glyph_for(c)
    letters.push(Letter { x: F64(x), strokes: glyph.strokes })
    middle = F64(x) + F64(glyph.width) / 2.0
    x += glyph.width + letter_gap
  }

  (letters, try Width.of(x - letter_gap + side_bearing))
}
