// Splits what was typed into words, and measures them. Lengths here are in tenths of a capital's
// height, so multiplying one by a letter size in pixels gives dots.
import unicode
import ./alphabet
import ./geometry { far }

pub const word_gap = 4
pub const row_height = 17

// How far below the top of a row its capitals start, which leaves room for accents.
pub const headroom = 4

// Each word's width includes this much on both sides, for the pen's thickness and its slant.
const side_bearing = 2
const letter_gap = 3

pub type Width = Int where 0 <= it <= far

// How some letters follow those before them: as a new word, as a new word that also starts a
// stretch because a break was typed before it, or as the rest of the same word.
pub type Start = word | stretch | rest

// It's a `rest` only if a word was broken at the end of the row above.
pub data Word { text: Text, width: Width, start: Start = :word }

// A glyph or an accent, and how far it is from the left of its word.
pub data Letter { x: F64, strokes: Text }

pub fn words_in(text: Str) -> List<Word> {
  // Each character but the separators is there once, in order, and words and stretches start where
  // they should.
  claim spelled_out(result) == marked(text.chars.list(), text.chars.list().size)
  claim every word in result { not word.text.is_empty() and is_measured(word) }

  chars = text.chars.list()
  var words = List<Word>(), run = "", start = Start.word
  for at, c in chars {
    invariant run.is_empty() == (at == 0 or is_separator(chars[at - 1]))
    invariant start != :rest and (start == :word or not words.is_empty())
    invariant if run.is_empty() {
      (start == :stretch) == (not words.is_empty() and is_past_break(chars, at))
    }

    invariant words.is_empty() == spelled_out(words).is_empty()
    invariant spelled_out(words) + (if run.is_empty() { [] } else { spelled(run, start) })
      == marked(chars, at)

    if not run.is_empty() and (is_separator(c) or may_break_before(c)) {
      words.push(measured(replace(edit run, ""), start))
      start = :word
    }

    if is_break(c) and not words.is_empty() { start = :stretch }
    if not is_separator(c) { run.push_char(c) }
  }

  if not run.is_empty() { words.push(measured(run, start)) }
  words
}

// No text has these bytes, so two lists that are spelled out alike have the same words and the same
// typed breaks, wherever else they're broken.
const word_mark: u8 = 0xff
const stretch_mark: u8 = 0xfe

pub spec fn spelled(text: Str, start: Start) -> [u8] {
  match start {
    :word => [word_mark] + text.bytes
    :stretch => [stretch_mark] + text.bytes
    :rest => text.bytes
  }
}

pub spec fn spelled_out(words: [Word]) -> [u8] {
  words.flat_map(word => spelled(word.text, word.start))
}

pub spec fn is_measured(word: Word) -> Bool { word.width == width_of(word.text) }

// The first `count` characters without their separators, and with a mark where each word starts.
// That's a stretch's mark if a break stands between it and an earlier word.
spec fn marked(chars: [Char], count: Int) -> [u8] {
  require 0 <= count <= chars.size

  if count == 0 { return [] }
  (before, c) = (marked(chars, count - 1), chars[count - 1])
  if is_separator(c) { return before }
  starts_word = count == 1 or is_separator(chars[count - 2]) or may_break_before(c)
  mark = if not before.is_empty() and is_past_break(chars, count - 1) {
    stretch_mark
  } else {
    word_mark
  }

  before + (if starts_word { [mark] } else { [] }) + utf8_of(Int(c))
}

// The first `count` characters end in separators, and a break is among those.
spec fn is_past_break(chars: [Char], count: Int) -> Bool {
  require 0 <= count <= chars.size

  count > 0
    and is_separator(chars[count - 1])
    and (is_break(chars[count - 1]) or is_past_break(chars, count - 1))
}

// Shift+Enter types the first of these, and the others may be pasted.
fn is_break(c: Char) -> Bool {
  c is '\n' | '\r' | '\u{b}' | '\u{c}' | '\u{85}' | '\u{2028}' | '\u{2029}'
}

// Control characters, and the two that XML forbids, would spoil a saved file.
fn is_separator(c: Char) -> Bool {
  is_break(c)
    or c is '\u{fffe}' | '\u{ffff}'
    or unicode.category(c) is :space_separator | :line_separator | :paragraph_separator | :control
}

// Chinese and Japanese have no spaces, and a row may break before any of their characters.
fn may_break_before(c: Char) -> Bool { unicode.script(c) is :han | :hiragana | :katakana }

pub fn measured(take text: Text, start: Start) -> Word {
  Word { width: width_of(text), text, start }
}

fn width_of(word: Str) -> Width { min(Measure.of(word).width(), far) }

// What some letters add to a word's width: in the page's hand, if it has them all, and in the
// device's type. Breaking into rows adds these up, where it would take too long to measure afresh.
pub data Measure { by_hand: Int? = 0, in_type: Int = 0 }

// The part of a hand-lettered word's width that isn't any letter's.
const hand_margins = 2 * side_bearing - letter_gap

pub fn Measure.of(text: Str) -> Measure {
  Measure {
    by_hand: hand_lettered(text).map(((_, width)) => width - hand_margins),
    in_type: unicode.display_width(text) * 6 + unicode.grapheme_count(text) * 3,
  }
}

pub fn Measure.plus(self, other: Measure) -> Measure {
  by_hand: Int? = if (@by_hand, other.by_hand) is (some(a), some(b)) { a + b } else { none }
  Measure { by_hand, in_type: @in_type + other.in_type }
}

pub fn Measure.width(self) -> Int {
  if @by_hand is some(letters) { letters + hand_margins } else { @in_type + side_bearing }
}

// The strokes for a word, and its width. It's none if the alphabet lacks one of its characters, or
// a letter has two accents. Such a word is set in the device's own type instead.
pub fn hand_lettered(word: Str) -> (List<Letter>, Width)? {
  var letters = List<Letter>(), x = side_bearing

  // The middle of the last letter, until it has an accent.
  var middle: F64? = none
  for c in unicode.nfd(unicode.upper(word)).chars {
    if alphabet.accent_for(c) is some(strokes) {
      letters.push(Letter { x: try middle.take(), strokes })
      continue
    }

    glyph = try alphabet.glyph_for(c)
    letters.push(Letter { x: F64(x), strokes: glyph.strokes })
    middle = F64(x) + F64(glyph.width) / 2.0
    x += glyph.width + letter_gap
  }

  (letters, try Width.of(x - letter_gap + side_bearing))
}
