// Cuts words into the pieces that a line may break between, and joins those that share a line.
import unicode
import ./words { Measure, Word, is_measured, measured, spelled, spelled_out }

// If `is_rest`, it goes on from the piece before it, with no space between them.
pub data Piece { text: Text, is_rest: Bool, measure: Measure }

pub spec fn spelling_of(pieces: [Piece]) -> [u8] {
  pieces.flat_map(piece => spelled(piece.text, piece.is_rest))
}

pub fn pieces_of(words: [Word]) -> List<Piece> {
  claim spelling_of(result) == spelled_out(words)

  var pieces = List<Piece>()
  for at, word in words {
    invariant spelling_of(pieces) == spelled_out(words[..at])

    pieces.append(cut(word.text, word.is_rest, ends_of_dashes(word.text)))
  }

  pieces
}

// The place after each hyphen, dash or ellipsis that stands between letters.
fn ends_of_dashes(word: Str) -> List<Int> {
  var places = List<Int>(), at = 0
  var after_letter: Int? = none
  for grapheme in unicode.graphemes(word) {
    if grapheme.chars.any(unicode.is_letter) {
      if after_letter is some(from) and from < at and is_joint(word[from..at]) { places.push(at) }
      after_letter = at + grapheme.size
    }

    at += grapheme.size
  }

  places
}

// U+2011 is the hyphen that's typed to keep a line from breaking.
fn is_joint(marks: Str) -> Bool {
  marks.chars.all(c => c == '…' or (unicode.category(c) == :dash_punctuation and c != '\u{2011}'))
    or (marks.size >= 3 and marks.chars.all(c => c == '.'))
}

// Each piece that's at least this wide is cut into its letters, which keep their accents.
pub fn broken_up(pieces: [Piece], least_width: Int) -> List<Piece> {
  claim spelling_of(result) == spelling_of(pieces)

  var broken = List<Piece>()
  for at, piece in pieces {
    invariant spelling_of(broken) == spelling_of(pieces[..at])

    if piece.measure.width() < least_width {
      broken.push(piece)
    } else {
      broken.append(cut(piece.text, piece.is_rest, places_between_letters(piece.text)))
    }
  }

  broken
}

fn places_between_letters(word: Str) -> List<Int> {
  var places = List<Int>(), at = 0
  for grapheme in unicode.graphemes(word) {
    if at > 0 { places.push(at) }
    at += grapheme.size
  }

  places
}

fn cut(text: Str, is_rest: Bool, places: [Int]) -> List<Piece> {
  claim spelling_of(result) == spelled(text, is_rest)

  var pieces = List<Piece>(), from = 0
  for to in places + [text.size] {
    invariant spelling_of(pieces) == if from == 0 { [] } else { spelled(text[..from], is_rest) }

    part = text[from..to]
    pieces.push(Piece { text: part, is_rest: is_rest or from > 0, measure: Measure.of(part) })
    from = to
  }

  pieces
}

// The words of one line. The pieces of a word are inked as one, so no gap comes between them.
pub fn joined(pieces: [Piece]) -> List<Word> {
  claim spelled_out(result) == spelling_of(pieces)
  claim every i, word in result { is_measured(word) and (i == 0 or not word.is_rest) }

  var runs = List<Word>()
  for piece in pieces {
    if piece.is_rest and not runs.is_empty() {
      runs[runs.size - 1].text.add(piece.text)
    } else {
      runs.push(Word { text: piece.text, width: 0, is_rest: piece.is_rest })
    }
  }

  runs.map(run => measured(run.text, is_rest: run.is_rest))
}
