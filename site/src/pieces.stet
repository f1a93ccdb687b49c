// Cuts words into the pieces that a row may break between, and joins those that share a row.
import unicode
import ./words { Measure, Start, Word, is_measured, measured, spelled, spelled_out }

pub data Piece { text: Text, start: Start, measure: Measure }

fn Piece.new(text: Str, start: Start) -> Piece { Piece { text, start, measure: Measure.of(text) } }

pub spec fn spelling_of(pieces: [Piece]) -> [u8] {
  pieces.flat_map(piece => spelled(piece.text, piece.start))
}

pub fn pieces_of(words: [Word]) -> List<Piece> {
  claim spelling_of(result) == spelled_out(words)

  var pieces = List<Piece>()
  for word in words {
    pieces.append(cut(word.text, word.start, ends_of_dashes(word.text)))
  }

  pieces
}

// The place after each hyphen, dash or ellipsis that stands between letters.
fn ends_of_dashes(word: Str) -> List<Int> {
  var places = List<Int>(), at = 0
  var after_letter: Int? = none
  for grapheme in unicode.graphemes(word) {
    if grapheme.chars.any(unicode.is_letter) {
      if after_letter is some(from) and from < at and is_joint(word[from..at]) { places.push(at) }
      after_letter = at + grapheme.size
    }

    at += grapheme.size
  }

  places
}

// U+2011 is the hyphen that's typed to keep a row from breaking.
fn is_joint(marks: Str) -> Bool {
  marks.chars.all(c => c == '…' or (unicode.category(c) == :dash_punctuation and c != '\u{2011}'))
    or (marks.size >= 3 and marks.chars.all(c => c == '.'))
}

// Each piece that's at least this wide is cut into its letters, which keep their accents.
pub fn broken_up(pieces: [Piece], least_width: Int) -> List<Piece> {
  claim spelling_of(result) == spelling_of(pieces)

  var broken = List<Piece>()
  for piece in pieces {
    if piece.measure.width() < least_width {
      broken.push(piece)
    } else {
      broken.append(cut(piece.text, piece.start, places_between_letters(piece.text)))
    }
  }

  broken
}

fn places_between_letters(word: Str) -> List<Int> {
  var places = List<Int>(), at = 0
  for grapheme in unicode.graphemes(word) {
    if at > 0 { places.push(at) }
    at += grapheme.size
  }

  places
}

fn cut(text: Str, start: Start, places: [Int]) -> List<Piece> {
  claim spelling_of(result) == spelled(text, start)

  var pieces = List<Piece>(), from = 0, follows = start
  for to in places {
    invariant spelling_of(pieces) + spelled(text[from..], follows) == spelled(text, start)

    pieces.push(Piece(text[from..to], follows))
    (from, follows) = (to, :rest)
  }

  pieces.push(Piece(text[from..], follows))
  pieces
}

// The words of one row. The pieces of a word are inked as one, so no gap comes between them.
pub fn joined(pieces: [Piece]) -> List<Word> {
  claim spelled_out(result) == spelling_of(pieces)
  claim every i, word in result { is_measured(word) and (i == 0 or word.start != :rest) }

  first = pieces.first() else return []
  var words = List<Word>(), run = first.text, start = first.start
  for at in 1..pieces.size {
    invariant spelled_out(words) + spelled(run, start) == spelling_of(pieces[..at])
    invariant words.is_empty() or start != :rest

    if pieces[at].start != :rest {
      words.push(measured(replace(edit run, ""), start))
      start = pieces[at].start
    }

    run.add(pieces[at].text)
  }

  words.push(measured(run, start))
  words
}
