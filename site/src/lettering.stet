// Fits words to a balloon. The letters give way a little, then the balloon grows, and only when
// neither that nor breaking a word will do, do the letters go below the readable size.
import ./direction { in_script_order, is_in_reading_order }
import ./geometry { Point, Rect }
import ./layout { Layout }
import ./outline { outline_of }
import ./pieces { Piece, broken_up, pieces_of, spelling_of }
import ./room { sides_of }
import ./rows { LetterSize, Setting, arrange, is_in_room, is_well_broken }
import ./shape { Radii, Shape, largest }
import ./stretches { has_breaks, stretches_of }
import ./temper { Temper }
import ./words { Word, spelled_out, words_in }

// The height of the smallest capital that's easy to read, in pixels of a 1200-pixel panel.
pub const readable_size = 15

const growth_steps = 60
type Growth = Int where 0 <= it <= growth_steps

// An outline with words in it, just where they're inked. Both are placed relative to the balloon's
// middle.
pub type Lettering {
  pub readonly radii: Radii,
  pub readonly outline: List<Point>,
  pub readonly size: LetterSize,
  pub readonly words: List<Word>,
  pub readonly boxes: List<Rect>,
}
  claim is_in_room(@boxes, @words, @size, sides_of(@outline))
  claim is_well_broken(@boxes, @words)
  claim is_in_reading_order(@boxes, @words)
  claim @size >= readable_size or @radii == largest

// Every word before a typed break is wholly above every word after it.
pub proof fn no_row_spans_a_break(lettering: Lettering, before: Int, at: Int, after: Int) {
  claim if 0 <= before < at <= after < lettering.words.size
      and lettering.words[at].start == :stretch {
    lettering.boxes[before].bottom <= lettering.boxes[after].top
  }
}

// The lettering has this text's words and breaks, in an outline that comes from this loop and
// temper.
pub spec fn Lettering.is_for(self, text: Str, shape: Shape, drawn: Radii, temper: Temper) -> Bool {
  spelled_out(@words) == spelled_out(words_in(text))
    and @outline == outline_of(shape, @radii, temper)
    // A balloon is never smaller than it was drawn.
    and @radii.across >= drawn.across
    and @radii.down >= drawn.down
    and (@size >= readable_size or is_past_help(text, shape, temper))
}

// The largest balloon won't hold it at the readable size, whether its words are whole or broken
// between any letters.
spec fn is_past_help(text: Str, shape: Shape, temper: Temper) -> Bool {
  whole = pieces_of(words_in(text))
  room = sides_for(shape, largest, temper)
  arrange(whole, readable_size, room) is none
    and arrange(broken_up(whole, 0), readable_size, room) is none
}

// It's none if the words won't go in the largest balloon at any size.
pub fn fit(text: Str, shape: Shape, drawn: Radii, temper: Temper) -> Lettering? {
  claim if result is some(fitted) { fitted.is_for(text, shape, drawn, temper) }

  // Words that fit the loop as it was drawn don't change its size. If they have breaks, that goes
  // for any readable letters.
  claim if result is some(fitted) and fitted.radii != drawn {
    cut = pieces_for(text, shape, temper)
    sides = sides_for(shape, drawn, temper)
    smallest = if has_breaks(cut) { readable_size } else { temper.least_size }
    every size in smallest..=temper.best_size { arrange(cut, size, sides) is none }
  }

  // Nothing is refused that the largest balloon would hold at the readable size.
  claim if result is none { is_past_help(text, shape, temper) }

  pieces = pieces_for(text, shape, temper)
  if as_drawn(pieces, shape, drawn, temper) is some(fitted) { return fitted }

  fitted = try enlarged(pieces, shape, drawn, temper)
  match Layout.of(pieces).grows {
    :outward => fitted
    :downward => heightened(pieces, shape, drawn, temper, fitted.radii) else fitted
  }
}

spec fn Lettering.is_of(self, pieces: [Piece], shape: Shape, drawn: Radii, temper: Temper) -> Bool {
  spelled_out(@words) == spelling_of(pieces)
    and @outline == outline_of(shape, @radii, temper)
    and @radii.across >= drawn.across
    and @radii.down >= drawn.down
}

fn enlarged(pieces: [Piece], shape: Shape, drawn: Radii, temper: Temper) -> Lettering? {
  claim if result is some(fitted) { fitted.is_of(pieces, shape, drawn, temper) }
  claim if arrange(pieces, readable_size, sides_for(shape, largest, temper)) is not none {
    result is some(fitted) and fitted.size >= readable_size
  }

  least = least_size_for(pieces, temper)
  if widened(pieces, shape, drawn, temper) is some(fitted) { return fitted }

  for step in 1..=growth_steps {
    if attempt(pieces, least, shape, grown(drawn, step), temper) is some(fitted) { return fitted }
  }

  for size in reverse 1..=least {
    if attempt(pieces, size, shape, largest, temper) is some(fitted) { return fitted }
  }

  none
}

// How far the letters give way before the balloon grows.
fn least_size_for(pieces: [Piece], temper: Temper) -> LetterSize {
  match Layout.of(pieces).floor {
    :temper => temper.least_size
    :readable => readable_size
  }
}

// The largest letters that fit the loop, unless smaller ones do better by its stretches.
fn as_drawn(pieces: [Piece], shape: Shape, drawn: Radii, temper: Temper) -> Lettering? {
  claim if result is some(fitted) {
    fitted.is_of(pieces, shape, drawn, temper)
      and fitted.radii == drawn
      and fitted.size >= readable_size
  }

  claim if result is none {
    every size in least_size_for(pieces, temper)..=temper.best_size {
      arrange(pieces, size, sides_for(shape, drawn, temper)) is none
    }
  }

  ideal = Rank { row_count: stretches_of(pieces).size, is_off_middle: false }
  var best: Lettering? = none
  for size in reverse least_size_for(pieces, temper)..=temper.best_size {
    fitted = attempt(pieces, size, shape, drawn, temper) else continue
    if Layout.of(pieces).letters == :largest { return fitted }
    if best is some(larger) and larger.rank() <= fitted.rank() { continue }
    if fitted.rank() <= ideal { return fitted }
    best = fitted
  }

  best
}

// A lesser rank is better: fewer rows, and then rows that don't sit above or below the middle.
data Rank { row_count: Int, is_off_middle: Bool }
Rank is Ordered

fn Lettering.rank(self) -> Rank {
  // Halving a stack's height may leave it a dot off.
  is_off_middle = @boxes is [first, .., last] and (first.top + last.bottom).abs() > 1
  Rank { row_count: @row_count(), is_off_middle }
}

fn Lettering.row_count(self) -> Int { Set.of(@boxes.map(box => box.top)).size }

// A word may break between its letters only if the largest balloon is too narrow for it at the
// readable size, on the row where it falls. The widest give way first.
fn pieces_for(text: Str, shape: Shape, temper: Temper) -> List<Piece> {
  claim spelling_of(result) == spelled_out(words_in(text))

  spec sides = sides_for(shape, largest, temper)
  claim arrange(result, readable_size, sides) is not none or is_past_help(text, shape, temper)

  // No word is broken if they all fit whole.
  claim if arrange(pieces_of(words_in(text)), readable_size, sides) is not none {
    identical(result, pieces_of(words_in(text)))
  }

  room = sides_for(shape, largest, temper)
  whole = pieces_of(words_in(text))
  if holds(whole, readable_size, room) { return whole }

  letters = broken_up(whole, 0)
  if not holds(letters, readable_size, room) {
    // They'll have to shrink anyway, so only a word that fits on no row is broken.
    too_wide = whole.filter(piece => not holds([piece], readable_size, room))
    return broken_up(whole, too_wide.map(piece => piece.measure.width()).min() else return whole)
  }

  for width in Set.of(whole.map(piece => piece.measure.width()).sorted().reversed()) {
    broken = broken_up(whole, width)
    if holds(broken, readable_size, room) { return broken }
  }

  letters
}

fn sides_for(shape: Shape, radii: Radii, temper: Temper) -> List<Rect> {
  sides_of(outline_of(shape, radii, temper))
}

fn holds(pieces: [Piece], size: LetterSize, sides: [Rect]) -> Bool {
  arrange(pieces, size, sides) is not none
}

// Grows the balloon sideways if one wide word is all that doesn't fit, and makes it taller only if
// that's not enough.
fn widened(pieces: [Piece], shape: Shape, drawn: Radii, temper: Temper) -> Lettering? {
  at = try List.filled_by(pieces.size, i => i).max_by(i => pieces[i].measure.width())
  word = [pieces[at]]
  var size = least_size_for(pieces, temper)
  start = try room_for_all_but(word, pieces[..at] + pieces[at + 1..], size, shape, drawn, temper)

  // If the word is too wide even for the widest balloon, its letters give way as in the largest.
  widest = sides_for(shape, Radii { ..start, across: largest.across }, temper)
  while size > readable_size and not holds(word, size, widest) { size -= 1 }

  steps = List.filled_by(growth_steps + 1, step => grown(start, step))
  down = try steps.first_where(
    step => holds(pieces, size, sides_for(shape, Radii { ..step, across: largest.across }, temper))
  )?.down

  for step in steps {
    if attempt(pieces, size, shape, Radii { ..step, down }, temper) is some(fitted) {
      return fitted
    }
  }

  none
}

// A column of short stretches needs only height. It's none if a stretch wouldn't be whole, or if
// that would take as much room as a balloon of the size `to_beat`.
fn heightened(
  pieces: [Piece],
  shape: Shape,
  drawn: Radii,
  temper: Temper,
  to_beat: Radii,
) -> Lettering? {
  stretch_count = stretches_of(pieces).size
  for step in 1..=growth_steps {
    radii = Radii { ..drawn, down: grown(drawn, step).down }
    if radii.across * radii.down >= to_beat.across * to_beat.down { break }
    fitted = attempt(pieces, readable_size, shape, radii, temper) else continue
    if fitted.row_count() == stretch_count { return fitted }
  }

  none
}

// The size that a balloon would grow to for `others`. It's none if that would hold `word` too.
fn room_for_all_but(
  word: [Piece],
  others: [Piece],
  size: LetterSize,
  shape: Shape,
  drawn: Radii,
  temper: Temper,
) -> Radii? {
  claim if result is some(radii) { radii.across >= drawn.across and radii.down >= drawn.down }

  for step in 0..=growth_steps {
    sides = sides_for(shape, grown(drawn, step), temper)
    if holds(word, size, sides) { break }
    if holds(others, size, sides) { return grown(drawn, step) }
  }

  none
}

// The steps start small, so that a balloon creeps outward as its words are typed.
fn grown(drawn: Radii, step: Growth) -> Radii {
  claim result.across >= drawn.across and result.down >= drawn.down

  share = step * (step + growth_steps)
  whole = 2 * growth_steps * growth_steps
  Radii {
    across: drawn.across + (largest.across - drawn.across) * share / whole,
    down: drawn.down + (largest.down - drawn.down) * share / whole,
  }
}

fn attempt(
  pieces: [Piece],
  size: LetterSize,
  shape: Shape,
  radii: Radii,
  temper: Temper,
) -> Lettering? {
  proved require size >= readable_size or radii == largest

  outline = outline_of(shape, radii, temper)
  sides = sides_of(outline)
  Setting { words, boxes } = try arrange(pieces, size, sides)
  Lettering { radii, outline, size, words, boxes: in_script_order(boxes, words, size, sides) }
}
