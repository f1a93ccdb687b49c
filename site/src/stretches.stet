// A stretch is the part of a line between two breaks, or the whole of a line that has none.
import ./pieces { Piece }
import ./words { Word }

// A line is held as words, or as the pieces that they're cut into.
pub trait Part { starts_stretch(self) -> Bool }

pub Word is Part {
  fn starts_stretch(self) -> Bool { @start == :stretch }
}

pub Piece is Part {
  fn starts_stretch(self) -> Bool { @start == :stretch }
}

// The place just after the stretch that has the part `at`.
pub fn end_of_stretch<T: Part>(at: Int, parts: [T]) -> Int {
  require 0 <= at < parts.size
  claim at < result <= parts.size
  claim every k in at + 1..result { not parts[k].starts_stretch() }
  claim result == parts.size or parts[result].starts_stretch()

  var end = at + 1
  while end < parts.size and not parts[end].starts_stretch() { end += 1 }
  end
}

pub fn stretches_of(pieces: [Piece]) -> List<[Piece]> {
  var stretches = List<[Piece]>(), from = 0
  while from < pieces.size {
    to = end_of_stretch(from, pieces)
    stretches.push(pieces[from..to])
    from = to
  }

  stretches
}

pub fn has_breaks(pieces: [Piece]) -> Bool { pieces.any(piece => piece.starts_stretch()) }
