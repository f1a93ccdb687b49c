// How a line with breaks is laid out differently from a line with none.
import ./pieces { Piece }
import ./stretches { has_breaks }

// How many rows the words take: the number that leaves the most even air, or as few as they can.
pub type Rows = roomiest | fewest

// Each row leans toward the middle of its own slot, or else they all share one center.
pub type Center = loose | shared

// Of the letters that fit the loop, it takes the largest, or those whose rows rank best.
pub type Letters = largest | ranked

// Before the balloon grows, its letters give way to their temper's least size, or the readable one.
pub type Floor = temper | readable

// The balloon grows outward, or just downward if that keeps the stretches whole in less room.
pub type Grows = outward | downward

// Someone who types breaks has chosen her rows, so her line is laid out to keep each stretch whole.
pub table Layout | rows: Rows | center: Center | letters: Letters | floor: Floor | grows: Grows {
  no_breaks      | :roomiest  | :loose         | :largest         | :temper      | :outward
  with_breaks    | :fewest    | :shared        | :ranked          | :readable    | :downward
}

pub fn Layout.of(pieces: [Piece]) -> Layout {
  if has_breaks(pieces) { :with_breaks } else { :no_breaks }
}
