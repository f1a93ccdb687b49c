// Finds the room that an outline leaves for a row of words. The origin is the balloon's middle.
import ./geometry { Dots, Point, Rect, far }

// The air that's left between words and ink.
const side_margin = 130
const end_margin = 60

// The rectangle round each side of a closed outline. What misses these can't touch the outline.
pub fn sides_of(outline: [Point]) -> List<Rect> {
  claim result.size == outline.size
  claim every i in 0..outline.size {
    result[i] == Rect.between(outline[i], outline[(i + 1) % outline.size])
  }

  List.filled_by(outline.size, i => Rect.between(outline[i], outline[(i + 1) % outline.size]))
}

// One can go up or down from the balloon's middle, and then across to any part of the box, without
// meeting the outline. So the whole box is on the same side of the outline as the middle is.
pub spec fn is_inside(box: Rect, sides: [Rect]) -> Bool {
  upright = Rect { left: 0, top: min(box.top, 0), right: 0, bottom: max(box.bottom, 0) }
  crossbar = Rect { ..box, left: min(box.left, 0), right: max(box.right, 0) }
  every side in sides { not side.meets(upright) and not side.meets(crossbar) }
}

// The widest slot that fits between two heights, or none if the outline leaves none there.
pub fn slot_between(top: Dots, bottom: Dots, sides: [Rect]) -> Rect? {
  require top <= bottom
  claim if result is some(slot) {
    slot.top == top and slot.bottom == bottom and slot.left <= slot.right and is_inside(slot, sides)
  }

  var left = -far, right = far
  for side in sides {
    is_level = side.bottom >= top - end_margin and side.top <= bottom + end_margin
    if side.right < 0 {
      if is_level { left = max(left, side.right + side_margin) }
    } else if side.left > 0 {
      if is_level { right = min(right, side.left - side_margin) }
    } else if is_level or (side.bottom >= min(top, 0) and side.top <= max(bottom, 0)) {
      return none
    }
  }

  if left <= 0 <= right { Rect { left, top, right, bottom } } else { none }
}
