// Breaks words into lines that follow an outline: short where it's narrow, and long where it's
// wide.
import ./geometry { Rect }
import ./room { is_inside, slot_between }
import ./words { Word, line_height, word_gap }

// The height of a capital, in pixels.
pub type LetterSize = Int where 1 <= it <= 40

const most_lines = 200
type LineCount = Int where 1 <= it <= most_lines
type Percent = Int where 0 <= it <= 100

// The words are inside the outline, and run from the left.
pub spec fn is_well_set(boxes: [Rect], words: [Word], size: Int, sides: [Rect]) -> Bool {
  is_in_room(boxes, words, size, sides)
    and (every i in 1..boxes.size { follows(boxes[i], boxes[i - 1]) })
}

// Each word has one box of its own size, which is inside the outline.
pub spec fn is_in_room(boxes: [Rect], words: [Word], size: Int, sides: [Rect]) -> Bool {
  boxes.size == words.size and every i in 0..boxes.size {
    is_sized(boxes[i], words[i], size) and is_inside(boxes[i], sides)
  }
}

spec fn is_sized(box: Rect, word: Word, size: Int) -> Bool {
  box.right - box.left == word.width * size and box.bottom - box.top == line_height * size
}

// It's further along the same line, or on a lower one.
pub spec fn follows(box: Rect, previous: Rect) -> Bool {
  (box.top == previous.top and box.left > previous.right) or box.top >= previous.bottom
}

// Tries every number of lines, and keeps the one that leaves the most even air round the words.
pub fn arrange(words: [Word], size: LetterSize, sides: [Rect]) -> List<Rect>? {
  claim if result is some(boxes) { is_well_set(boxes, words, size, sides) }

  if words.is_empty() { return List<Rect>() }

  depth = sides.map(side => max(-side.top, side.bottom)).max() else 0
  var best: List<Rect>? = none, least_crowding = Int.max_value()
  for count in 1..=min(words.size, most_lines) {
    slots = slots_for(count, size, sides) else break
    (boxes, width_used) = set_evenly(words, size, slots, sides) else continue
    height_used = count * line_height * size * 50 / max(depth, 1)
    crowding = max(width_used, height_used + 20)
    if crowding < least_crowding { (best, least_crowding) = (boxes, crowding) }
  }

  best
}

spec fn are_stacked(slots: [Rect], size: Int, sides: [Rect]) -> Bool {
  (every slot in slots {
    slot.left <= slot.right
      and slot.bottom - slot.top == line_height * size
      and is_inside(slot, sides)
  }) and (every i in 1..slots.size { slots[i].top == slots[i - 1].bottom })
}

// A stack of lines that's centered on the balloon's middle.
fn slots_for(count: LineCount, size: LetterSize, sides: [Rect]) -> List<Rect>? {
  claim if result is some(slots) { are_stacked(slots, size, sides) }

  height = line_height * size
  var slots = List<Rect>(), top = -count * height / 2
  for _ in 0..count {
    slots.push(try slot_between(top, top + height, sides))
    top += height
  }

  slots
}

// Narrows all the slots by the same share until the words only just fit, so that each line takes
// its part of them. It also gives that share.
fn set_evenly(
  words: [Word],
  size: LetterSize,
  slots: [Rect],
  sides: [Rect],
) -> (List<Rect>, Percent)? {
  proved require are_stacked(slots, size, sides)
  claim if result is some((boxes, _)) { is_well_set(boxes, words, size, sides) }

  var boxes = try set_lines(words, size, slots, 100, sides)
  var too_narrow = 0, enough = 100
  while enough - too_narrow > 1 {
    share = (too_narrow + enough) / 2
    if set_lines(words, size, slots, share, sides) is some(narrower) {
      (boxes, enough) = (narrower, share)
    } else {
      too_narrow = share
    }
  }

  (boxes, enough)
}

fn set_lines(
  words: [Word],
  size: LetterSize,
  slots: [Rect],
  share: Percent,
  sides: [Rect],
) -> List<Rect>? {
  proved require are_stacked(slots, size, sides)
  claim if result is some(boxes) { is_well_set(boxes, words, size, sides) }

  var boxes = List<Rect>()
  for at, slot in slots {
    // The lines so far are well set, and they end where this slot begins.
    invariant boxes.size <= words.size and is_well_set(boxes, words[..boxes.size], size, sides)
    invariant boxes.is_empty() or (at > 0 and boxes[boxes.size - 1].bottom == slots[at - 1].bottom)

    line = set_line(words[boxes.size..], size, slot, share)
    if line.is_empty() { break }
    boxes.extend(line)
  }

  if boxes.size == words.size { boxes } else { none }
}

// Centers as many of the first words as fit in a share of the slot.
fn set_line(words: [Word], size: LetterSize, slot: Rect, share: Percent) -> List<Rect> {
  require slot.left <= slot.right
  claim result.size <= words.size
  claim every i in 0..result.size {
    result[i].top == slot.top
      and result[i].bottom == slot.bottom
      and slot.contains(result[i])
      and result[i].right - result[i].left == words[i].width * size
  }

  claim every i in 1..result.size { result[i].left > result[i - 1].right }

  limit = slot.left + slot.width() * share / 100
  var boxes = List<Rect>(), end = slot.left
  for at, word in words {
    invariant boxes.size == at and slot.left <= end <= slot.right
    invariant every i in 0..at {
      boxes[i].top == slot.top
        and boxes[i].bottom == slot.bottom
        and slot.left <= boxes[i].left <= boxes[i].right <= end
        and boxes[i].right - boxes[i].left == words[i].width * size
    }

    invariant every i in 1..at { boxes[i].left > boxes[i - 1].right }

    left = if boxes.is_empty() { end } else { end + word_gap * size }
    if left + word.width * size > limit { break }
    end = left + word.width * size
    boxes.push(Rect { ..slot, left, right: end })
  }

  // Lines look best on a common axis, so each goes only part of the way to its slot's middle.
  middle = (slot.left + slot.right) / 2 / 3
  indent = (middle - (slot.left + end) / 2).clamp(0, slot.right - end)
  boxes.map(box => Rect { ..box, left: box.left + indent, right: box.right + indent })
}
