// Breaks words into rows that follow an outline: short where it's narrow, and long where it's
// wide.
import ./geometry { Rect, far }
import ./layout { Layout }
import ./pieces { Piece, joined, spelling_of }
import ./room { is_inside, slot_between }
import ./stretches { stretches_of }
import ./words { Measure, Word, is_measured, row_height, spelled_out, word_gap }

// The height of a capital, in pixels.
pub type LetterSize = Int where 1 <= it <= 40

const most_rows = 200
type RowCount = Int where 1 <= it <= most_rows
type Percent = Int where 0 <= it <= 100

// The words are inside the outline, and run from the left.
pub spec fn is_well_set(boxes: [Rect], words: [Word], size: Int, sides: [Rect]) -> Bool {
  is_in_room(boxes, words, size, sides)
    and (every i in 1..boxes.size { follows(boxes[i], boxes[i - 1]) })
}

// Each word has one box of its own size, which is inside the outline.
pub spec fn is_in_room(boxes: [Rect], words: [Word], size: Int, sides: [Rect]) -> Bool {
  boxes.size == words.size and every i in 0..boxes.size {
    is_sized(boxes[i], words[i], size) and is_inside(boxes[i], sides)
  }
}

spec fn is_sized(box: Rect, word: Word, size: Int) -> Bool {
  box.right - box.left == word.width * size and box.bottom - box.top == row_height * size
}

// It's further along the same row, or on a lower one.
pub spec fn follows(box: Rect, previous: Rect) -> Bool {
  (box.top == previous.top and box.left > previous.right) or box.top >= previous.bottom
}

// Each word is as wide as it measures. The rest of a broken one starts a new row, and so does the
// first of a stretch.
pub spec fn is_well_broken(boxes: [Rect], words: [Word]) -> Bool {
  boxes.size == words.size and every i, word in words {
    is_measured(word) and (i == 0 or word.start == :word or boxes[i].top >= boxes[i - 1].bottom)
  }
}

// Words as their rows have broken them, and the box for each.
pub data Setting { words: List<Word> = [], boxes: List<Rect> = [] }

spec fn Setting.is_of(self, pieces: [Piece], size: Int, sides: [Rect]) -> Bool {
  spelled_out(@words) == spelling_of(pieces)
    and is_well_set(@boxes, @words, size, sides)
    and is_well_broken(@boxes, @words)
}

pub fn arrange(pieces: [Piece], size: LetterSize, sides: [Rect]) -> Setting? {
  claim if result is some(setting) { setting.is_of(pieces, size, sides) }

  if pieces.is_empty() { return Setting {} }

  layout = Layout.of(pieces)
  Plan { slots, ends } = try match layout.rows {
    :roomiest => in_roomiest_rows(pieces, size, sides)
    :fewest => in_fewest_rows(pieces, size, sides)
  }

  axis: Int? = if layout.center == :shared { shared_axis(pieces, ends, size, slots) } else { none }
  set_rows(pieces, ends, size, slots, axis, sides)
}

// A stack of rows, and how many pieces have been set by the end of each.
data Plan { slots: List<Rect>, ends: List<Int> }

// Tries every number of rows, and keeps the one that leaves the most even air round the words.
fn in_roomiest_rows(pieces: [Piece], size: LetterSize, sides: [Rect]) -> Plan? {
  claim if result is some(plan) { are_stacked(plan.slots, size, sides) }

  depth = sides.map(side => max(-side.top, side.bottom)).max() else 0
  var best: Plan? = none, least_crowding = Int.max_value()
  for count in 1..=min(pieces.size, most_rows) {
    slots = slots_for(count, size, sides) else break
    (ends, width_used) = even_row_ends(pieces, size, slots) else continue
    height_used = count * row_height * size * 50 / max(depth, 1)
    crowding = max(width_used, height_used + 20)
    if crowding < least_crowding { (best, least_crowding) = (Plan { slots, ends }, crowding) }
  }

  best
}

// A stretch is broken only if it has to be, and never just to even out the air.
fn in_fewest_rows(pieces: [Piece], size: LetterSize, sides: [Rect]) -> Plan? {
  claim if result is some(plan) { are_stacked(plan.slots, size, sides) }

  stretches = stretches_of(pieces)
  for count in max(stretches.size, 1)..=min(pieces.size + 1, most_rows) {
    stack = try slots_for(count, size, sides)

    // One row fewer may do if they sit half a row high or low, where a long stretch has more room.
    for slots in [stack[..count - 1], stack[1..], stack[..]] {
      if row_ends_by_stretch(stretches, size, slots) is some(ends) { return Plan { slots, ends } }
    }
  }

  none
}

// Each stretch takes as few of the next slots as it can, and shares its pieces evenly among them.
fn row_ends_by_stretch(stretches: [[Piece]], size: LetterSize, slots: [Rect]) -> List<Int>? {
  var ends = List<Int>()
  for stretch in stretches {
    (free, before) = (slots[ends.size..], ends.last() else 0)
    needed = try row_ends(stretch, size, free, 100)
    (even, _) = try even_row_ends(stretch, size, free[..needed.size])
    ends.extend(even.map(end => before + end))
  }

  ends
}

spec fn are_stacked(slots: [Rect], size: Int, sides: [Rect]) -> Bool {
  (every slot in slots {
    slot.left <= slot.right
      and slot.bottom - slot.top == row_height * size
      and is_inside(slot, sides)
  }) and (every i in 1..slots.size { slots[i].top == slots[i - 1].bottom })
}

// A stack of rows that's centered on the balloon's middle.
fn slots_for(count: RowCount, size: LetterSize, sides: [Rect]) -> List<Rect>? {
  claim if result is some(slots) { are_stacked(slots, size, sides) }

  height = row_height * size
  var slots = List<Rect>(), top = -count * height / 2
  for _ in 0..count {
    slots.push(try slot_between(top, top + height, sides))
    top += height
  }

  slots
}

// Narrows all the slots by the same share until the words only just fit, so that each row takes
// its part of them. It also gives that share.
fn even_row_ends(pieces: [Piece], size: LetterSize, slots: [Rect]) -> (List<Int>, Percent)? {
  var ends = try row_ends(pieces, size, slots, 100)
  var too_narrow = 0, enough = 100
  while enough - too_narrow > 1 {
    share = (too_narrow + enough) / 2
    if row_ends(pieces, size, slots, share) is some(narrower) {
      (ends, enough) = (narrower, share)
    } else {
      too_narrow = share
    }
  }

  (ends, enough)
}

// How many pieces have been set by the end of each row, if each takes all that fit in a share of
// its slot. It's none if some are left over.
fn row_ends(pieces: [Piece], size: LetterSize, slots: [Rect], share: Percent) -> List<Int>? {
  var ends = List<Int>(), end = 0
  for slot in slots {
    count = count_within(pieces[end..], slot.width() * share / 100 / size)
    if count == 0 { break }
    end += count
    ends.push(end)
  }

  if end == pieces.size { ends } else { none }
}

fn count_within(pieces: [Piece], width: Int) -> Int {
  var word_start = 0, word = Measure {}
  for at, piece in pieces {
    if at > 0 and piece.start != :rest {
      (word_start, word) = (word_start + word.width() + word_gap, Measure {})
    }

    word = word.plus(piece.measure)
    if word_start + word.width() > width { return at }
  }

  pieces.size
}

fn set_rows(
  pieces: [Piece],
  ends: [Int],
  size: LetterSize,
  slots: [Rect],
  axis: Int?,
  sides: [Rect],
) -> Setting? {
  proved require are_stacked(slots, size, sides)
  claim if result is some(setting) { setting.is_of(pieces, size, sides) }

  var words = List<Word>(), boxes = List<Rect>(), from = 0
  for at, end in ends {
    // The rows so far are well set, and they end where this slot begins.
    invariant 0 <= from <= pieces.size and spelled_out(words) == spelling_of(pieces[..from])
    invariant is_well_set(boxes, words, size, sides) and is_well_broken(boxes, words)
    invariant boxes.is_empty()
      or (0 < at <= slots.size and boxes[boxes.size - 1].bottom == slots[at - 1].bottom)

    row = joined(pieces[from..end])
    if row.size > 1 and row[1..].any(word => word.start == :stretch) { return none }
    placed = set_row(row, size, slots[at], axis)
    if placed.is_empty() or placed.size < row.size { return none }
    words.extend(row)
    boxes.extend(placed)
    from = end
  }

  if from == pieces.size { Setting { words, boxes } } else { none }
}

// The place nearest to the balloon's middle where all the rows can be centered. If there's none,
// it's between the two rows that are furthest from agreeing.
fn shared_axis(pieces: [Piece], ends: [Int], size: LetterSize, slots: [Rect]) -> Int {
  var leftmost = -far, rightmost = far, from = 0
  for at, end in ends {
    width = (joined(pieces[from..end]).sum(word => word.width + word_gap) - word_gap) * size
    leftmost = max(leftmost, slots[at].left + width / 2)
    rightmost = min(rightmost, slots[at].right - width / 2)
    from = end
  }

  Int(0).clamp(min(leftmost, rightmost), max(leftmost, rightmost))
}

// Sets as many of the first words as fit in the slot, as near to being centered on `axis` as they
// go.
fn set_row(words: [Word], size: LetterSize, slot: Rect, axis: Int?) -> List<Rect> {
  require slot.left <= slot.right
  claim result.size <= words.size
  claim every i in 0..result.size {
    result[i].top == slot.top
      and result[i].bottom == slot.bottom
      and slot.contains(result[i])
      and result[i].right - result[i].left == words[i].width * size
  }

  claim every i in 1..result.size { result[i].left > result[i - 1].right }

  var boxes = List<Rect>(), end = slot.left
  for at, word in words {
    invariant boxes.size == at and slot.left <= end <= slot.right
    invariant every i in 0..at {
      boxes[i].top == slot.top
        and boxes[i].bottom == slot.bottom
        and slot.left <= boxes[i].left <= boxes[i].right <= end
        and boxes[i].right - boxes[i].left == words[i].width * size
    }

    invariant every i in 1..at { boxes[i].left > boxes[i - 1].right }

    left = if boxes.is_empty() { end } else { end + word_gap * size }
    if left + word.width * size > slot.right { break }
    end = left + word.width * size
    boxes.push(Rect { ..slot, left, right: end })
  }

  // With no axis, rows still look best near one, so each goes only part of the way to its slot's
  // middle.
  middle = axis else ((slot.left + slot.right) / 2 / 3)
  indent = (middle - (slot.left + end) / 2).clamp(0, slot.right - end)
  boxes.map(box => Rect { ..box, left: box.left + indent, right: box.right + indent })
}
