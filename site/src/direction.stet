// Puts words of Hebrew and Arabic in the order that they're read in, which is from the right.
import unicode
import ./geometry { Rect }
import ./words { Word }

// `boxes` run from the left. Words only trade places within the stretch of a line that they had.
pub fn in_script_order(boxes: [Rect], words: [Word]) -> List<Rect> {
  require boxes.size == words.size

  leftward = directions_of(words)
  is_leftward_text = leftward.first() else false
  var placed: List<Rect> = boxes
  for (start, end) in runs(boxes.size, i => boxes[i].top == boxes[i - 1].top) {
    if is_leftward_text { mirror(edit placed, start, end) }
  }

  // Then each phrase that runs against the rest is turned round.
  same_phrase =
    runs(boxes.size, i => boxes[i].top == boxes[i - 1].top and leftward[i] == leftward[i - 1])
  for (start, end) in same_phrase {
    if leftward[start] != is_leftward_text { mirror(edit placed, start, end) }
  }

  placed
}

// A word with no letters, such as a number, goes the way of the word before it.
fn directions_of(words: [Word]) -> List<Bool> {
  own = words.map(word => is_leftward(word.text))
  var current = own.filter_map(direction => direction).first() else false
  var directions = List<Bool>()
  for direction in own {
    current = direction else current
    directions.push(current)
  }

  directions
}

pub fn is_leftward(word: Str) -> Bool? {
  for c in word.chars {
    if unicode.is_letter(c) {
      return unicode.script(c) is :arabic | :hebrew | :syriac | :thaana
    }
  }

  none
}

// Divides 0..count into ranges. `continues(i)` says whether i belongs with the one before.
fn runs(count: Int, continues: fn(Int) -> Bool) -> List<(Int, Int)> {
  var found = List<(Int, Int)>(), start = 0
  for i in 1..=count {
    if i < count and continues(i) { continue }
    found.push((start, i))
    start = i
  }

  found
}

fn mirror(edit boxes: List<Rect>, start: Int, end: Int) {
  (first, last) = (boxes[start], boxes[end - 1])
  axis = min(first.left, last.left) + max(first.right, last.right)
  for i in start..end {
    boxes[i] = Rect { ..boxes[i], left: axis - boxes[i].right, right: axis - boxes[i].left }
  }
}
