// Puts the words of Hebrew, Arabic and the like in the order that they're read in, from the right.
import unicode
import ./geometry { Rect }
import ./rows { follows, is_in_room, is_well_broken, is_well_set }
import ./stretches { end_of_stretch }
import ./words { Word }

// Of any two words, the later is on a lower row, or further along the same one. A row runs the
// way of its stretch, and a phrase in it runs its own way.
pub spec fn is_in_reading_order(boxes: [Rect], words: [Word]) -> Bool {
  leftward = directions_of(words)
  words.size == boxes.size and every j in 0..boxes.size {
    every i in 0..j {
      way = if is_one_phrase(i, j, leftward) { leftward[i] } else { is_stretch_leftward(i, words) }
      comes_after(boxes[j], boxes[i], way)
    }
  }
}

spec fn is_one_phrase(i: Int, j: Int, leftward: [Bool]) -> Bool {
  require 0 <= i < j < leftward.size

  every k in i..=j { leftward[k] == leftward[i] }
}

// The stretch that has word `i` has a first letter, and that's read from the right.
spec fn is_stretch_leftward(i: Int, words: [Word]) -> Bool {
  any k in 0..words.size {
    share_a_stretch(i, k, words) and is_leftward(words[k].text) == true and every earlier in 0..k {
      not share_a_stretch(earlier, k, words) or is_leftward(words[earlier].text) is none
    }
  }
}

spec fn share_a_stretch(i: Int, j: Int, words: [Word]) -> Bool {
  every k, word in words { word.start != :stretch or (i < k) == (j < k) }
}

// A word with no letters doesn't split a phrase. Between opposite phrases, a lone mark goes the way
// of its stretch, so it isn't turned round with either.
spec fn stays_between(k: Int, way: Bool, words: [Word]) -> Bool {
  every i in 0..k {
    every j in k + 1..words.size {
      not are_neighbors(i, j, words)
        or if is_leftward(words[i].text) == is_leftward(words[j].text) {
          is_leftward(words[i].text) == way
        } else {
          way == is_stretch_leftward(k, words)
            or (not is_lone_mark(words[k].text) and is_leftward(words[i].text) == way)
        }
    }
  }
}

// Both words have letters and are in one stretch, and no word between them has any.
spec fn are_neighbors(i: Int, j: Int, words: [Word]) -> Bool {
  0 <= i < j < words.size
    and share_a_stretch(i, j, words)
    and every k in i..=j { (is_leftward(words[k].text) is none) == (i < k < j) }
}

spec fn comes_after(box: Rect, earlier: Rect, from_the_right: Bool) -> Bool {
  is_further = if from_the_right { box.right < earlier.left } else { box.left > earlier.right }
  box.top >= earlier.bottom or (box.top == earlier.top and is_further)
}

// `boxes` run from the left. Words only trade places within the part of a row that they had.
pub fn in_script_order(boxes: [Rect], words: [Word], size: Int, sides: [Rect]) -> List<Rect> {
  proved require size > 0
    and is_well_set(boxes, words, size, sides)
    and is_well_broken(boxes, words)
  proved require every side in sides { side.left <= side.right }
  claim is_in_room(result, words, size, sides)
  claim every i, box in result { box.top == boxes[i].top and box.bottom == boxes[i].bottom }
  claim is_in_reading_order(result, words)
  claim if every word in words { is_leftward(word.text) != true } { identical(result, boxes) }

  proof each_follows_all_before(boxes)
  prove every j in 0..boxes.size {
    every i in 0..j {
      boxes[i].top != boxes[j].top or is_stretch_leftward(i, words) == is_stretch_leftward(j, words)
    }
  } by {
    a_row_has_one_way(i, j, boxes, words)
  }

  turned(boxes, directions_of(words), stretch_directions(words))
}

// Each phrase that runs against its stretch is turned round, and so is each row of a leftward
// stretch.
fn turned(boxes: [Rect], leftward: [Bool], stretches: [Bool]) -> List<Rect> {
  proved require leftward.size == stretches.size == boxes.size and runs_from_the_left(boxes)
  proved require every j in 0..boxes.size {
    every i in 0..j { boxes[i].top != boxes[j].top or stretches[i] == stretches[j] }
  }

  claim every j in 0..boxes.size {
    every i in 0..j {
      way = if is_one_phrase(i, j, leftward) { leftward[i] } else { stretches[i] }
      comes_after(result[j], result[i], way)
    }
  }

  claim every i, box in result { stays_on_its_row(box, boxes[i], boxes) }
  claim if not leftward.has(true) and not stretches.has(true) { identical(result, boxes) }

  rows = runs_of(boxes.map(box => box.top))
  phrases = runs_of(List.filled_by(boxes.size, i => (boxes[i].top, leftward[i])))
  prove every j in 0..boxes.size {
    every i in 0..j { (rows[i] == rows[j]) == (boxes[i].top == boxes[j].top) }
  }

  prove every i, phrase in phrases {
    rows[i].first <= phrase.first and phrase.last <= rows[i].last
  }

  prove every j in 0..boxes.size {
    every i in 0..j {
      if boxes[i].top == boxes[j].top and is_one_phrase(i, j, leftward) {
        phrases[i] == phrases[j]
      } else {
        phrases[i].last < phrases[j].first
      }
    }
  }

  List.filled_by(boxes.size, i => {
    in_phrase = if leftward[i] != stretches[i] {
      mirrored(boxes[i], phrases[i], boxes)
    } else {
      boxes[i]
    }

    if stretches[i] { mirrored(in_phrase, rows[i], boxes) } else { in_phrase }
  })
}

spec fn are_of_one_height(boxes: [Rect]) -> Bool {
  every box in boxes {
    box.left <= box.right and 0 < box.bottom - box.top == boxes[0].bottom - boxes[0].top
  }
}

spec fn runs_from_the_left(boxes: [Rect]) -> Bool {
  are_of_one_height(boxes) and every j in 0..boxes.size {
    every i in 0..j { follows(boxes[j], boxes[i]) }
  }
}

proof fn each_follows_all_before(boxes: [Rect]) {
  require are_of_one_height(boxes)
  require every i in 1..boxes.size { follows(boxes[i], boxes[i - 1]) }
  claim runs_from_the_left(boxes)

  if boxes.size > 1 { each_follows_all_before(boxes[..boxes.size - 1]) }
}

proof fn a_row_has_one_way(i: Int, j: Int, boxes: [Rect], words: [Word]) {
  require 0 <= i < j < boxes.size and runs_from_the_left(boxes) and is_well_broken(boxes, words)
  claim boxes[i].top != boxes[j].top
    or is_stretch_leftward(i, words) == is_stretch_leftward(j, words)
}

// It has only moved sideways, and no further than the words of its row reached.
spec fn stays_on_its_row(box: Rect, was: Rect, boxes: [Rect]) -> Bool {
  box.top == was.top
    and box.bottom == was.bottom
    and box.right - box.left == was.right - was.left
    and (any other in boxes { other.top == box.top and other.left <= box.left })
    and (any other in boxes { other.top == box.top and other.right >= box.right })
}

// Whether each word is part of a phrase that's read from the right.
fn directions_of(words: [Word]) -> List<Bool> {
  claim result.size == words.size

  // A word with no letters may carry on the phrase before it, but not from across a break. A number
  // always does.
  claim every i, word in words {
    stretch = is_stretch_leftward(i, words)
    before = if i == 0 or word.start == :stretch { stretch } else { result[i - 1] }
    if is_leftward(word.text) is some(own) {
      result[i] == own
    } else {
      result[i] == before or (is_lone_mark(word.text) and result[i] == stretch)
    }
  }

  claim every k in 0..words.size { stays_between(k, result[k], words) }

  claim if result.has(true) {
    any word in words { is_leftward(word.text) == true }
  }

  stretches = stretch_directions(words)
  var directions = List<Bool>()
  for k, word in words {
    invariant every done in 0..k { stays_between(done, directions[done], words) }

    before = if k == 0 or word.start == :stretch { stretches[k] } else { directions[k - 1] }
    way = is_leftward(word.text) else {
      if before == stretches[k] or carries_on(before, k, words) { before } else { stretches[k] }
    }

    prove every i in 0..k {
      every j in k + 1..words.size {
        not are_neighbors(i, j, words) or (is_next_letter(j, k, words) and word.start != :stretch)
      }
    }

    prove k == 0 or word.start == :stretch or stretches[k - 1] == stretches[k] by {
      if k > 0 and word.start != :stretch { a_stretch_has_one_way(k - 1, k, words) }
    }

    prove stays_between(k, way, words)
    directions.push(way)
  }

  directions
}

// Whether a word with no letters is part of the phrase before it, which reads the way of `phrase`.
// A lone mark is if the next letter reads that way too, or if only a number is still to come.
fn carries_on(phrase: Bool, at: Int, words: [Word]) -> Bool {
  require 0 <= at < words.size
  claim result or is_lone_mark(words[at].text)
  claim every k in at..words.size {
    if is_lone_mark(words[at].text) and is_next_letter(k, at, words) {
      result == (is_leftward(words[k].text) == phrase)
    }
  }

  if not is_lone_mark(words[at].text) { return true }
  if next_direction(at, words) is some(next) { return next == phrase }
  not words[at..end_of_stretch(at, words)].all(word => is_lone_mark(word.text))
}

// Whether each word is in a stretch that's read from the right.
fn stretch_directions(words: [Word]) -> List<Bool> {
  claim result.size == words.size
  claim every i, way in result { way == is_stretch_leftward(i, words) }

  var directions = List<Bool>(), way = false
  for i, word in words {
    invariant directions.size == i and (i == 0 or way == is_stretch_leftward(i - 1, words))

    if i == 0 or word.start == :stretch { way = next_direction(i, words) == true }
    directions.push(way)
  }

  directions
}

// The way of the first letter from word `at` to the end of its stretch.
fn next_direction(at: Int, words: [Word]) -> Bool? {
  require 0 <= at < words.size
  claim every k in at..words.size {
    not is_next_letter(k, at, words) or result == is_leftward(words[k].text)
  }

  claim result is none or any k in at..words.size { is_next_letter(k, at, words) }

  for k in at..end_of_stretch(at, words) {
    if is_leftward(words[k].text) is some(way) { return way }
  }

  none
}

spec fn is_next_letter(k: Int, at: Int, words: [Word]) -> Bool {
  0 <= at <= k < words.size
    and share_a_stretch(at, k, words)
    and is_leftward(words[k].text) is not none
    and every earlier in at..k { is_leftward(words[earlier].text) is none }
}

proof fn a_stretch_has_one_way(i: Int, j: Int, words: [Word]) {
  require share_a_stretch(i, j, words)
  claim is_stretch_leftward(i, words) == is_stretch_leftward(j, words)
}

fn is_lone_mark(word: Str) -> Bool {
  not word.chars.any(c => unicode.is_letter(c) or unicode.is_digit(c))
}

pub fn is_leftward(word: Str) -> Bool? {
  for c in word.chars {
    if unicode.is_letter(c) { return is_in_leftward_block(c) }
  }

  none
}

// Unicode keeps these ranges for the scripts that are read from the right.
fn is_in_leftward_block(c: Char) -> Bool {
  c is '\u{590}'..='\u{8ff}' | '\u{fb1d}'..='\u{fdff}' | '\u{fe70}'..='\u{feff}'
    | '\u{10800}'..='\u{10fff}' | '\u{1e800}'..='\u{1efff}'
}

data Run { first: Int, last: Int }

// For each key, the longest run of equal keys that it's in.
fn runs_of<K: Equal>(keys: [K]) -> List<Run> {
  claim result.size == keys.size
  claim every i, run in result { is_run_at(run, i, keys) }

  List.filled_by(keys.size, i => run_at(i, keys))
}

spec fn is_run_at<K: Equal>(run: Run, i: Int, keys: [K]) -> Bool {
  0 <= run.first <= i <= run.last < keys.size
    and (every k in run.first..=run.last { keys[k] == keys[i] })
    and (run.first == 0 or keys[run.first - 1] != keys[i])
    and (run.last == keys.size - 1 or keys[run.last + 1] != keys[i])
}

fn run_at<K: Equal>(i: Int, keys: [K]) -> Run {
  require 0 <= i < keys.size
  claim is_run_at(result, i, keys)

  var first = i, last = i
  while first > 0 and keys[first - 1] == keys[i] { first -= 1 }
  while last < keys.size - 1 and keys[last + 1] == keys[i] { last += 1 }
  Run { first, last }
}

fn mirrored(box: Rect, run: Run, boxes: [Rect]) -> Rect {
  axis = boxes[run.first].left + boxes[run.last].right
  Rect { ..box, left: axis - box.right, right: axis - box.left }
}
