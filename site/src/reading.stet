// The order that a reader is likely to take the balloons in, and where that spoils the exchange.
import ./balloon { Balloon, Line }
import ./chains { chain_labels }
import ./geometry { Rect }
import ./panel { Panel }

// The number that each balloon is read at, from 1.
pub fn reading_numbers(balloons: [Balloon]) -> List<Int> {
  claim result.size == balloons.size and every number in result { 1 <= number <= balloons.size }
  claim every i in 0..result.size {
    every j in 0..i { result[i] != result[j] }
  }

  number_in_order(balloons.map(body_of), chain_labels(balloons))
}

fn body_of(balloon: Balloon) -> Rect {
  (center, radii) = (balloon.center, balloon.lettering.radii)
  Rect {
    left: center.x - radii.across,
    top: center.y - radii.down,
    right: center.x + radii.across,
    bottom: center.y + radii.down,
  }
}

// A reader finishes a chain of merged balloons before looking for the next.
fn number_in_order(bodies: [Rect], chains: [Int]) -> List<Int> {
  require chains.size == bodies.size
  claim result.size == bodies.size and every number in result { 1 <= number <= bodies.size }
  claim every i in 0..result.size {
    every j in 0..i { result[i] != result[j] }
  }

  // A balloon's number is 0 until it's read.
  var numbers = List.filled(bodies.size, 0), read_count = 0
  var chain: Int? = none
  while numbers.has(0) {
    invariant numbers.size == bodies.size and read_count == numbers.count(number => number != 0)
    invariant every i in 0..numbers.size {
      0 <= numbers[i] <= read_count
        and every j in 0..i { numbers[i] == 0 or numbers[i] != numbers[j] }
    }

    unread = List.filled_by(bodies.size, i => i).filter(i => numbers[i] == 0)
    in_chain = unread.filter(i => chains[i] == chain)
    next = first_read(if in_chain.is_empty() { unread } else { in_chain }, bodies)
    read_count += 1
    numbers[next] = read_count
    chain = chains[next]
  }

  numbers
}

// The top tier is those that start above the highest middle, and it's read from the left.
fn first_read(candidates: [Int], bodies: [Rect]) -> Int {
  require not candidates.is_empty() and candidates.all(i => 0 <= i < bodies.size)
  claim candidates.has(result)

  // The eye never skips a balloon that's wholly above the one that it goes to.
  claim every i in candidates { max(bodies[i].top, bodies[i].bottom) >= bodies[result].top }

  highest = candidates.min_by(i => middle_of(bodies[i])) else panic("there's nothing to read")
  tier = candidates.filter(i => bodies[i].top <= middle_of(bodies[highest]))
  tier.min_by(i => bodies[i].left) else highest
}

fn middle_of(body: Rect) -> Int { body.top + max(body.height(), 0) / 2 }

// A retort that's read before a line that it follows in the script. Both are places in the script.
pub data Mixup { key retort: Int, prompt: Int }

pub fn jumps_ahead(retort: Int, prompt: Int, lines: [Line], numbers: [Int]) -> Bool {
  (answerer, opener) = (lines[retort].speaker, lines[prompt].speaker)
  answerer is not none
    and opener is not none
    and answerer != opener
    and numbers[retort] < numbers[prompt]
}

// Only the order of the numbers matters, so they needn't carry on from the panels before.
pub fn mixups_in(panel: Panel) -> List<Mixup> {
  mixups(panel.lines(), reading_numbers(panel.balloons))
}

// Each retort that's read too soon, with the latest of the other neighbor's lines that it jumps.
fn mixups(lines: [Line], numbers: [Int]) -> List<Mixup> {
  require numbers.size == lines.size

  // There's no false alarm, and no retort is missed.
  claim every mixup in result {
    0 <= mixup.prompt < mixup.retort < lines.size
      and is_mixed_up(mixup.retort, mixup.prompt, lines, numbers)
  }

  claim every retort in 0..lines.size {
    every prompt in 0..retort {
      if is_mixed_up(retort, prompt, lines, numbers) {
        any mixup in result { mixup.retort == retort }
      }
    }
  }

  var found = List<Mixup>()
  for retort in 0..lines.size {
    if latest_jumped(retort, lines, numbers) is some(prompt) {
      found.push(Mixup { retort, prompt })
    }
  }

  found
}

fn latest_jumped(retort: Int, lines: [Line], numbers: [Int]) -> Int? {
  for prompt in reverse 0..retort {
    if jumps_ahead(retort, prompt, lines, numbers) { return prompt }
  }

  none
}

spec fn is_mixed_up(retort: Int, prompt: Int, lines: [Line], numbers: [Int]) -> Bool {
  match (lines[prompt].speaker, lines[retort].speaker) {
    (some(:quince), some(:bramble)) | (some(:bramble), some(:quince)) =>
      numbers[prompt] > numbers[retort]
    else => false
  }
}
