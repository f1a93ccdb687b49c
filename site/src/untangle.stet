// Mends a mix-up in the reading order: by the shortest move up or down that does it, or else by
// staging the balloons afresh.
import ./geometry { Point }
import ./panel { Panel }
import ./reading { Mixup, jumps_ahead, mixups_in, reading_numbers }

const stride = 150
const longest_move = 7000

// It's none if no way is found.
pub fn untangled(panel: Panel, mixup: Mixup) -> Panel? {
  claim if result is some(mended) { mended.has_script_of(panel) }
  claim if result is some(mended) { is_mended(mixup, mended, reading_numbers(panel.balloons)) }

  numbers = reading_numbers(panel.balloons)
  for distance in stride..longest_move by stride {
    for (index, drop) in [(mixup.retort, distance), (mixup.prompt, -distance)] {
      moved = lowered(panel, index, drop) else continue
      if is_mended(mixup, moved, numbers) { return moved }
    }
  }

  stagings(panel, numbers)
    .filter_map(spots => restaged(panel, spots))
    .filter(staged => is_mended(mixup, staged, numbers))
    .min_by(staged => distance_moved(staged, panel))
}

// Mends each mix-up that `before` didn't have, for as long as "Fix it" can mend any of them. That
// comes to an end, since each time there are fewer retorts that are read too soon.
pub fn untangled_since(take panel: Panel, before: Panel) -> Panel {
  claim result.has_script_of(old panel)
  claim if mixups_in(old panel).is_empty() { identical(result, old panel) }

  old_jumps = jumps_in(before)
  while with_one_mended(panel, old_jumps) is some(mended) { panel = mended }
  panel
}

fn with_one_mended(panel: Panel, old_jumps: [Jump]) -> Panel? {
  new_jumps = jumps_in(panel).filter(jump => not old_jumps.has(jump))
  for mixup in mixups_in(panel) {
    id = panel.balloons[mixup.retort].line.id
    if new_jumps.any(jump => jump.retort_id == id) and untangled(panel, mixup) is some(mended) {
      return mended
    }
  }

  none
}

// A retort, and any line that it's read ahead of. A Mixup has only the latest of those.
data Jump { retort_id: Int, prompt_id: Int }

fn jumps_in(panel: Panel) -> List<Jump> {
  (lines, numbers) = (panel.lines(), reading_numbers(panel.balloons))
  var jumps = List<Jump>()
  for retort, line in lines {
    for prompt in 0..retort {
      if jumps_ahead(retort, prompt, lines, numbers) {
        jumps.push(Jump { retort_id: line.id, prompt_id: lines[prompt].id })
      }
    }
  }

  jumps
}

// The retort isn't read too soon any more, and any that still are were before, by `old_numbers`.
fn is_mended(mixup: Mixup, panel: Panel, old_numbers: [Int]) -> Bool {
  mixups_in(panel).all(
    left => left.retort != mixup.retort and old_numbers[left.retort] < old_numbers[left.prompt]
  )
}

fn lowered(panel: Panel, index: Int, drop: Int) -> Panel? {
  balloon = panel.balloons[index]
  var moved = panel
  moved.carry(balloon.line.id, balloon.center.plus(Point { x: 0, y: drop })) catch _ { return none }
  moved
}

// Some ways to lay out the panel, each as a spot for every line of the script.
fn stagings(panel: Panel, numbers: [Int]) -> List<List<Point>> {
  centers = panel.balloons.map(balloon => balloon.center)
  as_read = List.filled_by(centers.size, i => i).sorted_by(i => numbers[i]).map(i => centers[i])
  raised = List.filled_by(4, i => centers.map(center => Point { ..center, y: center.y * i / 3 }))
  planned = plans.map(plan => List.filled_by(centers.size, i => plan[min(i, plan.size - 1)]))
  raised + [as_read] + planned
}

// Spots for four balloons, and any more start from the last. The two tiers hold any that are 350 by
// 200. The others use the lane too, which leaves room for spikes round loops of that size.
const plans: List<List<Point>> = [
  [(3000, 1300), (9000, 1300), (3000, 3750), (9000, 3750)],
  [(2000, 1300), (10_000, 1300), (6000, 3000), (6000, 7000)],
  [(6000, 1300), (2000, 3500), (10_000, 3500), (6000, 7000)],
  [(2000, 1300), (6500, 1300), (10_000, 3500), (5000, 7000)],
].map(plan => plan.map(((x, y)) => Point { x, y }))

// Puts the balloons back in the order that they're spoken. Each goes at its spot, or as far below
// that as it takes to leave no mix-up.
fn restaged(panel: Panel, spots: [Point]) -> Panel? {
  claim if result is some(staged) { staged.has_script_of(panel) }

  var staged = Panel()
  for i, balloon in panel.balloons {
    invariant staged.balloons.size == i and every j in 0..i {
      staged.balloons[j].line.is_same_but_for_spot(panel.balloons[j].line)
    }

    staged.settle(balloon.carried_to(spots[i])) catch _ { return none }
    staged = try lowered_into_turn(staged, balloon.line.id, spots[i])
  }

  staged
}

fn lowered_into_turn(take panel: Panel, id: Int, spot: Point) -> Panel? {
  claim if result is some(moved) { moved.has_script_of(old panel) }

  for drop in 0..longest_move by stride {
    panel.carry(id, spot.plus(Point { x: 0, y: drop })) catch _ { continue }
    if mixups_in(panel).is_empty() { return panel }
  }

  none
}

fn distance_moved(staged: Panel, panel: Panel) -> F64 {
  var distance = 0.0
  for i, balloon in staged.balloons {
    distance += balloon.center.minus(panel.balloons[i].center).vector().length()
  }

  distance
}
