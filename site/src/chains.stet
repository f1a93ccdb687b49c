// Balloons that have merged form a chain, which has one tail and is read in one go.
import ./balloon { Balloon }

// Gives each balloon a label, which it shares with the rest of its chain.
pub fn chain_labels(balloons: [Balloon]) -> List<Int> {
  claim are_one_voice(result, balloons)

  var labels = List.filled_by(balloons.size, i => i)
  for later in 0..balloons.size {
    invariant are_one_voice(labels, balloons)

    for earlier in 0..later {
      invariant are_one_voice(labels, balloons)

      (a, b) = (balloons[earlier], balloons[later])
      if a.line.may_merge_with(b.line) and a.overlaps(b) {
        (kept, dropped) = (labels[earlier], labels[later])
        labels = labels.map(label => if label == dropped { kept } else { label })
      }
    }
  }

  labels
}

// Any two balloons in a chain have tails that point to the same speaker.
spec fn are_one_voice(labels: [Int], balloons: [Balloon]) -> Bool {
  labels.size == balloons.size and every i in 0..labels.size {
    every j in 0..labels.size {
      i == j
        or labels[i] != labels[j]
        or (balloons[i].line.speaker is not none
          and balloons[i].line.speaker == balloons[j].line.speaker)
    }
  }
}
