// Balloons that have merged form a chain, which has one tail and is read in one go.
import ./balloon { Balloon }
import ./cast { Speaker }
import ./tail { Tail, tail_for }

// `id` is that of the line whose balloon has the tail.
pub data Chain { key id: Int, balloons: List<Balloon>, tail: Tail? }

// In the order to draw them, so that a tail with no way round goes behind the rest.
pub fn chains_of(balloons: [Balloon]) -> List<Chain> {
  labels = chain_labels(balloons)
  var chains = List<Chain>()
  for label in Set.of(labels) {
    var members = List<Balloon>(), strangers = List<Balloon>()
    for i, balloon in balloons {
      if labels[i] == label { members.push(balloon) } else { strangers.push(balloon) }
    }

    chains.push(chain_from(members, strangers))
  }

  chains.sorted_by(chain => chain.tail?.is_clear else true)
}

fn chain_from(members: [Balloon], strangers: [Balloon]) -> Chain {
  first = members[0].line
  speaker = first.speaker else return Chain { id: first.id, balloons: members, tail: none }
  host = members.min_by(member => distance_to(speaker, member)) else members[0]
  Chain { id: host.line.id, balloons: members, tail: tail_for(host, speaker, strangers) }
}

fn distance_to(speaker: Speaker, balloon: Balloon) -> F64 {
  balloon.center.minus(speaker.head()).vector().length()
}

// Gives each balloon a label, which it shares with the rest of its chain.
pub fn chain_labels(balloons: [Balloon]) -> List<Int> {
  claim are_one_voice(result, balloons)

  var labels = List.filled_by(balloons.size, i => i)
  for later in 0..balloons.size {
    invariant are_one_voice(labels, balloons)

    for earlier in 0..later {
      invariant are_one_voice(labels, balloons)

      (a, b) = (balloons[earlier], balloons[later])
      if a.line.may_merge_with(b.line) and a.overlaps(b) {
        (kept, dropped) = (labels[earlier], labels[later])
        labels = labels.map(label => if label == dropped { kept } else { label })
      }
    }
  }

  labels
}

// Any two balloons in a chain have tails that point to the same speaker.
spec fn are_one_voice(labels: [Int], balloons: [Balloon]) -> Bool {
  labels.size == balloons.size and every i in 0..labels.size {
    every j in 0..labels.size {
      i == j
        or labels[i] != labels[j]
        or (balloons[i].line.speaker is not none
          and balloons[i].line.speaker == balloons[j].line.speaker)
    }
  }
}
