// Balloons that have merged form a chain, which has one tail and is read in one go.
import ./balloon { Balloon }
import ./cast { Speaker }
import ./panel { Panel }
import ./tail { Tail, tail_for }

// `id` is that of the line whose balloon has the tail.
pub type Chain {
  pub readonly key id: Int,
  pub readonly balloons: List<Balloon>,
  pub readonly tail: Tail?,
}
  claim is_one_voice(@balloons)
  // Its tail leads from one of its balloons to their speaker, and it has one if they have a
  // speaker.
  claim any host in @balloons { host.line.id == @id and is_tail_of(@tail, host) }

spec fn is_one_voice(members: [Balloon]) -> Bool {
  members.size == 1 or every member in members {
    member.line.speaker is not none and member.line.speaker == members[0].line.speaker
  }
}

spec fn is_tail_of(tail: Tail?, host: Balloon) -> Bool {
  speaker = host.line.speaker else return tail is none
  tail is some(found) and found.leads(host, speaker)
}

spec fn Chain.times_it_has(self, balloon: Balloon) -> Int {
  @balloons.count(member => member.line.id == balloon.line.id)
}

// Unless its tail is hemmed in, that goes round this balloon.
spec fn Chain.steers_round(self, stranger: Balloon) -> Bool {
  if @tail is some(tail) and not tail.is_hemmed_in {
    any host in @balloons { host.line.id == @id and tail.goes_round(host, stranger) }
  }
}

// Unless its tail is hemmed in, and so gets a note, this balloon doesn't hide it.
spec fn Chain.shows_tail_past(self, balloon: Balloon) -> Bool {
  if @tail is some(tail) and not tail.is_hemmed_in { tail.shows_past(balloon) }
}

// Its balloons are the panel's, and it steers round the rest of them. None of them hides its tail.
spec fn Chain.belongs_in(self, panel: Panel) -> Bool {
  opaque
  (every member in @balloons { panel.balloons.has(member) })
    and (every balloon in panel.balloons { @balloons.has(balloon) or @steers_round(balloon) })
    and every balloon in panel.balloons { @shows_tail_past(balloon) }
}

// In the order to draw them, so that a tail that's hemmed in goes behind the other tails.
pub fn chains_of(panel: Panel) -> List<Chain> {
  // Each of the panel's balloons is drawn just once, and nothing else is.
  claim every balloon in panel.balloons { result.sum(chain => chain.times_it_has(balloon)) == 1 }
  claim every chain in result { chain.belongs_in(panel) }

  labels = chain_labels(panel.balloons)
  distinct = Set.of(labels)
  var chains = List<Chain>()
  for label in distinct {
    invariant every i, balloon in panel.balloons {
      chains.sum(chain => chain.times_it_has(balloon)) == if _rest.has(labels[i]) { 0 } else { 1 }
    }

    invariant every chain in chains { chain.belongs_in(panel) }

    chains.push(chain_labeled(label, labels, panel))
  }

  // Sorting only reorders them, so what holds of each chain before it holds after it.
  prove every chain in chains { chain.belongs_in(panel) }
  spec unsorted = chains
  sorted = chains.sorted_by(chain => chain.tail?.is_hemmed_in != true)
  prove every chain in sorted {
    any other in unsorted { identical(chain, other) }
  }

  sorted
}

fn chain_labeled(label: Int, labels: [Int], panel: Panel) -> Chain {
  proved require labels.has(label) and are_one_voice(labels, panel.balloons)
  claim every i, balloon in panel.balloons {
    result.times_it_has(balloon) == if labels[i] == label { 1 } else { 0 }
  }

  claim result.belongs_in(panel)

  var members = List<Balloon>(), strangers = List<Balloon>()
  for at, balloon in panel.balloons {
    invariant every i, other in panel.balloons {
      members.count(member => member.line.id == other.line.id)
        == if i < at and labels[i] == label { 1 } else { 0 }
    }

    invariant every member in members {
      any i in 0..at { labels[i] == label and identical(member, panel.balloons[i]) }
    }

    invariant every i in 0..at {
      members.has(panel.balloons[i]) or strangers.has(panel.balloons[i])
    }

    invariant is_one_voice(members)

    if labels[at] == label { members.push(balloon) } else { strangers.push(balloon) }
  }

  chain_from(members, strangers)
}

fn chain_from(members: [Balloon], strangers: [Balloon]) -> Chain {
  proved require not members.is_empty() and is_one_voice(members)
  claim identical(result.balloons, members)
  claim every stranger in strangers {
    result.steers_round(stranger) and result.shows_tail_past(stranger)
  }

  claim every member in members { result.shows_tail_past(member) }

  first = members[0].line
  speaker = first.speaker else return Chain { id: first.id, balloons: members, tail: none }
  host = members.min_by(member => distance_to(speaker, member)) else members[0]
  Chain { id: host.line.id, balloons: members, tail: tail_for(host, speaker, members, strangers) }
}

fn distance_to(speaker: Speaker, balloon: Balloon) -> F64 {
  balloon.center.minus(speaker.head()).vector().length()
}

// Gives each balloon a label, which it shares with the rest of its chain.
pub fn chain_labels(balloons: [Balloon]) -> List<Int> {
  claim are_one_voice(result, balloons)

  // Balloons that may merge always do, once they overlap.
  claim every later in 0..balloons.size { is_joined(later, later, result, balloons) }

  var labels = List.filled_by(balloons.size, i => i)
  for later in 0..balloons.size {
    invariant every done in 0..later { is_joined(done, done, labels, balloons) }

    for earlier in 0..later {
      invariant are_one_voice(labels, balloons) and is_joined(later, earlier, labels, balloons)
      invariant every done in 0..later { is_joined(done, done, labels, balloons) }

      (a, b) = (balloons[earlier], balloons[later])
      if a.line.may_merge_with(b.line) and a.overlaps(b) {
        (kept, dropped) = (labels[earlier], labels[later])
        labels = labels.map(label => if label == dropped { kept } else { label })
      }
    }
  }

  labels
}

// Any two balloons in a chain have tails that point to the same speaker.
spec fn are_one_voice(labels: [Int], balloons: [Balloon]) -> Bool {
  labels.size == balloons.size and every i in 0..labels.size {
    every j in 0..labels.size {
      i == j
        or labels[i] != labels[j]
        or (balloons[i].line.speaker is not none
          and balloons[i].line.speaker == balloons[j].line.speaker)
    }
  }
}

// A balloon has the label of each of the first `count` that it overlaps and may merge with.
spec fn is_joined(index: Int, count: Int, labels: [Int], balloons: [Balloon]) -> Bool {
  require 0 <= count <= index < balloons.size and labels.size == balloons.size

  every i in 0..count {
    if balloons[i].line.may_merge_with(balloons[index].line)
        and balloons[i].overlaps(balloons[index]) {
      labels[i] == labels[index]
    }
  }
}
