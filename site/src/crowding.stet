// Makes room for a balloon that has none, by having the others stand aside.
import ./balloon { Balloon, Line }
import ./panel { Panel, Refusal, most_characters }

// The panel with `line` added or replaced. The other balloons move only if they have to.
pub fn with_line_put(line: Line, panel: Panel) -> Panel fails Refusal {
  claim if succeeds { result.has_put(line, panel) }
  claim if line.text.char_count() <= most_characters
      and Balloon.of(line) is some(balloon)
      and panel.has_room_for(balloon) {
    succeeds
      and identical(result.get(line.id), some(balloon))
      and every i, other in panel.balloons {
        other.line.id == line.id or identical(result.balloons[i], other)
      }
  }

  var next = copy panel
  next.put(line) catch refusal { return with_room_made_for(line, panel) else fail refusal }
  next
}

// The panel with `line` put in first, and the rest as near to where they were as they can get. The
// script keeps its order. It's none if they can't all be fitted in.
fn with_room_made_for(line: Line, panel: Panel) -> Panel? {
  claim if result is some(roomy) { roomy.has_put(line, panel) }

  others = panel.balloons
    .filter(balloon => balloon.line.id != line.id)
    .sorted_by(balloon => -balloon.lettering.radii.across * balloon.lettering.radii.down)
    .map(balloon => Line { ..balloon.line, spot: balloon.center })

  var rebuilt = Panel()
  rebuilt.put(line) catch _ { return none }
  for other in others {
    invariant draws_on(rebuilt, line, panel)

    prove other.id != line.id and is_from(other, panel)
    rebuilt.put(other) catch _ { return none }
  }

  // Each of the old lines goes back to its place in turn, which leaves a new one at the end.
  for place, balloon in panel.balloons {
    invariant draws_on(rebuilt, line, panel) and place <= rebuilt.balloons.size
    invariant every i in 0..place { rebuilt.balloons[i].line.id == panel.balloons[i].line.id }

    from = try rebuilt.index_of(balloon.line.id)
    prove from >= place
    rebuilt.reorder(from, place)
  }

  // Only a new line can be left over, so there's at most one.
  spec count = panel.balloons.size
  prove every i in count..rebuilt.balloons.size { rebuilt.balloons[i].line.id == line.id }
  prove if rebuilt.balloons.size > count + 1 {
    rebuilt.balloons[count].line.id == rebuilt.balloons[count + 1].line.id
  }

  prove if panel.index_of(line.id) is some(place) and rebuilt.balloons.size > count {
    rebuilt.balloons[count].line.id == rebuilt.balloons[place].line.id
  }

  rebuilt
}

// `rebuilt` has `line`, and otherwise only lines from `panel`.
spec fn draws_on(rebuilt: Panel, line: Line, panel: Panel) -> Bool {
  (any balloon in rebuilt.balloons { identical(balloon.line, line) })
    and every balloon in rebuilt.balloons {
      identical(balloon.line, line) or (balloon.line.id != line.id and is_from(balloon.line, panel))
    }
}

spec fn is_from(line: Line, panel: Panel) -> Bool {
  any balloon in panel.balloons { line.is_same_but_for_spot(balloon.line) }
}
