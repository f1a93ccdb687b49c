import random
import test_tabs { css, wait }
import ./balloon { Line }
import ./cast { frame }
import ./chains { chains_of }
import ./geometry { encloses }
import ./hull { Hull }
import ./page_helpers { blank_panel, draw, place_of }
import ./panel { Panel }
import ./panel_helpers { Across, Crowd, Down, Member, line_at, panel_of, panel_of_crowd }
import ./route { half_width }
import ./shape { Radii, Ripple, Shape }
import ./stroke_helpers { Hand }
import ./temper { Temper }

fn tail_of(id: Int, panel: Panel) -> Tail {
  chains_of(panel).first_where(chain => chain.id == id)?.tail else panic("it has no tail")
}

fn points_of(tail: Tail) -> List<Point> { tail.ink.polygons().flat_map(polygon => polygon) }

fn distance(tail: Tail, speaker: Speaker) -> F64 {
  points_of(tail).map(point => point.minus(speaker.head()).vector().length()).min()
    else F64.infinity()
}

test "a tail starts in its balloon, and ends near its own speaker" (speaker: Speaker) {
  panel = panel_of([(6000, 1500, speaker)])
  tail = tail_of(1, panel)
  expect panel.balloons[0].covers(points_of(tail)[0])
  expect 800.0 < distance(tail, speaker) < 1500.0 and distance(tail, speaker.other()) > 4000.0
}

test "a tail goes round a balloon that's in its way" (temper: Temper) {
  var panel = panel_of([(4500, 900, :quince)])
  panel.put(Line { ..panel.balloons[0].line, temper })
  direct = tail_of(1, panel)
  panel.put(line_at(2, 3200, 3400, :bramble))
  detour = tail_of(1, panel)
  expect points_of(direct).any(point => panel.balloons[1].covers(point))
  expect not detour.is_hemmed_in
    and not points_of(detour).any(point => panel.balloons[1].covers(point))
}

test "a tail goes the long way round, if that's the only way" {
  var panel = panel_of([(8000, 900, :quince)])
  panel.put(Line { ..line_at(2, 5500, 4000, :bramble), drawn: Radii { across: 4500, down: 900 } })
  tail = tail_of(1, panel)
  expect not tail.is_hemmed_in and not points_of(tail).any(point => panel.balloons[1].covers(point))
}

test "a tail that's walled in says so, and its chain is drawn first" {
  var panel = Panel()
  panel.put(Line {
    ..line_at(1, 6000, 3000, :bramble),
    drawn: Radii { across: 5300, down: 700 },
    temper: :shout,
  })

  panel.put(line_at(2, 6000, 900, :quince))
  expect tail_of(2, panel).is_hemmed_in and chains_of(panel).map(chain => chain.id) == [2, 1]
}

test "merged balloons have one tail, on the one that's nearest to the speaker" {
  chains = chains_of(panel_of([(6000, 1500, :quince), (4500, 2000, :quince), (9000, 900, none)]))
  expect chains.map(chain => (chain.id, chain.balloons.size, chain.tail is none))
    == [(2, 2, false), (3, 1, true)]
}

test "a chain beside its speaker's face shows its tail" with test_tabs {
  set_time_limit(2m)
  tab = blank_panel()
  for i, (hand, words) in [
    (Hand { x: 7600.0, y: 5100.0, across: 1700.0, down: 800.0 }, "Mind the sill!"),
    (Hand { x: 8500.0, y: 4350.0, across: 1500.0, down: 450.0, start: 0.75 }, "No."),
  ] {
    draw(tab, hand)
    tab.paste("Words of line {i + 1}", words)
    tab.type("Speaker of line {i + 1}", "Mr. Bramble")
  }

  expect [place_of(tab, 1), place_of(tab, 2)] == ["translate(7600 5100)", "translate(8500 4350)"]
  expect tab.count(css("#paper .chain")) == 1
    and tab.texts(css(".note")) == ["No retort is read too soon."]

  // Only what's to the right of the lower balloon and below the upper one can be seen.
  tail = tab.bounding_box(css("#paper .tail"))
  [lower, upper] = tab.bounding_boxes(css("#paper .body")) else panic("there aren't two balloons")
  pixel = tab.bounding_box(css("#paper")).width / 1200.0
  expect tail.x + tail.width > lower.x + lower.width + 10.0 * pixel
  expect tail.y + tail.height > upper.y + upper.height + 10.0 * pixel

  tab.click("Save SVG")
  wait(1s)
  path = tab.attribute(css("#paper .tail"), "d") else panic("it has no path")
  expect tab.downloads()[0].text().contains(path)
}

test "unless a tail is hemmed in, its ink is never on another chain's balloon" (crowd: Crowd) {
  with_tails = crowd.map(member => Member { ..member, speaker: member.speaker else :quince })
  chains = chains_of(panel_of_crowd(with_tails))
  for chain in chains {
    tail = chain.tail else panic("it has no tail")
    strangers = chains.filter(other => other.id != chain.id).flat_map(other => other.balloons)
    expect tail.is_hemmed_in
      or not points_of(tail).any(point => strangers.any(other => other.covers(point)))
  }
}

// Whether a ball that's 60 pixels wide could roll from `host` to its speaker, inside the frame.
fn has_way_out(host: Balloon, speaker: Speaker, strangers: [Balloon]) -> Bool {
  obstacles = strangers.map(stranger => stranger.footprint().rim) + [speaker.other().face()]
  var seen = Set<Point>(), edge: List<Point> = [speaker.head()]
  while edge.pop() is some(at) {
    if seen.has(at) { continue }
    seen.add(at)
    ball = Hull.around([at], margin: 300)
    if not ball.is_within(frame) or not obstacles.all(it => it.is_apart_from(ball)) { continue }
    if host.covers(at) { return true }
    for (x, y) in [(100, 0), (-100, 0), (0, 100), (0, -100)] { edge.push(at.plus(Point { x, y })) }
  }

  false
}

test "a tail is hemmed in only if there's no way out" (seed: u32) {
  set_time_limit(2m)
  var rng = random.new(seed), panel = Panel()
  for id in 1..=5 {
    line = line_at(id, rng.below(12_000), rng.below(5000), Speaker.all[rng.below(2)])
    drawn = Radii { across: 700 + rng.below(1500), down: 500 + rng.below(400) }
    _ = panel.put(Line { ..line, drawn, temper: Temper.all[rng.below(4)] }) catch _ { continue }
  }

  for chain in chains_of(panel) {
    tail = chain.tail else panic("it has no tail")
    host = panel.get(chain.id) else panic("it has no balloon")
    speaker = host.line.speaker else panic("it has no speaker")
    strangers = panel.balloons.filter(balloon => not chain.balloons.has(balloon))
    expect if not tail.is_hemmed_in {
      not points_of(tail).any(point => strangers.any(other => other.covers(point)))
    } else {
      not has_way_out(host, speaker, strangers)
    }
  }
}

// The tail's tip is outside all the balloons, and so are 10 pixels of it or a whole bubble. This
// goes by the shapes that are drawn, and not by `Ink.end`. A pointer's tip is halfway round its
// shape.
fn can_be_seen(tail: Tail, balloons: [Balloon]) -> Bool {
  polygons = tail.ink.polygons()
  last = polygons[polygons.size - 1]
  if polygons.size > 1 { return last.all(point => is_in_the_open(point, balloons)) }

  rim = last.map(point => point.vector())
  shown = spread_along(rim, 1000).count(point => is_in_the_open(Point.near(point), balloons))
  is_in_the_open(last[last.size / 2], balloons) and path_length(rim) * F64(shown) / 1000.0 >= 200.0
}

fn is_in_the_open(point: Point, balloons: [Balloon]) -> Bool {
  not balloons.any(balloon => encloses(balloon.lettering.outline, point.minus(balloon.center)))
}

// Up to four of one neighbor's balloons, of any form, as near to their face as they'll go.
fn huddle(seed: Int) -> Panel {
  var rng = random.new(seed), panel = Panel()
  (speaker, is_thinking) = (Speaker.all[rng.below(2)], rng.below(3) == 0)
  for id in 0..=rng.below(4) {
    spot = speaker.head().plus(Point { x: rng.below(5000) - 2500, y: rng.below(3500) - 2500 })
    ripples = List.filled_by(rng.below(5), _ => Ripple {
      cosine: rng.below(341) - 170,
      sine: rng.below(341) - 170,
    })

    _ = panel.put(Line {
      ..line_at(id, spot.x, spot.y, speaker),
      text: "No.",
      temper: if is_thinking { :thought } else { [Temper.whisper, :speech, :shout][rng.below(3)] },
      shape: Shape { ripples },
      drawn: Radii { across: 400 + rng.below(2000), down: 300 + rng.below(900) },
    }) catch _ {
      continue
    }
  }

  panel
}

test "however balloons crowd their speaker, each chain shows its tail unless it has no way out" {
  set_time_limit(3m)

  // In the last few, the tail has to reach past a spike or a billow that's far from the face.
  for seed in List.filled_by(500, i => i) + [2003, 9610, 9887, 20_899] {
    panel = huddle(seed)
    for chain in chains_of(panel) {
      tail = chain.tail else panic("it has no tail")
      host = panel.get(chain.id) else panic("it has no balloon")
      speaker = host.line.speaker else panic("it has no speaker")
      strangers = panel.balloons.filter(balloon => not chain.balloons.has(balloon))
      expect if not tail.is_hemmed_in {
        can_be_seen(tail, panel.balloons)
      } else {
        not has_way_out(host, speaker, strangers)
      }
    }
  }
}

fn distance_from(route: [Point], point: Point) -> F64 {
  path = route.map(it => it.vector())
  spread_along(path, 1500).map(it => (it - point.vector()).length()).min() else F64.infinity()
}

// The proofs stop at the route, so this ties the ink to it.
test "a tail is inked along its route, and ends at its own speaker" (
  x: Across,
  y: Down,
  speaker: Speaker,
  temper: Temper,
) {
  var panel = panel_of([(4000, 3500, none), (8000, 3500, none)])
  panel.put(Line { ..line_at(3, x * 100, y * 100, speaker), temper })
  tail = tail_of(3, panel)
  expect points_of(tail).all(point => distance_from(tail.route, point) <= F64(half_width) + 2.0)

  // A tail may pass the other neighbor on its way, so only its tip says whose it is.
  last = tail.ink.polygons().last() else panic("it has no ink")
  tip = last[last.size / 2]
  expect tip.minus(speaker.head()).vector().length() < 1900.0
}
