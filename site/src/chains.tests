import ./panel_helpers { panel_of }

fn grouped(lines: [(Int, Int, Speaker?)]) -> List<List<Int>> {
  chains_of(panel_of(lines)).map(chain => chain.balloons.map(balloon => balloon.line.id)).sorted()
}

expect grouped([]).is_empty()

test "one speaker's balloons are separate chains until they overlap" {
  expect grouped([(2000, 1000, :quince), (5400, 1000, :quince)]) == [[1], [2]]
}

test "a later balloon joins two chains, and leaves the other neighbor's out" {
  ends: List<(Int, Int, Speaker?)> = [(2000, 1000, :quince), (5400, 1000, :quince)]
  expect grouped(ends + [(9000, 1000, :bramble), (3700, 1000, :quince)]) == [[1, 2, 4], [3]]
}

test "two balloons that each overlap a third are in one chain" {
  panel = panel_of([
    (2000, 1000, :quince), (5400, 1000, :quince), (9000, 1000, :quince), (3700, 1000, :quince),
  ])
  expect chain_labels(panel.balloons) == [1, 1, 2, 1]
}
