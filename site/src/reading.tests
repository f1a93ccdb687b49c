import ./cast { Speaker }
import ./panel_helpers { panel_of }

fn numbers_for(lines: [(Int, Int, Speaker?)]) -> List<Int> {
  reading_numbers(panel_of(lines).balloons)
}

fn mixups_for(lines: [(Int, Int, Speaker?)]) -> List<(Int, Int)> {
  mixups(panel_of(lines).lines(), numbers_for(lines)).map(mixup => (mixup.retort, mixup.prompt))
}

expect numbers_for([]).is_empty()

test "tiers are read from the top, and each from the left" {
  expect numbers_for([
    (9000, 3000, none), (3000, 3200, none), (9000, 900, none), (3000, 1000, none),
  ]) == [4, 3, 2, 1]
}

test "a balloon on the right is read first only if its middle is above the other's top" {
  expect numbers_for([(3000, 2000, none), (9000, 1400, none)]) == [1, 2]
  expect numbers_for([(3000, 2000, none), (9000, 1390, none)]) == [2, 1]
}

test "merged balloons are read together" {
  expect numbers_for([(3000, 1000, :quince), (9000, 1000, :bramble), (3300, 2000, :quince)])
    == [1, 3, 2]
  expect numbers_for([(3000, 1000, :quince), (9000, 1000, :bramble), (3300, 2500, :quince)])
    == [1, 2, 3]
}

test "a retort that's read first is a mix-up, with the latest line that it jumps" {
  expect mixups_for([(3000, 1000, :quince), (9000, 1000, :bramble)]).is_empty()
  expect mixups_for([(9000, 1000, :bramble), (3000, 1000, :quince)]) == [(1, 0)]
  expect mixups_for([(3000, 2500, :quince), (3000, 4000, :quince), (9000, 800, :bramble)])
    == [(2, 1)]
}

test "one speaker's own lines, and balloons with no tail, aren't retorts" {
  expect mixups_for([(9000, 1000, :quince), (3000, 1000, :quince)]).is_empty()
  expect mixups_for([(9000, 1000, :quince), (3000, 1000, none)]).is_empty()
}
