fn network(take areas: List<Area>, pipes: [(Int, Int)]) -> Network {
  Network.of(areas, pipes.map(((from, to)) => Link { from, to })) else panic("a bad test network")
}

fn Network.totals(self) -> List<Int?> {
  List.filled_by(@areas.size, manhole => @accumulated_area(manhole))
}

test "area adds up along a line, and a manhole with no pipes has its own" {
  expect network([1, 10, 100, 1000], [(0, 1), (1, 2)]).totals() == [1, 11, 111, 1000]
}

test "an area is counted once where branches rejoin, or two pipes run side by side" {
  expect network([1, 10, 100, 1000], [(0, 1), (0, 2), (1, 3), (2, 3)]).totals()
    == [1, 11, 101, 1111]
  expect network([1, 10], [(0, 1), (0, 1)]).totals() == [1, 11]
}

test "a manhole on a loop has no total, and one below it counts the loop once" {
  looped = network([1, 10, 100, 1000], [(0, 1), (1, 2), (2, 1), (2, 3)])
  expect looped.totals() == [1, none, none, 1111]
}

test "a pipe has to join manholes that exist" {
  expect Network.of([1, 10], [Link { from: 0, to: 2 }]) is none
}
