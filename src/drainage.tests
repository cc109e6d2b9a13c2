fn network(take areas: List<Area>, pipes: [(Int, Int)]) -> Network {
  Network.of(areas, pipes.map(((from, to)) => Link { from, to })) else panic("a bad test network")
}

// Works them out one at a time and all at once, which have to agree.
fn Network.totals(self) -> List<Int?> {
  each_alone = List.filled_by(@areas.size, manhole => @one_total(manhole))
  expect @all_totals() == each_alone
  each_alone
}

test "area adds up along a line, and a manhole with no pipes has its own" {
  expect network([1, 10, 100, 1000], [(0, 1), (1, 2)]).totals() == [1, 11, 111, 1000]
}

test "an area is counted once where branches rejoin, or two pipes run side by side" {
  expect network([1, 10, 100, 1000], [(0, 1), (0, 2), (1, 3), (2, 3)]).totals()
    == [1, 11, 101, 1111]
  expect network([1, 10], [(0, 1), (0, 1)]).totals() == [1, 11]
}

test "a manhole on a loop has no total, and one below it counts the loop once" {
  looped = network([1, 10, 100, 1000], [(0, 1), (1, 2), (2, 1), (2, 3)])
  expect looped.totals() == [1, none, none, 1111]
}

test "a pipe has to join manholes that exist" {
  expect Network.of([1, 10], [Link { from: 0, to: 2 }]) is none
}

type Few = Int where 0 <= it < 6

// Whether one or more pipes lead from each manhole to each other, by Warshall's algorithm.
fn routes(pipes: [(Few, Few)]) -> [[Bool; 6]; 6] {
  var leads = [[false; 6]; 6]
  for (from, to) in pipes { leads[from][to] = true }
  for via in 0..6 {
    for from in 0..6 {
      for to in 0..6 {
        if leads[from][via] and leads[via][to] { leads[from][to] = true }
      }
    }
  }

  leads
}

test "two manholes share a loop exactly when each drains to the other" (pipes: List<(Few, Few)>) {
  drainage = network(List.filled(6, 1), pipes.map(((from, to)) => (Int(from), Int(to))))
  (numbers, leads) = (drainage.loop_numbers(), routes(pipes))
  for a in 0..6 {
    expect (numbers[a] is not none) == (drainage.one_total(a) is none)
    for b in 0..6 {
      expect (numbers[a] is not none and numbers[a] == numbers[b]) == (leads[a][b] and leads[b][a])
    }
  }
}

test "all the totals at once count each manhole upstream once" (pipes: List<(Few, Few)>) {
  areas: List<Area> = [1, 10, 100, 1000, 10_000, 100_000]

  // Most random networks are one big loop, so try each with fewer pipes too.
  for count in 0..=min(pipes.size, 12) {
    leads = routes(pipes[..count])
    totals = network(areas, pipes[..count].map(((from, to)) => (Int(from), Int(to)))).totals()
    for at in 0..6 {
      upstream = [0, 1, 2, 3, 4, 5].filter(other => other == at or leads[other][at])
      expect totals[at] == if leads[at][at] { none } else { upstream.sum(other => areas[other]) }
    }
  }
}

test "a network with no manholes has no totals" { expect network([], []).totals() == [] }

// A walk that came down the side streets, and not the trunk, would search the trunk again for each,
// and run out of time.
test "a trunk with 100,000 side streets is totalled quickly, however it's numbered" {
  (count, is_reversed) = (200_000, each(false, true))
  var pipes = List<(Int, Int)>()
  for trunk in 2..count by 2 { pipes.append([(trunk - 2, trunk), (trunk - 1, trunk)]) }
  if is_reversed {
    pipes = pipes.map(((from, to)) => (count - 1 - from, count - 1 - to))
  }

  totals = network(List.filled(count, 1), pipes).all_totals()
  expect totals[if is_reversed { 1 } else { count - 2 }] == count - 1
}
