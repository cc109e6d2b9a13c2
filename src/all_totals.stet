// The totals of all the manholes at once. Searching upstream from each would take minutes in a
// city, so each search goes on from that of a manhole which drains into it. That's still slow
// if very many manholes are each fed by two large, separate catchments.
part of drainage

// Has none for each manhole that's on a loop.
pub fn Network.all_totals(self) -> List<Int?> {
  claim result.size == @areas.size
  claim every manhole in 0..@areas.size { @is_total(manhole, result[manhole]) }

  var totals = List<Int?>.filled(@areas.size, none)
  var walk = Walk { is_upstream: List.filled(@areas.size, false) }
  order = @walking_order()
  for done, manhole in order {
    invariant walk.is_along(self)
    invariant every earlier in order[..done] { @is_total(earlier, totals[earlier]) }

    walk.back_up_for(self, manhole)
    total = walk.step_to(self, manhole)
    is_looped = @outflows.successors(manhole).any(next => walk.is_upstream[next])
    totals[manhole] = if is_looped { none } else { total }
  }

  totals
}

// Any order gives the same totals. This one goes down the longest way to each manhole, and then
// down each branch in turn, so that what's left to search is mostly the short side branches.
fn Network.walking_order(self) -> List<u32> {
  claim every manhole in result { manhole < @areas.size }
  claim every manhole in 0..@areas.size { result.has(u32(manhole)) }

  from_the_top = @outflows.postorder(List.filled_by(@areas.size, manhole => manhole)).reversed()
  var depths = List<Size>.filled(@areas.size, 0)
  for manhole in from_the_top {
    var deepest = 0
    for above in @inflows.successors(manhole) { deepest = max(deepest, depths[above] + 1) }

    depths[manhole] = deepest
  }

  longest_ways = @outflows.filter_edges((from, pipe) => depths[from] + 1 == depths[pipe.target])
  longest_ways.postorder(from_the_top.map(manhole => Int(manhole))).reversed()
}

// ## A walk downstream

// `found` is what's upstream of this manhole and wasn't upstream of the stop before it.
data Stop { manhole: Size, found: List<u32>, total: Int }

// Each stop drains into the next, and the marks are on the last one and all that's upstream of it.
data Walk { stops: List<Stop> = [], is_upstream: List<Bool> }

// Whether a manhole had been marked by the time of the first so many stops.
spec fn Network.is_passed(self, stops: [Stop], count: Int, other: Int) -> Bool {
  0 < count <= stops.size and drains_to(@links, other, stops[count - 1].manhole)
}

spec fn Walk.is_along(self, network: Network) -> Bool {
  count = network.areas.size
  @is_upstream.size == count
    and (every other in 0..count {
      @is_upstream[other] == network.is_passed(@stops, @stops.size, other)
    })
    and every at, stop in @stops {
      stop.total == network.area_through(stop.manhole)
        and (every other in stop.found { other < count })
        and every other in 0..count {
          network.is_passed(@stops, at, other)
            == (drains_to(network.links, other, stop.manhole) and not is_found(stop.found, other))
        }
    }
}

// Goes back until the last stop has a pipe into this manhole, or there's none left.
fn Walk.back_up_for(edit self, network: Network, manhole: Size) {
  require manhole < network.areas.size
  proved require @is_along(network)
  claim @is_along(network)
  claim if @stops.last() is some(stop) { drains_to(network.links, stop.manhole, manhole) }

  inflows = network.inflows.successors(manhole)
  while @stops.last() is some(stop) and not inflows.any(above => above == stop.manhole) {
    set_all(edit @is_upstream, stop.found, false)
    _ = @stops.pop()
  }

  prove if @stops.last() is some(stop) { drains_to(network.links, stop.manhole, manhole) } by {
    drains_along(network.links, Link { from: @stops[@stops.size - 1].manhole, to: manhole })
  }
}

// Returns the area of the manhole and all that's upstream of it, even if it's on a loop.
fn Walk.step_to(edit self, network: Network, manhole: Size) -> Int {
  require manhole < network.areas.size
  proved require @is_along(network)
  proved require if @stops.last() is some(stop) { drains_to(network.links, stop.manhole, manhole) }
  claim @is_along(network) and @stops.last()?.manhole == manhole
  claim result == network.area_through(manhole)

  spec (links, before) = (network.links, @is_upstream)

  prove every link in links {
    if before[link.to] { before[link.from] }
  } by {
    if before[link.to] { drains_through(links, link, @stops[@stops.size - 1].manhole) }
  }

  found = network.mark_upstream(manhole, edit @is_upstream)
  proof marks_add_up(network.areas, before, @is_upstream, found)
  spec earlier = @stops.last()?.total else 0
  prove earlier == marked_area(network.areas, before)
  total = (@stops.last()?.total else 0) + found.sum(other => network.areas[other])
  @stops.push(Stop { manhole, found, total })
  total
}

// ## Lemmas

spec fn marked_area(areas: [Area], marks: [Bool]) -> Int {
  range_list(0, areas.size).sum(other => if marks.get(other) == true { areas[other] } else { 0 })
}

// Marking more manholes, each of them once, adds just their areas.
proof fn marks_add_up(areas: [Area], before: [Bool], after: [Bool], found: [u32]) {
  require before.size == areas.size, after.size == areas.size
  require every other in found { other < areas.size and not before[other] }
  require every j in 0..found.size {
    every i in 0..j { found[i] != found[j] }
  }

  require every other in 0..areas.size { after[other] == (before[other] or is_found(found, other)) }
  claim marked_area(areas, before) + found.sum(other => areas[other]) == marked_area(areas, after)
  decreases found.size

  if found.last() is some(last) {
    without = after.with_item_at(last, false)
    marks_add_up(areas, before, without, found[..found.size - 1])
    sum_differs_at(
      range_list(0, areas.size),
      last,
      other => if after.get(other) == true { areas[other] } else { 0 },
      other => if without.get(other) == true { areas[other] } else { 0 },
    )
  }
}
