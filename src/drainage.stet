// The drainage graph: how much area drains through a manhole, and where the pipes form loops.
// Manholes are numbered from 0.
must only panic explicitly

import graph { Graph }

part all_totals, loop_search

pub type Area = Int where 0 <= it <= 1_000_000_000  // square metres

pub data Link { from: Int, to: Int }

// Whether water can get from one manhole to another through at most `steps` pipes.
pub spec fn drains_within(links: [Link], from: Int, to: Int, steps: Int) -> Bool {
  decreases steps

  from == to
    or (steps > 0 and any link in links {
      link.from == from and drains_within(links, link.to, to, steps - 1)
    })
}

pub spec data Steps { count: Int }

// Whether `from` is `to`, or is upstream of it.
pub spec fn drains_to(links: [Link], from: Int, to: Int) -> Bool {
  any steps: Steps { drains_within(links, from, to, steps.count) }
}

// Whether water that leaves a manhole can come back to it.
pub spec fn is_on_loop(links: [Link], manhole: Int) -> Bool {
  any link in links { link.from == manhole and drains_to(links, link.to, manhole) }
}

pub type Network {
  pub readonly areas: List<Area>,
  pub readonly links: List<Link>,
  inflows: Graph,   // It leads from each manhole to those whose pipes enter it.
  outflows: Graph,  // It leads the other way.
}
  claim @inflows.node_count == @areas.size
  claim every link in @links { 0 <= link.from < @areas.size and 0 <= link.to < @areas.size }
  claim every link in @links { @inflows.successors(link.to).has(u32(link.from)) }
  claim every to in 0..@areas.size {
    every from in @inflows.successors(to) { @links.has(Link { from, to }) }
  }
  claim @outflows.node_count == @areas.size
  claim every link in @links { @outflows.successors(link.from).has(u32(link.to)) }
  claim every from in 0..@areas.size {
    every to in @outflows.successors(from) { @links.has(Link { from, to }) }
  }

// Returns none if a link names a manhole that has no area, or the network is too large for a Graph.
pub fn Network.of(take areas: List<Area>, take links: List<Link>) -> Network? {
  spec count = (old areas).size
  claim (result is not none)
    == (count <= 1 << 30
      and (old links).size <= 1 << 30
      and every link in old links { 0 <= link.from < count and 0 <= link.to < count })
  claim if result is some(network) { network.areas == old areas and network.links == old links }

  inflows = try Graph.from_edges(areas.size, links.map(link => (link.to, link.from)))
  outflows = try Graph.from_edges(areas.size, links.map(link => (link.from, link.to)))
  Network { areas, links, inflows, outflows }
}

// ## Totals

// The area of the manhole and of each one upstream of it, counted once.
pub spec fn Network.area_through(self, manhole: Int) -> Int {
  range_list(0, @areas.size)
    .sum(other => if drains_to(@links, other, manhole) { @areas[other] } else { 0 })
}

// Whether this is the manhole's total, or is none because it's on a loop.
pub spec fn Network.is_total(self, manhole: Int, total: Int?) -> Bool {
  if total is some(area) {
    not is_on_loop(@links, manhole) and area == @area_through(manhole)
  } else {
    is_on_loop(@links, manhole)
  }
}

// Searches upstream from one manhole, and returns none if it's on a loop. That's one pass over the
// network whatever its shape, where `all_totals` can take a pass for each manhole.
pub fn Network.one_total(self, manhole: Size) -> Int? {
  require manhole < @areas.size
  claim @is_total(manhole, result)

  is_upstream = @catchment_of(manhole)
  if @links.any(link => link.from == manhole and is_upstream[link.to]) { return none }

  var total = 0
  for other, area in @areas {
    if is_upstream[other] { total += area }
  }

  total
}

// Marks the manhole and all that are upstream of it. A mark is set once, however many ways lead
// there, which is why branches that rejoin aren't counted twice.
fn Network.catchment_of(self, manhole: Size) -> List<Bool> {
  require manhole < @areas.size
  claim result.size == @areas.size
  claim every other in 0..@areas.size { result[other] == drains_to(@links, other, manhole) }

  var is_upstream = List.filled(@areas.size, false)
  _ = @mark_upstream(manhole, edit is_upstream)
  is_upstream
}

// Goes on from an earlier search, whose marks are all upstream of this manhole. Returns the new
// ones.
fn Network.mark_upstream(self, manhole: Size, edit is_upstream: [Bool]) -> List<u32> {
  require manhole < @areas.size, is_upstream.size == @areas.size
  proved require every other in 0..@areas.size {
    if is_upstream[other] { drains_to(@links, other, manhole) }
  }

  proved require every link in @links {
    if is_upstream[link.to] { is_upstream[link.from] }
  }

  claim is_upstream.size == @areas.size
  claim every other in 0..@areas.size { is_upstream[other] == drains_to(@links, other, manhole) }
  claim every other in result { other < @areas.size and not (old is_upstream)[other] }
  claim every j in 0..result.size {
    every i in 0..j { result[i] != result[j] }
  }

  claim every other in 0..@areas.size {
    is_upstream[other] == ((old is_upstream)[other] or is_found(result, other))
  }

  found = @inflows.mark_reached(edit is_upstream, [manhole], (_, _) => true)
  prove every at in 0..found.size { drains_to(@links, found[at], manhole) } by {
    found_drains_to(@links, found, manhole, at)
  }

  prove every other in 0..@areas.size {
    if drains_to(@links, other, manhole) { is_upstream[other] }
  } by {
    prove every steps: Steps {
      if drains_within(@links, other, manhole, steps.count) { is_upstream[other] }
    } by {
      upstream_is_marked(@links, is_upstream, other, manhole, steps.count)
    }
  }

  found
}

// ## For the searches of both totals and loops

spec fn is_found(found: [u32], manhole: Int) -> Bool {
  any each in found { each == manhole }
}

fn set_all<T: Plain + Equal>(edit items: [T], places: [u32], value: T) {
  proved require every place in places { place < items.size }
  claim items.size == old items.size
  claim every place in places { identical(items[place], value) }
  claim every at in 0..items.size {
    identical(items[at], (old items)[at]) or any place in places { place == at }
  }

  for place in places { items[place] = value }
}

// ## Lemmas

proof fn some_steps_suffice(links: [Link], from: Int, to: Int, steps: Steps) {
  require drains_within(links, from, to, steps.count)
  claim drains_to(links, from, to)
}

proof fn drains_through(links: [Link], link: Link, to: Int) {
  require links.has(link), drains_to(links, link.to, to)
  claim drains_to(links, link.from, to)

  prove every steps: Steps {
    if drains_within(links, link.to, to, steps.count) { drains_to(links, link.from, to) }
  } by {
    some_steps_suffice(links, link.from, to, Steps { count: max(steps.count, 0) + 1 })
  }
}

proof fn drains_along(links: [Link], link: Link) {
  require links.has(link)
  claim drains_to(links, link.from, link.to)

  drains_through(links, link, link.to)
}

// The search finds nothing that isn't upstream, since each find has a pipe to an earlier one.
proof fn found_drains_to(links: [Link], found: [u32], manhole: Int, at: Int) {
  require 0 <= at < found.size
  require every i in 0..found.size {
    found[i] == manhole or any j in 0..i { links.has(Link { from: found[i], to: found[j] }) }
  }

  claim drains_to(links, found[at], manhole)
  decreases at

  if found[at] != manhole {
    prove every j in 0..at {
      if links.has(Link { from: found[at], to: found[j] }) { drains_to(links, found[at], manhole) }
    } by {
      found_drains_to(links, found, manhole, j)
      drains_through(links, Link { from: found[at], to: found[j] }, manhole)
    }
  }
}

// The search misses nothing, since no pipe enters the marked manholes from outside them.
proof fn upstream_is_marked(links: [Link], marks: [Bool], from: Int, to: Int, steps: Int) {
  require 0 <= from < marks.size, 0 <= to < marks.size, marks[to]
  require every link in links {
    0 <= link.from < marks.size
      and 0 <= link.to < marks.size
      and (marks[link.from] or not marks[link.to])
  }

  require drains_within(links, from, to, steps)
  claim marks[from]
  decreases steps

  if from != to {
    prove every link in links {
      if drains_within(links, link.to, to, steps - 1) { marks[link.to] }
    } by {
      upstream_is_marked(links, marks, link.to, to, steps - 1)
    }
  }
}
