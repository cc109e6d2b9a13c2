// Finding the loops. The graph library's own search for them is only tested, so this is Kosaraju's
// algorithm, made from the searches that are proved.
part of drainage

// Whether two manholes are the same, or on one loop.
pub spec fn drain_to_each_other(links: [Link], a: Int, b: Int) -> Bool {
  drains_to(links, a, b) and drains_to(links, b, a)
}

// Gives each manhole that's on a loop a number, which it shares with the others that water can
// reach from it and come back from. So loops that touch count as one.
pub fn Network.loop_numbers(self) -> List<Int?> {
  claim result.size == @areas.size
  claim every a in 0..@areas.size { (result[a] is not none) == is_on_loop(@links, a) }
  claim every a in 0..@areas.size {
    every b in 0..@areas.size {
      if result[a] is not none {
        (result[a] == result[b]) == drain_to_each_other(@links, a, b)
      }
    }
  }

  groups = @groups()
  var numbers = List<Int?>.filled(@areas.size, none)
  for done, link in @links {
    invariant every a in 0..@areas.size {
      if numbers[a] is some(number) { number == groups[a] and is_on_loop(@links, a) }
    }

    invariant every earlier in @links[..done] {
      if groups[earlier.from] == groups[earlier.to] { numbers[earlier.from] is not none }
    }

    if groups[link.from] == groups[link.to] { numbers[link.from] = groups[link.from] }
  }

  numbers
}

// Labels the manholes, so that two have the same label exactly when they drain to each other.
fn Network.groups(self) -> List<Int> {
  claim result.size == @areas.size
  claim every a in 0..@areas.size {
    every b in 0..@areas.size {
      (result[a] == result[b]) == drain_to_each_other(@links, a, b)
    }
  }

  count = @areas.size
  var labels = List.filled(count, 0), is_grouped = List.filled(count, false)
  var is_barred = List.filled(count, true)

  // Any order gives the same groups. In this one, all that's upstream of a group comes before it,
  // so no search strays outside its own group, and the time is linear.
  order = @outflows.postorder(List.filled_by(count, manhole => manhole)).reversed()
  for done, start in order {
    invariant every earlier in order[..done] { is_grouped[earlier] }
    invariant are_whole_groups(@links, labels, is_grouped)

    if is_grouped[start] { continue }

    group = @group_of(start, edit is_grouped, edit is_barred)
    set_all(edit labels, group, Int(start))
    set_all(edit is_grouped, group, true)
  }

  labels
}

// Whether the grouped manholes make up whole groups, each labeled by one of its own manholes.
spec fn are_whole_groups(links: [Link], labels: [Int], is_grouped: [Bool]) -> Bool {
  labels.size == is_grouped.size and every a in 0..labels.size {
    if is_grouped[a] {
      drain_to_each_other(links, a, labels[a]) and every b in 0..labels.size {
        (is_grouped[b] and labels[b] == labels[a]) == drain_to_each_other(links, a, b)
      }
    }
  }
}

// Returns the manholes that are both upstream and downstream of `start`. It leaves the marks as
// they were, and only takes them to save making new ones.
fn Network.group_of(
  self,
  start: Size,
  edit is_grouped: [Bool],
  edit is_barred: [Bool],
) -> List<u32> {
  require start < @areas.size, is_grouped.size == @areas.size, is_barred.size == @areas.size
  proved require every a in 0..@areas.size { is_barred[a] }
  proved require every a in 0..@areas.size {
    if drain_to_each_other(@links, a, start) { not is_grouped[a] }
  }

  claim is_grouped == old is_grouped and is_barred == old is_barred
  claim every a in result { a < @areas.size }
  claim every a in 0..@areas.size { result.has(u32(a)) == drain_to_each_other(@links, a, start) }

  proof drains_to_itself(@links, start)
  upstream = search(@inflows, start, edit is_grouped)
  prove every at in 0..upstream.size { drains_to(@links, upstream[at], start) }

  proof group_is_found_upstream(@links, @areas.size, upstream, start)

  set_all(edit is_barred, upstream, false)
  group = search(@outflows, start, edit is_barred)
  prove every at in 0..group.size { drains_to(@links, start, group[at]) } by {
    drains_to_found(@links, group, start, at)
  }

  proof group_is_found_downstream(@links, @areas.size, group, start)

  set_all(edit is_barred, upstream, true)
  group
}

// Returns what can be reached from `start` without entering a barred manhole.
fn search(flows: Graph, start: Size, edit is_barred: [Bool]) -> List<u32> {
  require start < flows.node_count, is_barred.size == flows.node_count
  proved require not is_barred[start]
  claim is_barred == old is_barred
  claim result.has(u32(start))
  claim every found in result { found < flows.node_count and not is_barred[found] }
  claim every found in result {
    every next in flows.successors(found) {
      next < flows.node_count and (is_barred[next] or result.has(next))
    }
  }

  claim every i in 0..result.size {
    result[i] == start or any j in 0..i { flows.successors(result[j]).has(result[i]) }
  }

  found = flows.mark_reached(edit is_barred, [start], (_, _) => true)
  set_all(edit is_barred, found, false)
  found
}

// ## Lemmas

proof fn drains_to_itself(links: [Link], manhole: Int) { claim drains_to(links, manhole, manhole) }

proof fn drains_on_within(links: [Link], from: Int, via: Int, to: Int, steps: Int) {
  require drains_within(links, from, via, steps), drains_to(links, via, to)
  claim drains_to(links, from, to)
  decreases steps

  if from != via {
    prove every link in links {
      if drains_within(links, link.to, via, steps - 1) { drains_to(links, link.from, to) }
    } by {
      drains_on_within(links, link.to, via, to, steps - 1)
      drains_through(links, link, to)
    }
  }
}

proof fn drains_on(links: [Link], from: Int, via: Int, to: Int) {
  about drains_to(links, from, via), drains_to(links, via, to)
  claim if drains_to(links, from, via) and drains_to(links, via, to) { drains_to(links, from, to) }

  prove every steps: Steps {
    if drains_within(links, from, via, steps.count) and drains_to(links, via, to) {
      drains_to(links, from, to)
    }
  } by {
    drains_on_within(links, from, via, to, steps.count)
  }
}

// The search finds nothing that isn't downstream, since each find has a pipe from an earlier one.
proof fn drains_to_found(links: [Link], found: [u32], start: Int, at: Int) {
  require 0 <= at < found.size
  require every i in 0..found.size {
    found[i] == start or any j in 0..i { links.has(Link { from: found[j], to: found[i] }) }
  }

  claim drains_to(links, start, found[at])
  decreases at

  prove every j in 0..at {
    if links.has(Link { from: found[j], to: found[at] }) { drains_to(links, start, found[at]) }
  } by {
    drains_to_found(links, found, start, j)
    drains_along(links, Link { from: found[j], to: found[at] })
  }
}

// Neither search misses any of the group, since a route between two of its manholes never leaves
// it.
proof fn group_is_found_upstream(links: [Link], count: Int, found: [u32], start: Int) {
  require is_found(found, start)
  require every link in links {
    if is_found(found, link.to) and drain_to_each_other(links, link.from, start) {
      is_found(found, link.from)
    }
  }

  claim every a in 0..count {
    if drain_to_each_other(links, a, start) { is_found(found, a) }
  }

  prove every a in 0..count {
    if drain_to_each_other(links, a, start) { is_found(found, a) }
  } by {
    prove every steps: Steps {
      if drains_within(links, a, start, steps.count) { is_found(found, a) }
    } by {
      route_is_found_upstream(links, found, start, a, steps.count)
    }
  }
}

proof fn route_is_found_upstream(links: [Link], found: [u32], start: Int, from: Int, steps: Int) {
  require is_found(found, start)
  require every link in links {
    if is_found(found, link.to) and drain_to_each_other(links, link.from, start) {
      is_found(found, link.from)
    }
  }

  require drains_to(links, start, from), drains_within(links, from, start, steps)
  claim is_found(found, from)
  decreases steps

  if from != start {
    prove every link in links {
      if link.from == from and drains_within(links, link.to, start, steps - 1) {
        is_found(found, link.to)
      }
    } by {
      drains_along(links, link)
      route_is_found_upstream(links, found, start, link.to, steps - 1)
    }
  }
}

proof fn group_is_found_downstream(links: [Link], count: Int, found: [u32], start: Int) {
  require is_found(found, start)
  require every link in links {
    if is_found(found, link.from) and drain_to_each_other(links, link.to, start) {
      is_found(found, link.to)
    }
  }

  claim every a in 0..count {
    if drain_to_each_other(links, a, start) { is_found(found, a) }
  }

  prove every a in 0..count {
    if drain_to_each_other(links, a, start) { is_found(found, a) }
  } by {
    prove every steps: Steps {
      if drains_within(links, start, a, steps.count) { is_found(found, a) }
    } by {
      route_is_found_downstream(links, found, start, start, a, steps.count)
    }
  }
}

proof fn route_is_found_downstream(
  links: [Link],
  found: [u32],
  start: Int,
  from: Int,
  to: Int,
  steps: Int,
) {
  require is_found(found, from)
  require every link in links {
    if is_found(found, link.from) and drain_to_each_other(links, link.to, start) {
      is_found(found, link.to)
    }
  }

  require drains_to(links, start, from),
    drains_within(links, from, to, steps),
    drains_to(links, to, start)
  claim is_found(found, to)
  decreases steps

  if from != to {
    prove every link in links {
      if link.from == from and drains_within(links, link.to, to, steps - 1) { is_found(found, to) }
    } by {
      drains_along(links, link)
      drains_on_within(links, link.to, to, start, steps - 1)
      route_is_found_downstream(links, found, start, link.to, to, steps - 1)
    }
  }
}
