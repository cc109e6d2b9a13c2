// The network as the crews recorded it, and the area that drains through each manhole. The claims
// here go by the recorded codes, areas and pipes, so they also cover the numbering for the graph.
must only panic explicitly

import graph
import json { Json }
import sql { Row }
import ./drainage { Area, Link, Network, Steps, drains_to, drains_within }

part loop_report

pub data Node { code: Text, area_m2: Area }
pub Node is Row { keyed_by = ["code"] }
pub data Edge is Row { code: Text, upstream: Text, downstream: Text }
pub data Survey { manholes: List<Node>, pipes: List<Edge> }

// ## The rules

pub spec fn Survey.has_manhole(self, code: Str) -> Bool {
  any manhole in @manholes { manhole.code == code }
}

// Whether it fits in a Graph, and each code names one manhole, which the database's keys ensure.
pub spec fn Survey.is_sound(self) -> Bool {
  @manholes.size <= 1 << 30
    and @pipes.size <= 1 << 30
    and @manholes.all_distinct(manhole => manhole.code)
    and every pipe in @pipes {
      @has_manhole(pipe.upstream) and @has_manhole(pipe.downstream)
    }
}

// Whether water can get from one manhole to another through at most `steps` pipes.
spec fn Survey.flows_within(self, from: Str, to: Str, steps: Int) -> Bool {
  decreases steps

  from == to
    or (steps > 0 and any pipe in @pipes {
      pipe.upstream == from and @flows_within(pipe.downstream, to, steps - 1)
    })
}

// Whether `from` is `to`, or is upstream of it.
pub spec fn Survey.flows_to(self, from: Str, to: Str) -> Bool {
  any steps: Steps { @flows_within(from, to, steps.count) }
}

// Whether water that leaves a manhole can come back to it.
pub spec fn Survey.is_on_loop(self, code: Str) -> Bool {
  any pipe in @pipes { pipe.upstream == code and @flows_to(pipe.downstream, code) }
}

// The area of the manhole and of each one upstream of it, counted once.
pub spec fn Survey.area_through(self, code: Str) -> Int {
  @manholes.sum(other => if @flows_to(other.code, code) { other.area_m2 } else { 0 })
}

// Whether this is the manhole's total, or is none because it's on a loop.
pub spec fn Survey.is_total(self, code: Str, total: Int?) -> Bool {
  if total is some(area) {
    not @is_on_loop(code) and area == @area_through(code)
  } else {
    @is_on_loop(code)
  }
}

pub data Catchment { code: Text, area_m2: Area, accumulated_area_m2: Int?, is_on_loop: Bool }
pub Catchment is Json { writes_null = true }

// Whether this has a manhole's own area, and its total unless it's on a loop.
pub spec fn Survey.is_right(self, shown: Catchment) -> Bool {
  (any manhole in @manholes {
    manhole.code == shown.code and manhole.area_m2 == shown.area_m2
  })
    and shown.is_on_loop == @is_on_loop(shown.code)
    and @is_total(shown.code, shown.accumulated_area_m2)
}

// ## Catchments

// This searches once for each code, so it's for one manhole or a page of them. Picking those out of
// `totals` would make even one total time out, on the shape of network that's slow to rank.
pub fn Survey.catchments(self, codes: [Text]) -> List<Catchment>? {
  claim never panics
  claim (result is not none) == (@is_sound() and every code in codes { @has_manhole(code) })
  claim if result is some(shown) {
    shown.size == codes.size
      and every at in 0..codes.size { shown[at].code == codes[at] and @is_right(shown[at]) }
  }

  numbered = try @numbered()
  var shown = List<Catchment>()
  for code in codes {
    number = try numbered.numbers.get(code)
    shown.push(@catchment(numbered.network, number))
  }

  shown
}

fn Survey.catchment(self, network: Network, number: Size) -> Catchment {
  require number < @manholes.size, number < network.areas.size
  proved require @is_numbered_as(network)
  claim result.code == @manholes[number].code and @is_right(result)

  manhole = @manholes[number]
  total = network.one_total(number)
  proof same_area(self, network, number)
  Catchment {
    code: manhole.code,
    area_m2: manhole.area_m2,
    accumulated_area_m2: total,
    is_on_loop: total is none,
  }
}

// ## Every total at once

// Each manhole's total, by its code. For more than a page, this is far quicker than `catchments`.
pub fn Survey.totals(self) -> Map<Text, Int?>? {
  claim (result is not none) == @is_sound()
  claim if result is some(totals) {
    (every manhole in @manholes { totals.has(manhole.code) })
      and every code, total in totals { @has_manhole(code) and @is_total(code, total) }
  }

  numbered = try @numbered()
  var totals = Map<Text, Int?>()
  for number, total in numbered.network.all_totals() {
    invariant every manhole in @manholes[..number] { totals.has(manhole.code) }
    invariant every code, earlier in totals { @has_manhole(code) and @is_total(code, earlier) }

    proof same_total(self, numbered.network, number, total)
    totals[@manholes[number].code] = total
  }

  totals
}

// ## Numbering

// A manhole's number in the network is its place in the survey, and so is a pipe's.
pub spec fn Survey.is_numbered_as(self, network: Network) -> Bool {
  @manholes.all_distinct(manhole => manhole.code)
    and network.areas.size == @manholes.size
    and network.links.size == @pipes.size
    and (every at in 0..@manholes.size { network.areas[at] == @manholes[at].area_m2 })
    and every at in 0..@pipes.size {
      @manholes[network.links[at].from].code == @pipes[at].upstream
        and @manholes[network.links[at].to].code == @pipes[at].downstream
    }
}

pub data Numbered { network: Network, numbers: Map<Text, Size> }

pub fn Survey.numbered(self) -> Numbered? {
  claim (result is not none) == @is_sound()
  claim if result is some(numbered) {
    @is_numbered_as(numbered.network)
      and (every manhole in @manholes { numbered.numbers.has(manhole.code) })
      and every code, number in numbered.numbers {
        number < @manholes.size and @manholes[number].code == code
      }
  }

  if @manholes.size > 1 << 30 { return none }
  var numbers = Map<Text, Size>()
  for number, manhole in @manholes {
    invariant every at in 0..number { numbers.get(@manholes[at].code) == at }
    invariant every code, at in numbers { at < number and @manholes[at].code == code }

    if numbers.put(manhole.code, number) is not none { return none }
  }

  var links = List<Link>()
  for done, pipe in @pipes {
    invariant links.size == done
    invariant every at in 0..done {
      numbers.get(@pipes[at].upstream) == links[at].from
        and numbers.get(@pipes[at].downstream) == links[at].to
    }

    links.push(Link { from: try numbers.get(pipe.upstream), to: try numbers.get(pipe.downstream) })
  }

  network = try Network.of(@manholes.map(manhole => manhole.area_m2), links)
  Numbered { network, numbers }
}

// ## Lemmas
// Water flows between two codes exactly when it drains between their numbers.

proof fn same_steps(survey: Survey, network: Network, from: Int, to: Int, steps: Int) {
  require survey.is_numbered_as(network)
  require 0 <= from < survey.manholes.size, 0 <= to < survey.manholes.size
  claim drains_within(network.links, from, to, steps)
    == survey.flows_within(survey.manholes[from].code, survey.manholes[to].code, steps)
  decreases steps

  if steps > 0 {
    prove every at in 0..survey.pipes.size {
      drains_within(network.links, network.links[at].to, to, steps - 1)
        == survey.flows_within(survey.pipes[at].downstream, survey.manholes[to].code, steps - 1)
    } by {
      same_steps(survey, network, network.links[at].to, to, steps - 1)
    }
  }
}

proof fn same_flow(survey: Survey, network: Network, from: Int, to: Int) {
  require survey.is_numbered_as(network)
  require 0 <= from < survey.manholes.size, 0 <= to < survey.manholes.size
  claim drains_to(network.links, from, to)
    == survey.flows_to(survey.manholes[from].code, survey.manholes[to].code)

  prove every steps: Steps {
    drains_within(network.links, from, to, steps.count)
      == survey.flows_within(survey.manholes[from].code, survey.manholes[to].code, steps.count)
  } by {
    same_steps(survey, network, from, to, steps.count)
  }
}

proof fn same_area(survey: Survey, network: Network, number: Int) {
  require survey.is_numbered_as(network), 0 <= number < survey.manholes.size
  claim survey.area_through(survey.manholes[number].code) == network.area_through(number)

  prove every other in 0..survey.manholes.size {
    drains_to(network.links, other, number)
      == survey.flows_to(survey.manholes[other].code, survey.manholes[number].code)
  } by {
    same_flow(survey, network, other, number)
  }
}

proof fn same_total(survey: Survey, network: Network, number: Int, total: Int?) {
  require survey.is_numbered_as(network), 0 <= number < survey.manholes.size
  require network.is_total(number, total)
  claim survey.is_total(survey.manholes[number].code, total)

  prove every at in 0..survey.pipes.size {
    drains_to(network.links, network.links[at].to, number)
      == survey.flows_to(survey.pipes[at].downstream, survey.manholes[number].code)
  } by {
    same_flow(survey, network, network.links[at].to, number)
  }
}
