// The report of a survey's loops.
part of survey

pub data Loop { manholes: List<Text> = [], pipes: List<Text> = [] }

// ## The rules

// Whether two manholes are the same, or on one loop.
spec fn Survey.flow_to_each_other(self, a: Str, b: Str) -> Bool {
  @flows_to(a, b) and @flows_to(b, a)
}

// Whether this has all the manholes and pipes of one loop, in the survey's order, and no others.
spec fn Survey.is_whole_loop(self, listed: Loop) -> Bool {
  first = listed.manholes.first() else return false
  @is_on_loop(first)
    and listed.manholes
      == @manholes
        .filter(manhole => @flow_to_each_other(first, manhole.code))
        .map(manhole => manhole.code)
    and listed.pipes
      == @pipes
        .filter(
          pipe => @flow_to_each_other(first, pipe.upstream)
            and @flow_to_each_other(first, pipe.downstream)
        )
        .map(pipe => pipe.code)
}

// Whether each loop is listed whole, and each manhole that's on a loop is in just one of them.
pub spec fn Survey.is_report(self, loops: [Loop]) -> Bool {
  (every listed in loops { @is_whole_loop(listed) })
    and (every manhole in @manholes {
      (any listed in loops { listed.manholes.has(manhole.code) }) == @is_on_loop(manhole.code)
    })
    and every i in 0..loops.size {
      every j in 0..i {
        every code in loops[i].manholes { not loops[j].manholes.has(code) }
      }
    }
}

// The report lists exactly the manholes that have no total.
pub proof fn every_missing_total_is_explained(survey: Survey, loops: [Loop], shown: Catchment) {
  require survey.is_report(loops), survey.is_right(shown)
  claim (shown.accumulated_area_m2 is none)
    == any listed in loops { listed.manholes.has(shown.code) }
}

// ## Making the report

pub fn Survey.loops(self) -> List<Loop>? {
  // The exception is the library's own test that each edge leads to a node.
  claim never panics except [graph.Graph.checked]
  claim (result is not none) == @is_sound()
  claim if result is some(loops) { @is_report(loops) }

  numbered = try @numbered()
  numbers = numbered.network.loop_numbers()
  proof numbers_fit(self, numbered.network, numbers)
  loops = @loops_by_number(numbered.network.links, numbers)
  proof makes_report(self, numbered.network, numbers, loops)
  loops.values()
}

spec fn Survey.manholes_numbered(self, numbers: [Int?], number: Int, count: Int) -> [Text] {
  require 0 <= count <= @manholes.size, count <= numbers.size

  range_list(0, count).filter(at => numbers[at] == number).map(at => @manholes[at].code)
}

spec fn is_within(link: Link, numbers: [Int?], number: Int) -> Bool {
  numbers.get(link.from) == some(some(number)) and numbers.get(link.to) == some(some(number))
}

spec fn Survey.pipes_numbered(
  self,
  links: [Link],
  numbers: [Int?],
  number: Int,
  count: Int,
) -> [Text] {
  require 0 <= count <= @pipes.size, count <= links.size

  range_list(0, count)
    .filter(at => is_within(links[at], numbers, number))
    .map(at => @pipes[at].code)
}

// Whether `loops` has the first so many manholes and pipes, each under the number of its loop.
spec fn Survey.are_by_number(
  self,
  links: [Link],
  numbers: [Int?],
  loops: Map<Int, Loop>,
  manhole_count: Int,
  pipe_count: Int,
) -> Bool {
  0 <= manhole_count <= @manholes.size
    and 0 <= pipe_count <= @pipes.size
    and numbers.size == @manholes.size
    and links.size == @pipes.size
    and (every at in 0..manhole_count {
      if numbers[at] is some(number) { loops.has(number) }
    })
    and every number, listed in loops {
      listed.manholes.size > 0
        and listed.manholes == @manholes_numbered(numbers, number, manhole_count)
        and listed.pipes == @pipes_numbered(links, numbers, number, pipe_count)
    }
}

fn Survey.loops_by_number(self, links: [Link], numbers: [Int?]) -> Map<Int, Loop> {
  require numbers.size == @manholes.size, links.size == @pipes.size
  proved require every link in links {
    0 <= link.from < numbers.size and 0 <= link.to < numbers.size
  }

  claim @are_by_number(links, numbers, result, @manholes.size, @pipes.size)

  var loops = Map<Int, Loop>()
  for at, manhole in @manholes {
    invariant @are_by_number(links, numbers, loops, at, 0)

    if numbers[at] is some(number) {
      loops.get_or_insert(number, Loop {}).manholes.push(manhole.code)
    }
  }

  for at, link in links {
    invariant @are_by_number(links, numbers, loops, @manholes.size, at)

    if numbers[link.from] is some(number) and numbers[link.to] == number {
      loops.get_or_insert(number, Loop {}).pipes.push(@pipes[at].code)
    }
  }

  loops
}

// ## Lemmas

// What `loop_numbers` claims, in terms of the codes.
spec fn Survey.are_loop_numbers(self, numbers: [Int?]) -> Bool {
  numbers.size == @manholes.size and every a in 0..numbers.size {
    (numbers[a] is not none) == @is_on_loop(@manholes[a].code) and every b in 0..numbers.size {
      if numbers[a] is not none {
        (numbers[a] == numbers[b]) == @flow_to_each_other(@manholes[a].code, @manholes[b].code)
      }
    }
  }
}

proof fn numbers_fit(survey: Survey, network: Network, numbers: [Int?]) {
  require survey.is_numbered_as(network), numbers.size == survey.manholes.size
  require every a in 0..numbers.size {
    (numbers[a] is not none) == drainage.is_on_loop(network.links, a)
  }

  require every a in 0..numbers.size {
    every b in 0..numbers.size {
      if numbers[a] is not none {
        (numbers[a] == numbers[b]) == drainage.drain_to_each_other(network.links, a, b)
      }
    }
  }

  claim survey.are_loop_numbers(numbers)

  prove every a in 0..numbers.size {
    every b in 0..numbers.size {
      drains_to(network.links, a, b)
        == survey.flows_to(survey.manholes[a].code, survey.manholes[b].code)
    }
  } by {
    same_flow(survey, network, a, b)
  }
}

// The manholes and pipes that have one number are a whole loop.
proof fn makes_whole_loop(
  survey: Survey,
  network: Network,
  numbers: [Int?],
  number: Int,
  listed: Loop,
) {
  require survey.is_numbered_as(network), survey.are_loop_numbers(numbers)
  require listed.manholes.size > 0,
    listed.manholes == survey.manholes_numbered(numbers, number, survey.manholes.size)
  require listed.pipes == survey.pipes_numbered(network.links, numbers, number, survey.pipes.size)
  claim survey.is_whole_loop(listed)
  claim every at in 0..numbers.size {
    listed.manholes.has(survey.manholes[at].code) == (numbers[at] == number)
  }

  claim every code in listed.manholes { survey.has_manhole(code) }

  first = listed.manholes[0]
  prove any at in 0..numbers.size { numbers[at] == number and survey.manholes[at].code == first }
  prove every at in 0..numbers.size {
    (numbers[at] == number) == survey.flow_to_each_other(first, survey.manholes[at].code)
  }

  prove every at in 0..survey.pipes.size {
    is_within(network.links[at], numbers, number)
      == (survey.flow_to_each_other(first, survey.pipes[at].upstream)
        and survey.flow_to_each_other(first, survey.pipes[at].downstream))
  }

  picks_the_same(
    survey.manholes,
    at => numbers.get(at) == some(some(number)),
    manhole => survey.flow_to_each_other(first, manhole.code),
    manhole => manhole.code,
  )
  picks_the_same(
    survey.pipes,
    at => network.links.get(at) is some(link) and is_within(link, numbers, number),
    pipe => survey.flow_to_each_other(first, pipe.upstream)
      and survey.flow_to_each_other(first, pipe.downstream),
    pipe => pipe.code,
  )
}

// Picking items by their places gives the same list as picking them by an equivalent test.
proof fn picks_the_same<T: Exact, R: Exact>(
  items: [T],
  by_place: fn(Int) -> Bool,
  by_item: fn(T) -> Bool,
  field: fn(T) -> R,
) {
  require every at in 0..items.size { by_place(at) == by_item(items[at]) }
  claim identical(
    range_list(0, items.size).filter(by_place).map(at => field(items[at])),
    items.filter(by_item).map(field),
  )

  prove every count in 0..=items.size {
    identical(
      range_list(0, count).filter(by_place).map(at => field(items[at])),
      items[..count].filter(by_item).map(field),
    )
  }
}

proof fn makes_report(survey: Survey, network: Network, numbers: [Int?], loops: Map<Int, Loop>) {
  require survey.is_numbered_as(network), survey.are_loop_numbers(numbers)
  require survey.are_by_number(
    network.links, numbers, loops, survey.manholes.size, survey.pipes.size,
  )
  claim survey.is_report(loops.entry_list().map(entry => entry.value))

  prove every number, listed in loops {
    survey.is_whole_loop(listed)
      and (every code in listed.manholes { survey.has_manhole(code) })
      and every at in 0..numbers.size {
        listed.manholes.has(survey.manholes[at].code) == (numbers[at] == number)
      }
  } by {
    makes_whole_loop(survey, network, numbers, number, listed)
  }
}
