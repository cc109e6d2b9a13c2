// The area that drains through each manhole, and the network's loops. Both are worked out for each
// request, from the whole network as it was at one moment.
import error
import json { Json }
import sql { Row }
import server/db { Page, Tx }
import server/http { Request, SignedIn }
import server/owned
import server/verbs { Verbs }
import ./access
import ./drainage { Area, Link, Network }
import ./fields { Code }

// These aren't `query` routes, so that they give their connection back before they compute.
pub fn add_routes(edit router: http.Router<Text>) {
  // Reading a city's rows can't go in `compute`, and takes about as long as the usual limit.
  router.with(http.Options { cpu: 2s }, group => {
    group.read("GET /catchments", list_catchments)
    group.read("GET /catchments/:code", show_catchment)
    group.read("GET /loops", list_loops)
  })
}

data Node { code: Text, area_m2: Area }
Node is Row { keyed_by = ["code"] }
data Edge is Row { code: Text, upstream: Text, downstream: Text }
data Survey { manholes: List<Node>, pipes: List<Edge> }

fn load(edit tx: Tx) -> Survey {
  Survey {
    manholes: tx.all<Node>("select code, area_m2 from {access.manholes()} order by code"),
    pipes: tx.all<Edge>("select code, upstream, downstream from {access.pipes()} order by code"),
  }
}

// A manhole's number in `network` is its place in the survey.
type Numbered { network: Network, numbers: Map<Text, Size> }

fn Survey.numbered(self) -> Numbered {
  var numbers = Map<Text, Size>()
  for number, manhole in @manholes { numbers[manhole.code] = number }

  links = @pipes.map(pipe => Link {
    from: number_in(numbers, pipe.upstream),
    to: number_in(numbers, pipe.downstream),
  })

  network = Network.of(@manholes.map(manhole => manhole.area_m2), links)
    else panic("every link joins two numbered manholes")
  Numbered { network, numbers }
}

fn number_in(numbers: Map<Text, Size>, code: Str) -> Size {
  numbers.get(code) else panic("a manhole that's named is in the same snapshot")
}

// ## Catchments

data Catchment { code: Text, area_m2: Area, accumulated_area_m2: Int?, is_on_loop: Bool }
Catchment is Json { writes_null = true }

fn Numbered.catchment(self, manhole: Node) -> Catchment {
  total = @network.accumulated_area(number_in(@numbers, manhole.code))
  Catchment {
    code: manhole.code,
    area_m2: manhole.area_m2,
    accumulated_area_m2: total,
    is_on_loop: total is none,
  }
}

fn list_catchments(
  _: SignedIn<Text>,
  request: Request,
  paging: owned.Wanted<500>,
) -> Page<Catchment> {
  (page, survey) = db.snapshot(tx => {
    (tx.page<Node>(access.manholes(), "code", paging.page()), load(edit tx))
  })

  items = request.compute(() => {
    numbered = survey.numbered()
    page.items.map(manhole => numbered.catchment(manhole))
  })

  Page { items, next: page.next }
}

fn show_catchment(_: SignedIn<Text>, request: Request, code: Code) -> Catchment {
  (manhole, survey) = db.snapshot(tx => {
    (error.found(tx.find<Node>(access.manholes(), code)), load(edit tx))
  })

  request.compute(() => survey.numbered().catchment(manhole))
}

// ## Loops

data Loop { manholes: List<Text> = [], pipes: List<Text> = [] }
data Loops is Json { items: List<Loop> }

fn Survey.loops(self) -> List<Loop> {
  network = @numbered().network
  loop_numbers = network.loop_numbers()
  var loops = Map<Int, Loop>()
  for at, manhole in @manholes {
    if loop_numbers[at] is some(number) {
      loops.get_or_insert(number, Loop {}).manholes.push(manhole.code)
    }
  }

  for at, link in network.links {
    if loop_numbers[link.from] is some(number) and loop_numbers[link.to] == number {
      loops.get_or_insert(number, Loop {}).pipes.push(@pipes[at].code)
    }
  }

  loops.values()
}

fn list_loops(_: SignedIn<Text>, request: Request) -> Loops {
  survey = db.snapshot(tx => load(edit tx))
  Loops { items: request.compute(() => survey.loops()) }
}
