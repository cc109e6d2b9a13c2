// The area that drains through each manhole, and the network's loops. Both are worked out for each
// request, from the whole network as it was at one moment.
import error
import json { Json }
import server/db { Page, Tx }
import server/http { Request, SignedIn }
import server/verbs { Verbs }
import ./access
import ./fields { Code }
import ./parameters { Only, Paging }
import ./stored_survey
import ./survey { Catchment, Loop, Node, Survey }

// These aren't `query` routes, so that they give their connection back before they compute.
pub fn add_routes(edit router: http.Router<Text>) {
  // Reading a city's rows can't go in `compute`, and takes about as long as the usual limit.
  router.with(http.Options { cpu: 2s }, group => {
    group.read("GET /catchments", list_catchments)
    group.read("GET /catchments/:code", show_catchment)
    group.read("GET /loops", list_loops)
  })
}

// ## Catchments

fn list_catchments(
  _: SignedIn<Text>,
  _: Only<Paging>,
  request: Request,
  paging: Paging,
) -> Page<Catchment> {
  claim if succeeds {
    any stored_survey.load(_) returned recorded {
      every shown in result.items { recorded.is_right(shown) }
    }
  }

  (page, recorded) = db.snapshot(tx => {
    (tx.page<Node>(access.manholes(), "code", paging.page()), stored_survey.load(edit tx))
  })

  codes = page.items.map(manhole => manhole.code)
  Page { items: catchments_in(recorded, codes, request), next: page.next }
}

fn show_catchment(_: SignedIn<Text>, request: Request, code: Code) -> Catchment {
  claim if succeeds {
    result.code == code
      and any stored_survey.load(_) returned recorded { recorded.is_right(result) }
  }

  recorded = db.snapshot(tx => {
    _ = error.found(tx.find<Node>(access.manholes(), code))
    stored_survey.load(edit tx)
  })

  catchments_in(recorded, [code], request)[0]
}

fn catchments_in(recorded: Survey, codes: [Text], request: Request) -> List<Catchment> {
  claim if succeeds {
    result.size == codes.size and every at in 0..codes.size {
      result[at].code == codes[at] and recorded.is_right(result[at])
    }
  }

  request.compute(() => recorded.catchments(codes) else stored_survey.unsound())
}

// ## Loops

data Loops is Json { items: List<Loop> }

fn list_loops(_: SignedIn<Text>, request: Request) -> Loops {
  claim if succeeds {
    any stored_survey.load(_) returned recorded { recorded.is_report(result.items) }
  }

  recorded = db.snapshot(tx => stored_survey.load(edit tx))
  Loops { items: request.compute(() => recorded.loops() else stored_survey.unsound()) }
}
