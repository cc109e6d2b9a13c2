// Refusing a query's parameter that its route doesn't take. The library would ignore it, and the
// caller would get the wrong list with no warning.
import error
import url
import server/http { Request }

pub trait Names { const names: List<Text> }

// An input that refuses any parameter but T's. Inputs are read in order, so it goes first.
pub type Only<T: Names> {}

pub Only<T: Names> is http.Input {
  source = :request

  fn read(request: Request, _name: Str) -> Only<T> {
    for sent in url.parse_query(request.target().cut('?').1 else "") {
      if not T.names.has(sent.name) {
        refusal = error.bad_request("isn't a parameter of this route", code: "unknown_parameter")
        fail error.with_field(refusal, sent.name)
      }
    }

    Only<T> {}
  }
}

// A list that only comes a page at a time.
pub type Paged {}
pub Paged is Names { names = ["limit", "after"] }
