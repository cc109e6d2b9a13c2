// Refusing a query's parameter that its route doesn't take. The library would ignore it, and the
// caller would get the wrong list with no warning.
import error
import url
import server/http { Request }
import server/owned

pub trait Names { const names: List<Text> }

// An input that refuses any parameter but T's. Inputs are read in order, so it goes first.
pub type Only<T: Names> {}

pub Only<T: Names> is http.Input {
  source = :request

  fn read(request: Request, _name: Str) -> Only<T> {
    for sent in url.parse_query(request.target().cut('?').1 else "") {
      if not T.names.has(sent.name) {
        refusal = error.bad_request("isn't a parameter of this route", code: "unknown_parameter")
        fail error.with_field(refusal, sent.name)
      }
    }

    Only<T> {}
  }
}

// Which page of a list is wanted. A page has up to 500 items.
pub type Paging = owned.Wanted<500>
pub owned.Wanted<most> is Names { names = ["limit", "after"] }
