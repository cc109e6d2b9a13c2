// Searches that an engineer keeps. Each is saved as its text, and run afresh on every request.
import error
import json { Json }
import sql { Row }
import server/db { Page, Tx }
import server/http { Created }
import server/verbs { Verbs }
import ./access { Analyst }
import ./fields { Name }
import ./parameters { Only, Paging }
import ./pipes { Graded }
import ./search { Search }

pub fn add_routes(edit router: http.Router<Text>) {
  router.query("GET /searches", list_searches)
  router.query("GET /searches/:id/pipes", run_search)
  router.change("POST /searches", save_search)
  router.change("DELETE /searches/:id", remove_search)
}

data NewSearch is Json { name: Name, filter: Text, sort: Text = "" }
data Saved is Json, Row { id: Int, name: Text, filter: Text, sort: Text }

fn list_searches(analyst: Analyst, edit tx: Tx, _: Only<Paging>, paging: Paging) -> Page<Saved> {
  tx.page<Saved>(access.searches_of(analyst), "name", paging.page())
}

fn run_search(
  analyst: Analyst,
  edit tx: Tx,
  _: Only<Paging>,
  id: Int,
  paging: Paging,
) -> Page<Graded> {
  saved = error.found(tx.find<Saved>(access.searches_of(analyst), id))
  search.results(edit tx, Search { filter: saved.filter, sort: saved.sort }, paging.page())
}

// An id from the table's counter would tell how many searches other people have saved. Six bytes
// are few enough for any JSON reader to keep exactly.
fn new_id() -> Int {
  var id = 0
  for byte in Random.bytes(6) { id = id * 256 + byte }
  id
}

fn save_search(analyst: Analyst, edit tx: Tx, new: NewSearch) -> Created<Saved> {
  search.validate(Search { filter: new.filter, sort: new.sort })
  saved = tx.execute_one<Saved>("""
    insert into {access.searches_of(analyst)} (id, name, filter, sort)
    values ({new_id()}, {new.name}, {new.filter}, {new.sort})
    on conflict (member_id, name) do nothing returning *
    """)
  Created(saved else fail error.conflict("You have a search of that name.", code: "name_taken"))
}

fn remove_search(analyst: Analyst, edit tx: Tx, id: Int) {
  tx.must_change("delete from {access.searches_of(analyst)} where id = {id}")
}
