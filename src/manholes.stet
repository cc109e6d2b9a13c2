// Recording manholes, and reading them back.
import error
import json { Json }
import sql { Row }
import server/db { Page, Tx }
import server/http { Created, Patch, SignedIn }
import server/verbs { Verbs }
import ./access { Recorder }
import ./drainage { Area }
import ./fields { Code }
import ./grade { Elevation }
import ./parameters { Only, Paging }
import ./removals

pub fn add_routes(edit router: http.Router<Text>) {
  router.read("GET /manholes", list_manholes)
  router.read("GET /manholes/:code", show_manhole)
  router.change("POST /manholes", add_manhole)
  router.change("PATCH /manholes/:code", correct_manhole)
  router.change("DELETE /manholes/:code", remove_manhole)
}

pub data Manhole is Json { code: Code, rim_mm: Elevation, invert_mm: Elevation, area_m2: Area }
pub Manhole is Row { keyed_by = ["code"] }

fn Manhole.check_levels(self) {
  error.check(@invert_mm <= @rim_mm, "An invert can't be above its rim.", code: "invert_above_rim")
}

// A correction doesn't move a pipe's own invert, so the manhole has to go on holding each of those.
fn Manhole.check_own_inverts(self, edit tx: Tx) {
  outside = access.pipes().where_any([
    "upstream = {@code} and own_upstream_invert_mm not between {@invert_mm} and {@rim_mm}",
    "downstream = {@code} and own_downstream_invert_mm not between {@invert_mm} and {@rim_mm}",
  ])
  pipe = tx.one<Code>("select code from {outside} limit 1") else return

  // A code has only capitals, digits and a few marks, so it's safe in a reply and in the log.
  fail error.conflict(
    error.any_text("Pipe {pipe} has an own invert that would be outside this manhole."),
    code: "own_invert_outside",
  )
}

pub fn find(edit tx: Tx, code: Code) -> Manhole? { tx.find<Manhole>(access.manholes(), code) }

fn list_manholes(_: SignedIn<Text>, _: Only<Paging>, paging: Paging) -> Page<Manhole> {
  db.page<Manhole>(access.manholes(), "code", paging.page())
}

fn show_manhole(_: SignedIn<Text>, code: Code) -> Manhole {
  error.found(db.find<Manhole>(access.manholes(), code))
}

fn add_manhole(recorder: Recorder, edit tx: Tx, new: Manhole) -> Created<Manhole> {
  new.check_levels()
  if find(edit tx, new.code) is not none {
    fail error.conflict("A manhole has that code already.", code: "code_taken")
  }

  tx.insert(access.manholes_for(recorder), new)
  Created(new)
}

fn correct_manhole(recorder: Recorder, edit tx: Tx, code: Code, patch: Patch<Manhole>) -> Manhole {
  recorded = error.found(find(edit tx, code))
  corrected = patch.applied_to(recorded)
  error.check(corrected.code == code, "A manhole's code can't be changed.", code: "code_is_fixed")
  corrected.check_levels()
  corrected.check_own_inverts(edit tx)
  tx.save(access.manholes_for(recorder), recorded, corrected)
  corrected
}

fn remove_manhole(recorder: Recorder, edit tx: Tx, code: Code) {
  pipes = access.pipes().where("upstream = {code} or downstream = {code}")
  if tx.one<Code>("select code from {pipes} limit 1") is not none {
    fail error.conflict("Remove or move this manhole's pipes first.", code: "has_pipes")
  }

  removed = tx.execute_one<Manhole>(
    "delete from {access.manholes_for(recorder)} where code = {code} returning *"
  )
  removals.note(edit tx, recorder, :manhole, error.found(removed))
}
