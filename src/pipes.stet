// Recording pipes, and showing each with its slope and flag. Neither is stored, so they can't fall
// behind a corrected invert or a new minimum grade.
import error
import format { Flat }
import json { Json }
import sql { Row }
import server/db { Tx }
import server/http { Created, Patch, SignedIn }
import server/verbs { Verbs }
import ./access { Recorder }
import ./fields { Code, Name }
import ./grade { Diameter, Elevation, Flag, Length, Minimum, Profile, Slope }
import ./manholes
import ./removals
import ./text_match

pub fn add_routes(edit router: http.Router<Text>) {
  router.query("GET /pipes/:code", show_pipe)
  router.change("POST /pipes", add_pipe)
  router.change("PATCH /pipes/:code", correct_pipe)
  router.change("DELETE /pipes/:code", remove_pipe)
}

// ## What a crew records

pub data Pipe {
  code: Code,
  upstream: Code,
  downstream: Code,
  length_mm: Length,
  diameter_mm: Diameter?,
  material: Name?,
  street: Name?,

  // For an end that's above its manhole's floor. An end that has none is at the manhole's invert.
  own_upstream_invert_mm: Elevation? = none,
  own_downstream_invert_mm: Elevation? = none,
}

pub Pipe is Json { writes_null = true }
pub Pipe is Row

// Searches compare the keys, so that PVC and pvc are one material, as are names that look the same.
data Stored { pipe: Pipe, material_key: Text?, street_key: Text? }
Stored is Row { keyed_by = ["code"] }

fn Stored.of(pipe: Pipe) -> Stored {
  Stored {
    pipe,
    material_key: pipe.material.map(name => text_match.key_of(name)),
    street_key: pipe.street.map(name => text_match.key_of(name)),
  }
}

// ## What's worked out from it

// All that a pipe is judged by. One statement reads it, so it's all of one moment.
pub data Measured {
  pipe: Pipe,
  upstream_invert_mm: Elevation,
  downstream_invert_mm: Elevation,
  minimum_permille: Minimum,
}

pub Measured is Row { keyed_by = ["code"] }

// `width_bucket` counts the minimums that start at or below the diameter, and if that's 0 or null
// it picks none. Those lists are read once for the statement, where a subquery for each pipe would
// make a city's search far slower.
pub fn measured() -> sql.Rows<Measured> {
  """
    select pipe.*,
      coalesce(own_upstream_invert_mm, above.invert_mm) as upstream_invert_mm,
      coalesce(own_downstream_invert_mm, below.invert_mm) as downstream_invert_mm,
      coalesce(permilles[width_bucket(diameter_mm, diameters)], town_permille) as minimum_permille
    from {access.pipes()}
    join {access.manholes()} above on above.code = pipe.upstream
    join {access.manholes()} below on below.code = pipe.downstream
    cross join (
      select (select permille from {access.minimum_grade()}) as town_permille,
        array(select from_diameter_mm from {access.by_diameter()} order by 1) as diameters,
        array(select permille from {access.by_diameter()} order by from_diameter_mm) as permilles
    ) minimums
    """
}

pub type Graded {
  pub readonly pipe: Flat<Pipe>,
  pub readonly upstream_invert_mm: Elevation,
  pub readonly downstream_invert_mm: Elevation,
  pub readonly slope_permille: Slope,
  pub readonly flag: Flag,
  pub readonly minimum_permille: Minimum,
  pub readonly shortfall_mm: Int,
}
  // Whichever route shows a pipe, its slope and a reverse flag agree with the inverts beside them.
  claim @slope_permille.units
    == (@upstream_invert_mm - @downstream_invert_mm) * 1000 * 10_000 / @pipe.value.length_mm
  claim @slope_permille.units.sign() == (@upstream_invert_mm - @downstream_invert_mm).sign()
  claim (@flag == :reverse) == (@downstream_invert_mm > @upstream_invert_mm)

  // No pipe is sent for repair with nothing to mend, and none is passed while it falls short.
  claim (@flag != :ok) == (@shortfall_mm > 0)

pub Graded is Json

pub fn Measured.graded(self) -> Graded {
  // What's shown is what was measured, so Graded's claims on the slope and on a reverse flag also
  // catch inverts that are passed the wrong way round.
  claim result.pipe.value == @pipe
  claim result.upstream_invert_mm == @upstream_invert_mm
  claim result.downstream_invert_mm == @downstream_invert_mm
  claim result.minimum_permille == @minimum_permille

  spec fall = @upstream_invert_mm - @downstream_invert_mm
  spec least = @minimum_permille.units * @pipe.length_mm
  claim (result.flag == :flat) == (0 <= fall * 1000 * 10_000 < least)
  claim (result.flag != :ok) == (fall * 1000 * 10_000 < least)
  claim result.shortfall_mm >= 0 and (fall + result.shortfall_mm) * 1000 * 10_000 >= least
  claim result.shortfall_mm == 0 or (fall + result.shortfall_mm - 1) * 1000 * 10_000 < least

  profile = Profile {
    upstream_invert: @upstream_invert_mm,
    downstream_invert: @downstream_invert_mm,
    length: @pipe.length_mm,
  }

  Graded {
    pipe: Flat { value: @pipe },
    upstream_invert_mm: @upstream_invert_mm,
    downstream_invert_mm: @downstream_invert_mm,
    slope_permille: profile.slope(),
    flag: profile.flag(@minimum_permille),
    minimum_permille: @minimum_permille,
    shortfall_mm: profile.shortfall(@minimum_permille),
  }
}

// ## Routes

fn graded_pipe(edit tx: Tx, code: Code) -> Graded {
  error.found(tx.find<Measured>(measured(), code)).graded()
}

fn check_ends(edit tx: Tx, pipe: Pipe) {
  error.check(
    pipe.upstream != pipe.downstream,
    "A pipe joins two different manholes.",
    code: "same_manhole",
  )
  check_end(edit tx, :upstream, pipe.upstream, pipe.own_upstream_invert_mm)
  check_end(edit tx, :downstream, pipe.downstream, pipe.own_downstream_invert_mm)
}

type End = upstream | downstream

fn check_end(edit tx: Tx, end: End, code: Code, own_invert: Elevation?) {
  manhole = manholes.find(edit tx, code)
    else fail error.bad_request("The {end} manhole isn't recorded.", code: "unknown_manhole")

  if own_invert is some(invert) {
    error.check(
      manhole.invert_mm <= invert <= manhole.rim_mm,
      "The own {end} invert has to be from its manhole's invert up to its rim.",
      code: "own_invert_outside",
    )
  }
}

// An own invert was measured in one manhole, so it can't follow its end to another unless it's sent
// again.
fn check_moved_ends(recorded: Pipe, patch: Patch<Pipe>) {
  corrected = patch.applied_to(recorded)

  // This has only the own inverts that the patch sends, so any other in `corrected` was kept.
  sent = patch.applied_to(Pipe {
    ..recorded,
    own_upstream_invert_mm: none,
    own_downstream_invert_mm: none,
  })

  keeps_upstream = corrected.own_upstream_invert_mm != sent.own_upstream_invert_mm
  keeps_downstream = corrected.own_downstream_invert_mm != sent.own_downstream_invert_mm
  if (keeps_upstream and corrected.upstream != recorded.upstream)
      or (keeps_downstream and corrected.downstream != recorded.downstream) {
    fail error.bad_request(
      "To move an end that has its own invert, send that own invert too, as a number or null.",
      code: "own_invert_needed",
    )
  }
}

fn show_pipe(_: SignedIn<Text>, edit tx: Tx, code: Code) -> Graded { graded_pipe(edit tx, code) }

fn add_pipe(recorder: Recorder, edit tx: Tx, new: Pipe) -> Created<Graded> {
  check_ends(edit tx, new)
  if tx.find<Stored>(access.pipes(), new.code) is not none {
    fail error.conflict("A pipe has that code already.", code: "code_taken")
  }

  tx.insert(access.pipes_for(recorder), Stored.of(new))
  Created(graded_pipe(edit tx, new.code))
}

fn correct_pipe(recorder: Recorder, edit tx: Tx, code: Code, patch: Patch<Pipe>) -> Graded {
  recorded = error.found(tx.find<Stored>(access.pipes(), code))
  corrected = patch.applied_to(recorded.pipe)
  error.check(corrected.code == code, "A pipe's code can't be changed.", code: "code_is_fixed")
  check_moved_ends(recorded.pipe, patch)
  check_ends(edit tx, corrected)
  tx.save(access.pipes_for(recorder), recorded, Stored.of(corrected))
  graded_pipe(edit tx, code)
}

fn remove_pipe(recorder: Recorder, edit tx: Tx, code: Code) {
  removed =
    tx.execute_one<Pipe>("delete from {access.pipes_for(recorder)} where code = {code} returning *")
  removals.note(edit tx, recorder, :pipe, error.found(removed))
}
