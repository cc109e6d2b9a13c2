// Who is calling, and which rows they may reach.
import error
import json { Json }
import sql
import server/http { Request, SignedIn, Staff }
import server/members_sql
import server/tables
import server/verbs

// ## Callers

// An account keeps its role as a rank, so a rank can never change its meaning.
pub table Role | rank: Int {
  surveyor     | 0
  engineer     | 1
  supervisor   | 2
}

pub Role is Json

// People can only manage those of a lower rank, so the head is above the other supervisors, and out
// of everyone's reach. The database lets just one account have this rank.
pub const head_rank = 4

// Older builds gave this to each address that the settings ever named. Those people have the head's
// powers until a start settles one.
pub const first_supervisor_rank = 3

pub fn is_head(rank: Int) -> Bool { rank >= first_supervisor_rank }

pub fn role_of(rank: Int) -> Role {
  Role.all.last_where(role => role.rank <= rank) else panic("a rank is never negative")
}

expect Role.all.all(role => role_of(role.rank) == role)
expect role_of(first_supervisor_rank) == :supervisor and role_of(head_rank) == :supervisor

// Otherwise a supervisor could appoint a second address of their own, and come back by it.
pub fn check_may_give(supervisor: Staff<Text>, role: Role) {
  if role == :supervisor and not is_head(supervisor.role) {
    fail error.forbidden("Only the head supervisor can appoint a supervisor.", code: "head_only")
  }
}

// Someone who may change the survey: a surveyor or a supervisor.
pub check Recorder { pub readonly id: Text }

pub Recorder is verbs.Caller<Text> {
  checks = ["not an engineer"]

  fn admit(take by: SignedIn<Text>, _given: (), edit _tx: verbs.NoDatabase) -> Recorder {
    check_may_record(by.role)
    Recorder { id: by.id }
  }

  // `by.role` was read before the body arrived, which takes as long as its sender likes. The
  // library notices a rank that has fallen since then, but a surveyor who becomes an engineer
  // rises.
  fn enter(by: SignedIn<Text>, _request: Request) {
    member = members_sql.get(by.id) else fail error.forbidden()
    check_may_record(member.role)
  }
}

fn check_may_record(rank: Int) {
  if role_of(rank) is not :surveyor | :supervisor { fail error.forbidden() }
}

// An engineer or a supervisor.
pub type Analyst = verbs.HasRole<Text, 1>

expect Role.engineer.rank == 1

// ## Tables
// The whole department works on one survey, so everyone who's signed in may read it.

pub type Manholes {}

Manholes is tables.Shared {
  name = "manhole"
  fixed = ["code"]
}

pub fn manholes() -> sql.Rows<Manholes> { Manholes.rows().read_only() }
pub fn manholes_for(_: Recorder) -> sql.Writable<Manholes, sql.Everyone> { Manholes.rows() }

pub type MinimumGrade {}
MinimumGrade is tables.Shared { name = "minimum_grade" }

pub fn minimum_grade() -> sql.Rows<MinimumGrade> { MinimumGrade.rows().read_only() }

pub fn minimum_grade_for(_: Staff<Text>) -> sql.Writable<MinimumGrade, sql.Everyone> {
  MinimumGrade.rows()
}

pub type ByDiameter {}
ByDiameter is tables.Shared { name = "minimum_by_diameter" }

pub fn by_diameter() -> sql.Rows<ByDiameter> { ByDiameter.rows().read_only() }

pub fn by_diameter_for(_: Staff<Text>) -> sql.Writable<ByDiameter, sql.Everyone> {
  ByDiameter.rows()
}

pub type Pipes {}

Pipes is tables.Shared {
  name = "pipe"
  fixed = ["code"]
}

pub fn pipes() -> sql.Rows<Pipes> { Pipes.rows().read_only() }
pub fn pipes_for(_: Recorder) -> sql.Writable<Pipes, sql.Everyone> { Pipes.rows() }

// Each person's latest invitation.
pub type Invitations {}
Invitations is tables.Shared { name = "invitation" }

pub data Inviter is sql.Row { member_id: Text, email: Text }

pub fn inviters() -> sql.Rows<Inviter> {
  """
    select invitation.member_id, supervisor.name as email
    from {Invitations.rows()}
    join {members_sql.member_names()} supervisor on supervisor.id = invitation.supervisor_id
    """
}

pub fn addresses_for(_: Staff<Text>) -> sql.Rows<members_sql.MemberName> {
  members_sql.member_names()
}

pub fn invitations_for(_: Staff<Text>) -> sql.Writable<Invitations, sql.Everyone> {
  Invitations.rows()
}

// A saved search is private to whoever saved it.
pub type SavedSearches {}

SavedSearches is tables.OfMember {
  name = "saved_search"
  member_column = "member_id"
}

pub fn searches_of(analyst: Analyst) -> sql.Writable<SavedSearches> {
  SavedSearches.writable(analyst.caller.owner())
}
