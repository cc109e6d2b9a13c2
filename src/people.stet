// The department's people, whom supervisors invite and manage.
import error
import json { Json }
import server/db { Tx }
import server/http { Created, Staff }
import server/members { Member }
import server/members_sql
import server/password_reset
import server/verbs { Verbs }
import ./access { Inviter, Role }
import ./database { accounts }

// The library's `Staff` are the supervisors.
pub fn add_routes(edit router: http.Router<Text>) {
  router.read("GET /people", list_people)
  router.change("POST /people", invite)
  router.change("PATCH /people/:id", change_access)
}

pub type Status = invited | active | disabled

pub data Person {
  id: Text,
  email: Text,
  role: Role,
  is_head: Bool,
  status: Status,
  invited_by: Text?,
}

pub Person is Json { writes_null = true }

pub fn person(edit tx: Tx, member: Member) -> Person {
  Person.of(
    member,
    tx.one<Text>("select email from {access.inviters()} where member_id = {member.id}"),
  )
}

fn Person.of(member: Member, invited_by: Text?) -> Person {
  status: Status = if member.disabled {
    :disabled
  } else if member.invited {
    :invited
  } else {
    :active
  }

  Person {
    id: member.id,
    email: member.name,
    role: access.role_of(member.role),
    is_head: access.is_head(member.role),
    status,
    invited_by,
  }
}

data People is Json { items: List<Person> }

fn list_people(_: Staff<Text>) -> People {
  // The people are read first, so that nobody is listed without the invitation that added them.
  everyone = members_sql.list().items
  inviters = db.all<Inviter>("select * from {access.inviters()}")
  invited_by = Map.of(inviters, inviter => (inviter.member_id, inviter.email))
  People { items: everyone.map(member => Person.of(member, invited_by.get(member.id))) }
}

data Invitation is Json { email: Text, role: Role }

// Inviting someone again, before they've chosen a password, mails them a new code.
fn invite(supervisor: Staff<Text>, edit tx: Tx, sent: Invitation) -> Created<Person> {
  access.check_may_give(supervisor, sent.role)
  member = send_invitation(supervisor, edit tx, sent.email)
  members.set_role(edit tx, member.id, sent.role.rank, members.as_staff(supervisor), accounts)
  Created(person(edit tx, Member { ..member, role: sent.role.rank }))
}

fn send_invitation(supervisor: Staff<Text>, edit tx: Tx, email: Str) -> Member {
  member = password_reset.invite(edit tx, email, members.as_staff(supervisor), accounts)
  tx.must_change("""
    insert into {access.invitations_for(supervisor)} (member_id, supervisor_id)
    values ({member.id}, {supervisor.id})
    on conflict (member_id) do update set supervisor_id = excluded.supervisor_id
    """)
  member
}

data AccessChange { role: Role?, is_disabled: Bool? }
AccessChange is Json { null_is_none = false }

// Disabling someone signs them out and keeps them out. What they recorded stays.
fn change_access(supervisor: Staff<Text>, edit tx: Tx, id: Str, change: AccessChange) {
  error.check(
    change.role is not none or change.is_disabled is not none,
    "Send role or is_disabled.",
  )
  if change.role is some(role) { access.check_may_give(supervisor, role) }

  permission = members.as_staff(supervisor)
  if change.is_disabled == true { members.disable(edit tx, id, permission, accounts) }
  if change.is_disabled == false { enable(supervisor, edit tx, id) }

  // This comes last, since a promotion may put them out of the caller's reach.
  if change.role is some(role) {
    members.set_role(edit tx, id, role.rank, permission, accounts)
  }
}

// Disabling someone ends their code, so one who has no password needs a new invitation to get in.
fn enable(supervisor: Staff<Text>, edit tx: Tx, id: Str) {
  addresses = access.addresses_for(supervisor)
  email = error.found(tx.one<Text>("select name from {addresses} where id = {id}"))

  // Only someone who's disabled and has no password is refused an invitation before they're enabled
  // and allowed one after. The second try alone would also mail someone who was never disabled.
  was_invitable = try_inviting_and_undo(supervisor, edit tx, email)
  members.enable(edit tx, id, members.as_staff(supervisor), accounts)
  if not was_invitable and try_inviting_and_undo(supervisor, edit tx, email) {
    _ = send_invitation(supervisor, edit tx, email)
  }
}

// Returns whether the library would invite them, which it won't if they're active or disabled. This
// stands in for reading their status, since the library can't read an account in a transaction, and
// an earlier read could be out of date.
fn try_inviting_and_undo(supervisor: Staff<Text>, edit tx: Tx, email: Str) -> Bool {
  tx.savepoint(trial => {
    _ = password_reset.invite(edit trial, email, members.as_staff(supervisor), accounts)
    trial.rollback()
    true
  }) catch error.Error { status: 409, .. } {
    false
  }
}
