// The department's people, whom supervisors invite.
import json { Json }
import server/db { Tx }
import server/http { Created, Staff }
import server/members { Member }
import server/password_reset
import server/verbs { Verbs }
import ./access { Role }
import ./database { accounts }

// The library's `Staff` are the supervisors.
pub fn add_routes(edit router: http.Router<Text>) { router.change("POST /people", invite) }

pub type Status = invited | active | disabled
pub data Person is Json { id: Text, email: Text, role: Role, status: Status }

pub fn person(member: Member) -> Person {
  status: Status = if member.disabled {
    :disabled
  } else if member.invited {
    :invited
  } else {
    :active
  }

  Person { id: member.id, email: member.name, role: access.role_of(member.role), status }
}

data Invitation is Json { email: Text, role: Role }

// Inviting someone again, before they've chosen a password, mails them a new code.
fn invite(supervisor: Staff<Text>, edit tx: Tx, sent: Invitation) -> Created<Person> {
  member = password_reset.invite(edit tx, sent.email, members.as_staff(supervisor), accounts)
  members.set_role(edit tx, member.id, sent.role.rank, members.as_staff(supervisor), accounts)
  Created(person(Member { ..member, role: sent.role.rank }))
}
