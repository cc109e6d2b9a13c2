// The department's people, as replies show them.
import json { Json }
import server/members { Member }
import ./access { Role }

pub type Status = invited | active | disabled
pub data Person is Json { id: Text, email: Text, role: Role, status: Status }

pub fn person(member: Member) -> Person {
  status: Status = if member.disabled {
    :disabled
  } else if member.invited {
    :invited
  } else {
    :active
  }

  Person { id: member.id, email: member.name, role: access.role_of(member.role), status }
}
