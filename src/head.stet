// Settling who the head supervisor is, at each start.
import backoff
import logging
import settings
import server/db { Tx }
import server/members { Member }
import server/members_sql
import ./access { Role }
import ./database { accounts }

// Makes whoever SUPERVISOR_EMAIL names the head, or else logs why they can't be.
pub fn settle() {
  email = settings.text("SUPERVISOR_EMAIL") else return
  if members_sql.any_by_name(email) is none {
    members.add_admin_from_env(
      "SUPERVISOR_EMAIL",
      "SUPERVISOR_PASSWORD",
      accounts,
      Role.supervisor.rank,
    )
  }

  appoint(email)
}

// The library can't read an account in a transaction, so another copy of the service may settle a
// head or disable this person after they're read. The database then refuses the change, and the
// next try reads them afresh.
fn appoint(email: Str) {
  backoff.retry_any_failure(() => {
    // If they couldn't be added, the library has logged why.
    named = members_sql.any_by_name(email) else return
    if named.disabled {
      logging.warn("SUPERVISOR_EMAIL names someone who's disabled, so the head hasn't changed")
    } else if named.invited {
      logging.warn("SUPERVISOR_EMAIL names someone who's still invited, so the head hasn't changed")
    } else if named.role != access.head_rank {
      heads = members_sql.list().items.filter(member => access.is_head(member.role))
      db.transaction(tx => hand_over(edit tx, heads, named.id))
    }
  })
}

fn hand_over(edit tx: Tx, heads: [Member], id: Str) {
  permission = members.allowed_by_app()
  for head in heads.filter(member => member.id != id) {
    members.set_role(edit tx, head.id, Role.supervisor.rank, permission, accounts)
  }

  members.set_role(edit tx, id, access.head_rank, permission, accounts)
}
