// A service for a town's sewer survey. NOTES.md lists the rules that must always hold, and
// README.md has the settings and the routes.

import cores
import settings
import system
import server/config
import server/db { Db }
import server/http
import server/members
import server/members_sql
import server/session { Sessions }
import server/session_sql
import ./access { Role }
import ./catchment
import ./code_mail
import ./database { accounts }
import ./head
import ./manholes
import ./minimum_grade
import ./people
import ./pipes
import ./removals
import ./repair_sheet
import ./saved_searches
import ./search
import ./sign_in

// Whichever route sets a role, it only makes a supervisor for the head, and never makes a head. The
// exception is for a start, and package.stet keeps `allowed_by_app` from the routes.
claim before members.set_role(_, _, rank, _, _) inside db.change, head.hand_over {
  members.allowed_by_app called
    or rank < Role.supervisor.rank
    or (rank == Role.supervisor.rank
      and last members.as_staff(caller) returned _
      and caller.role >= access.first_supervisor_rank)
}

fn add_routes(edit router: http.Router<Text>) {
  // Whatever is added has a name that's unique, so a request that's sent again can't add it twice.
  router.ignore_idempotency_keys()

  sign_in.add_routes(edit router)
  people.add_routes(edit router)
  manholes.add_routes(edit router)
  minimum_grade.add_routes(edit router)
  pipes.add_routes(edit router)
  search.add_routes(edit router)
  saved_searches.add_routes(edit router)
  catchment.add_routes(edit router)
  repair_sheet.add_routes(edit router)
  router.background(code_mail.send_queued)
  router.background(removals.log_queued)
  router.health("/healthz", () => true)
}

fn main() {
  system.private_file_modes()
  host = settings.host("HOST") else "127.0.0.1"
  port = settings.port("PORT") else 8080
  http_config = http.Config { max_body: 65_536, staff_role: Role.supervisor.rank }

  // Check the settings first, since a migration can't be undone.
  http_config.validate(host)
  code_mail.check_settings()

  // Transactions behave as if they ran one at a time, so what a handler has read is still true when
  // it commits.
  var opened = db.open_from_settings(db.all_serializable())
  opened.migrate<database.Migrations>()
  with Db = opened { head.settle() }

  cores.each(config.core_count(port), _ => {
    with Db = opened, Sessions = session_sql.in_db() {
      http.serve(
        host,
        port,
        http_config,
        request => members_sql.identify_caller(request, accounts),
        http.json_errors,
        add_routes,
      )
    }
  })
}
