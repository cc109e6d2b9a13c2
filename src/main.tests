// Runs the real server beside an empty database, on a simulated network and clock, for the other
// files' tests. helpers.tests has the requests that they share.
import keys { FakeKeys }
import sql
import tasks
import server/db
import server/scenarios { set_peer, wait }
import server/test_db

pub fn with_server(scene: fn()) { with_server_on(database.Migrations.steps, scene) }

// The builds whose databases the tests upgrade, and how many of the migrations each had.
pub table OlderBuild          | migrations: Size {
  before_minimums_by_diameter | 12  // Its last was keep_one_head.
  before_plain_marks          | 14  // Its last was add_own_inverts.
}

// Starts on an older build's database, which has these rows.
pub fn with_upgraded_server(build: OlderBuild, rows: Sql, scene: fn()) {
  with_server_on(database.Migrations.steps[..build.migrations], inserts: [rows], scene)
}

// Starts on a database that has had these steps. The server runs any that are left.
fn with_server_on(steps: [db.Step], inserts: [Sql] = [], scene: fn()) {
  settings: [Str] = [
    "SUPERVISOR_EMAIL=sue@example.com",
    "SUPERVISOR_PASSWORD=sue's password",
    "SMTP={scenarios.mail_relay_address("smtp")}",
    "MAIL_FROM=survey@example.com",
  ]

  with Keys, KeyChecks = database_key() {
    test_db.run(main, steps, settings: settings, inserts: inserts, scene)
  }
}

// The test database accepts any client, so its password is empty.
pub fn database_key() -> FakeKeys { FakeKeys.with_keys([("DATABASE_URL", "".bytes)]) }

// Goes round the routes, as to leave a row the way that an older build would have.
pub fn change_rows(statement: sql.Statement) {
  with Keys, KeyChecks = database_key(), db.Pool = db.new_pool(), db.Db = test_db.of_scene() {
    _ = db.must_change(statement)
  }
}

// Returns what `request` gets if `change` is made while it's under way. A slow database draws the
// request out, so that by trying each delay a test can put the change between any of its steps.
pub fn interrupted<T>(half_seconds: Int, request: fn() -> T, change: fn()) -> T {
  set_peer("sql", :slow(1s))
  (reply, _) = tasks.all(
    () => request(),
    () => {
      wait(250ms + 500ms * half_seconds)
      set_peer("sql", :ok)
      change()
    },
  )

  reply
}
