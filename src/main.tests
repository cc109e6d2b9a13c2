// Runs the real server beside an empty database, on a simulated network and clock.
import keys { FakeKeys }
import server/db { Schema }
import server/scenarios
import server/test_db

pub fn with_server(scene: fn()) {
  settings: [Str] = [
    "SUPERVISOR_EMAIL=sue@example.com",
    "SUPERVISOR_PASSWORD=sue's password",
    "SMTP={scenarios.mail_relay_address("smtp")}",
    "MAIL_FROM=survey@example.com",
  ]

  // The test database accepts any client, so its password is empty.
  with Keys, KeyChecks = FakeKeys.with_keys([("DATABASE_URL", "".bytes)]) {
    test_db.run(main, database.Migrations.steps, settings: settings, scene)
  }
}
