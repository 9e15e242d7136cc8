// Runs the real server for the tests in scenes/, beside its own database and on a simulated network
// and clock. The clock starts on Monday 2027-03-01, just after 09:00 UTC.
import sql
import server/db { Schema }
import server/test_db

// The server starts on the tables that these migrations make, with these rows in them, and runs any
// later migrations itself.
pub fn with_database(steps: [db.Step], inserts: [Sql], scene: fn()) {
  test_db.run(main, steps, inserts: inserts, scene)
}

pub fn with_rows(rows: Sql, scene: fn()) { with_database(database.Migrations.steps, [rows], scene) }

pub fn with_server(scene: fn()) { with_database(database.Migrations.steps, [], scene) }
