// Runs the real server beside a real database, for the tests in src/scenes.
import sql
import server/db { Schema }
import server/test_db

// The server starts on an empty database.
pub fn with_server(scene: fn()) { test_db.run(main, database.Migrations.steps, scene) }

// Each is a database from an older build, with the number of migrations that it had run.
pub table OldDatabase          | migrations: Size {
  before_issuers_were_recorded | 7
  before_names_were_strict     | 7  // A name could have white space at an end, or a control character.
  before_capitals_clashed      | 10
}

// The server starts on an old database that has these rows.
pub fn with_upgraded_server(from: OldDatabase, rows: Sql, scene: fn()) {
  test_db.run(main, database.Migrations.steps[..from.migrations], inserts: [rows], scene)
}
